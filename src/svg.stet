// The pieces that a sheet is made of. They're built as Html, so outside text is always escaped.
import colors
import markup
import ./png { Color }

// A viewer is asked to show a small sheet enlarged, until its longer side is at least this long.
const min_shown_side = 1000.0

pub const black: Color = 0x000000
pub const white: Color = 0xffffff

// A character of a monospace font is about this part of its height wide.
pub const char_width = 0.6

pub data Frame { left: F64, top: F64, width: F64, height: F64 }

pub fn document(right: F64, bottom: F64, content: Html) -> Text {
  (width, height) = (right.ceil(), bottom.ceil())
  zoom = (min_shown_side / max(width, height)).ceil()
  whole: Html = """
    <svg xmlns="http://www.w3.org/2000/svg" width="{width * zoom}" height="{height * zoom}" viewBox="0 0 {width} {height}" font-family="monospace">
    <rect width="{width}" height="{height}" fill="#ffffff"/>
    {content}</svg>

    """
  whole.xml()
}

// Returns one line of text, which is fitted to the frame's width whatever the viewer's font.
pub fn text(words: Str, frame: Frame, ink: Color, is_italic: Bool = false) -> Html {
  (x, baseline) = (short(frame.left), short(frame.top + 0.8 * frame.height))
  style = if is_italic { "italic" } else { "normal" }
  line = words.replace("\n", " ").replace("\r", " ").replace("\t", " ")
  """
    <text x="{x}" y="{baseline}" font-size="{short(frame.height)}" font-style="{style}" textLength="{short(frame.width)}" lengthAdjust="spacingAndGlyphs" xml:space="preserve" fill="{css(ink)}">{line}</text>

    """
}

// Returns black or white, whichever has more contrast with the color, as WCAG measures it.
pub fn ink_on(color: Color) -> Color {
  parts = color.be_bytes().map(part => colors.srgb_to_linear(F64(part) / 255.0))
  light = 0.2126 * parts[1] + 0.7152 * parts[2] + 0.0722 * parts[3] + 0.05
  if light / 0.05 >= 1.05 / light { black } else { white }
}

pub fn square(left: F64, top: F64, side: F64, fill: Str, outline: F64) -> Html {
  """
    <rect x="{short(left)}" y="{short(top)}" width="{short(side)}" height="{short(side)}" fill="{fill}" stroke="#000000" stroke-width="{short(outline)}"/>

    """
}

pub const hatched = "url(#hatch)"

// Defines the fill `hatched`. Each dark line has a light one beside it, so the hatching shows on
// any color, and makes none look like another class's.
pub fn hatch_pattern(spacing: F64) -> Html {
  (side, line) = (short(spacing), short(spacing / 8.0))
  """
    <defs><pattern id="hatch" width="{side}" height="{side}" patternUnits="userSpaceOnUse" patternTransform="rotate(45)">
    <rect width="{line}" height="{side}" fill="#000000" fill-opacity="0.4"/>
    <rect x="{line}" width="{line}" height="{side}" fill="#ffffff" fill-opacity="0.4"/>
    </pattern></defs>

    """
}

fn short(length: F64) -> F64 { length.round_to(5) }

pub fn css(color: Color) -> Text { "#{Int(color).hex(6)}" }
