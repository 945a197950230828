// The pieces that a sheet is made of. They're built as Html, so outside text is always escaped.
import markup
import ./png { Color }

// A viewer is asked to show a small sheet enlarged, until its longer side is at least this long.
const min_shown_side = 1000.0

pub fn document(width: F64, height: F64, content: Html) -> Text {
  zoom = (min_shown_side / max(width, height)).ceil()
  whole: Html = """
    <svg xmlns="http://www.w3.org/2000/svg" width="{width * zoom}" height="{height * zoom}" viewBox="0 0 {width} {height}">
    <rect width="{width}" height="{height}" fill="#ffffff"/>
    {content}</svg>

    """
  whole.xml()
}

pub fn css(color: Color) -> Text { "#{Int(color).hex(6)}" }
