// Lays out what's written below the map, from the top down.
import markup
import unicode
import ./grid { Grid }
import ./scale { Square }
import ./shading { Class, Range, Shading }
import ./svg { Frame, char_width, css }

// `em` is the height of the text. The sheet has to reach `right` and `bottom` to show all of it.
pub type Key {
  em: F64,
  pub readonly right: F64,
  pub readonly bottom: F64,
  pub readonly parts: List<Html> = [],
}

pub fn Key.below(grid: Grid) -> Key {
  Key { em: F64(grid.longer_side()) / 60.0, right: F64(grid.width), bottom: F64(grid.height) }
}

pub fn Key.add_classes(edit self, shading: Shading) {
  @add_line(shading.property)
  for class in shading.classes { @add_class(class) }
}

fn Key.add_class(edit self, class: Class) {
  @add_sample(@em, css(class.color), "{words(class.range)}: {people(class.people)}")
}

pub fn Key.add_hatching(edit self) { @add_sample(@em, svg.hatched, "hatched: not to scale") }

pub fn Key.add_square(edit self, square: Square) {
  @add_sample(square.side, "none", "the area of {people(square.people)}")
}

// A break is never rounded, since that could put a value on the wrong side of it.
fn words(range: Range) -> Text {
  match range {
    :only(value) => "exactly {value}"
    :under(high) => "under {high}"
    :between(low, high) => "{low} to under {high}"
    :at_least(low) => "{low} or more"
    :no_data => "no data"
  }
}

pub fn people(count: i128) -> Text {
  if count == 1 { "1 person" } else { "{count.text().with_commas()} people" }
}

fn Key.add_line(edit self, text: Str) {
  top = @take_room(@em)
  @write(text, @em, top, @em)
}

// Adds a square of this fill, with its meaning beside it.
fn Key.add_sample(edit self, side: F64, fill: Str, meaning: Str) {
  height = max(side, @em)
  middle = @take_room(height) + height / 2.0
  @parts.push(svg.square(@em, middle - side / 2.0, side, fill, @em / 20.0))
  @write(meaning, 1.6 * @em + height, middle - @em / 2.0, @em)
}

// Returns the top of a new line, which has some space above and below it.
fn Key.take_room(edit self, height: F64) -> F64 {
  space = 0.3 * min(height, @em)
  top = @bottom + space
  @bottom = top + height + space
  top
}

fn Key.write(edit self, text: Str, left: F64, top: F64, height: F64) {
  width = char_width * height * F64(columns(text))
  @parts.push(svg.text(text, Frame { left, top, width, height }, 0x000000))
  @right = max(@right, left + width + @em)
}

// How many Latin letters' room some text needs.
fn columns(text: Str) -> Int {
  unicode.graphemes(text).map(letter => max(unicode.display_width(letter), 1)).sum()
}
