// Lays out what's written below the map, from the top down.
import markup
import unicode
import ./grid { Grid }
import ./scale { Square }
import ./shading { Class, Range, Shading }
import ./svg { Frame, char_width, css }

// The list's text is this part of the key's in height.
const list_scale = 0.7

// The list's columns are no wider than this many letters. A longer entry takes up several.
const max_list_column = 32

// `em` is the height of the text. The sheet has to reach `right` and `bottom` to show all of it.
pub type Key {
  em: F64,
  pub readonly right: F64,
  pub readonly bottom: F64,
  pub readonly parts: List<Html> = [],
}

pub fn Key.below(grid: Grid) -> Key {
  Key { em: F64(grid.longer_side()) / 60.0, right: F64(grid.width), bottom: F64(grid.height) }
}

pub fn Key.add_classes(edit self, shading: Shading) {
  claim Key.add_class.calls.size == shading.classes.size
  claim before Key.add_class(_, class) {
    identical(shading.classes.get(Key.add_class.calls.size), some(class))
  }

  @add_line(shading.property)
  for class in shading.classes { @add_class(class) }
}

fn Key.add_class(edit self, class: Class) {
  @add_sample(@em, css(class.color), "{words(class.range)}: {people(class.people)}")
}

pub fn Key.add_hatching(edit self) { @add_sample(@em, svg.hatched, "hatched: not to scale") }

pub fn Key.add_square(edit self, square: Square) {
  @add_sample(square.side, "none", "the area of {people(square.people)}")
}

pub fn Key.add_note(edit self, unlabeled: Int) {
  districts = if unlabeled == 1 {
    "1 district has"
  } else {
    "{unlabeled.with_commas()} districts have"
  }

  @add_line("{districts} no room for a label.")
}

// Explains each row number. The entries run across the sheet, and then down it.
pub fn Key.add_list(edit self, names: [(Int, Text)]) {
  @add_line("Numbers in italics:")
  height = list_scale * @em
  letter = char_width * height
  room = ((@right - 2.0 * @em) / letter).to_int() else panic("the sheet's width is finite")
  entries = names.flat_map(((number, name)) => wrap("{number} {name}", room))
  widths = entries.map(entry => columns(entry))
  column = (widths.filter(width => width <= max_list_column).max() else max_list_column) + 2
  var top = @take_room(height), used = 0
  for i, entry in entries {
    if used + widths[i] > room { (top, used) = (@take_room(height), 0) }
    @write(entry, @em + letter * F64(used), top, height)
    used = (used + widths[i] + 2).round_up(column)
  }
}

// Cuts text into lines that have at most this many letters' room.
fn wrap(text: Str, room: Int) -> List<Text> {
  var lines = List<Text>(), line = "", used = 0
  for letter in unicode.graphemes(text) {
    if used > 0 and used + columns(letter) > room {
      lines.push(replace(edit line, ""))
      used = 0
    }

    line.add(letter)
    used += columns(letter)
  }

  lines + [line]
}

// A break is never rounded, since that could put a value on the wrong side of it.
fn words(range: Range) -> Text {
  match range {
    :only(value) => "exactly {value}"
    :under(high) => "under {high}"
    :between(low, high) => "{low} to under {high}"
    :at_least(low) => "{low} or more"
    :no_data => "no data"
  }
}

pub fn people(count: i128) -> Text {
  if count == 1 { "1 person" } else { "{count.text().with_commas()} people" }
}

fn Key.add_line(edit self, text: Str) {
  top = @take_room(@em)
  @write(text, @em, top, @em)
}

// Adds a square of this fill, with its meaning beside it.
fn Key.add_sample(edit self, side: F64, fill: Str, meaning: Str) {
  height = max(side, @em)
  middle = @take_room(height) + height / 2.0
  @parts.push(svg.square(@em, middle - side / 2.0, side, fill, @em / 20.0))
  @write(meaning, 1.6 * @em + height, middle - @em / 2.0, @em)
}

// Returns the top of a new line, which has some space above and below it.
fn Key.take_room(edit self, height: F64) -> F64 {
  space = 0.3 * min(height, @em)
  top = @bottom + space
  @bottom = top + height + space
  top
}

fn Key.write(edit self, text: Str, left: F64, top: F64, height: F64) {
  width = char_width * height * F64(columns(text))
  @parts.push(svg.text(text, Frame { left, top, width, height }, svg.black))
  @right = max(@right, left + width + @em)
}

// How many Latin letters' room some text needs.
fn columns(text: Str) -> Int {
  unicode.graphemes(text).map(letter => max(unicode.display_width(letter), 1)).sum()
}
