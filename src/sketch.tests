// Lets tests write a grid as text. A period is water, and A is the first district.
import ./grid { Grid, Label, water }

// Rows are separated by spaces or line breaks.
pub fn parse(sketch: Str) -> Grid {
  rows = sketch.words().list()
  var grid = Grid.new(rows[0].size, rows.size)
  for row, letters in rows {
    for column, letter in letters.bytes { grid.labels[grid.pixel_at(column, row)] = label(letter) }
  }

  grid
}

pub fn label(letter: u8) -> Label {
  if letter == '.' { water } else { Label(letter - 'A' + 1) }
}

// Rows are separated by spaces.
pub fn show(grid: Grid) -> Text {
  var sketch = ""
  for row in 0..grid.rows() {
    if row > 0 { sketch.push(' ') }
    for column in 0..grid.columns() {
      owner = grid.labels[grid.pixel_at(column, row)]
      sketch.push_char(Char(if owner == water { u8('.') } else { u8(owner - 1) + 'A' }))
    }
  }

  sketch
}

// Like `parse`, but each letter becomes a square of pixels.
pub fn enlarged(sketch: Str, scale: Size) -> Grid {
  rows = sketch.words().map(row => row.char_list().map(letter => "{letter}".repeat(scale)).join(""))
  parse(rows.map(row => "{row} ".repeat(scale)).join(""))
}
