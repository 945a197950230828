// Finds a place for each district's label. It's called a caption here, as a Label is a pixel's.
import unicode
import ./district { District }
import ./grid { Grid, Label, Length, water }

// A caption is measured in thousandths of a pixel, so that whether it fits is exact.
pub const per_pixel = 1000

pub data Caption { text: Text, is_number: Bool, box: Rectangle }

pub data Rectangle { left: Int, top: Int, width: Int, height: Int }

// A text that a district could have, and the rectangle of its pixels that suits it best so far.
type Choice { text: Text, is_number: Bool, length: Int, room: Rectangle, tallest: Int = 0 }

// Returns each district's name if that fits anywhere, or else its row number, or else none.
pub fn place(grid: Grid, districts: [District]) -> List<Caption?> {
  var choices = List.filled_by(districts.size, i => {
    (name, number) = (districts[i].name, Choice.new("{i + 1}", is_number: true))
    var both: List<Choice> = [number]
    if not unicode.trim(name).is_empty() { both.insert(0, Choice.new(name, is_number: false)) }
    both
  })

  each_room(grid, (label, room) => {
    for edit choice in choices[label - 1] { choice.consider(room) }
  })

  choices.map(own => own.filter_map(choice => choice.caption(grid.longer_side())).first())
}

fn Choice.new(text: Str, is_number: Bool) -> Choice {
  room = Rectangle { left: 0, top: 0, width: 0, height: 0 }
  Choice { text, is_number, length: text.char_count(), room }
}

fn Choice.consider(edit self, room: Rectangle) {
  tallest = tallest_in(room, @length)
  if (tallest, room.width + room.height) > (@tallest, @room.width + @room.height) {
    (@tallest, @room) = (tallest, room)
  }
}

fn Choice.caption(self, longer_side: Length) -> Caption? {
  Caption { text: @text, is_number: @is_number, box: try fit(@room, @length, longer_side) }
}

// The height of the tallest text of this many characters that a room holds.
fn tallest_in(room: Rectangle, length: Int) -> Int {
  min(room.height, 5 * room.width / (3 * length))
}

// Returns a box for this many characters in the middle of a room. It keeps clear of the room's
// edges if it can, and is from a hundredth to a sixtieth of the picture's longer side high.
fn fit(room: Rectangle, length: Int, longer_side: Length) -> Rectangle? {
  (least, most) = (longer_side * per_pixel / 100, longer_side * per_pixel / 60)
  tallest = tallest_in(room, length)
  if tallest < least { return none }

  // A multiple of 5 makes the width a whole number.
  height = (tallest * 4 / 5).clamp(least, most) / 5 * 5
  width = height / 5 * 3 * length
  Rectangle {
    left: room.left + (room.width - width) / 2,
    top: room.top + (room.height - height) / 2,
    width,
    height,
  }
}

// A rectangle that's still growing to the right, with its foot on the row that's being read.
type Open { first_column: Int, rows: Int }

// Visits rectangles of one district's pixels, among them every one that can't be made larger.
fn each_room(grid: Grid, visit: fn(Label, Rectangle)) {
  // For each column, this counts how many of the pixels that end at this row have one district.
  var heights = List.filled(grid.width, 0), open = List<Open>()
  for row in 1..grid.height {
    for column in 1..grid.width {
      pixel = row * grid.width + column
      (label, previous) = (grid.labels[pixel], grid.labels[pixel - 1])
      above = if grid.labels[pixel - grid.width] == label { heights[column] } else { 0 }
      height = if label == water { 0 } else { above + 1 }
      heights[column] = height

      var first_column = column
      while open.last() is some(ended) and (label != previous or ended.rows > height) {
        visit(previous, Rectangle {
          left: ended.first_column * per_pixel,
          top: (row + 1 - ended.rows) * per_pixel,
          width: (column - ended.first_column) * per_pixel,
          height: ended.rows * per_pixel,
        })

        if label == previous { first_column = ended.first_column }
        _ = open.pop()
      }

      if height > (open.last()?.rows else 0) { open.push(Open { first_column, rows: height }) }
    }
  }
}
