import ./grid { Label }
import ./plain
import ./sketch

fn stretch_at(grid: Grid, column: Int, row: Int, factor: Size) -> Stretch {
  Stretch.around(grid, [grid.pixel_at(column, row)], factor, 2) else panic("the grid is small")
}

test "the lines near a pixel are repeated" {
  grid = sketch.parse("AB.CDE")
  expect sketch.show(stretch_at(grid, 0, 0, 2).apply(grid)) == "AABB..CDE AABB..CDE"
}

test "a border between a line and its repeat is shoved out of the way" {
  var stretch = stretch_at(sketch.parse("AAAABB"), 0, 0, 2)
  var board = Board.new(sketch.parse("ACCCCCBBB ACCCCCBBB"), 3)
  expect stretch.release(edit board) == 0
  expect sketch.show(board.grid) == "ACCBBB"
}

test "the pixels that moved on a stretched grid are still known afterward" {
  var stretch = stretch_at(sketch.parse("AAAABB"), 0, 0, 2)
  var board = Board.new(stretch.apply(sketch.parse("AAAABB")), 2)
  moves = [0, 1].map(row => Move { pixel: board.grid.pixel_at(6, row), to: 2 })
  expect board.transfer(moves) is none and stretch.release(edit board) == 0
  expect sketch.show(board.grid) == "AAABBB"
  expect board.has_moved.count(has_moved => has_moved) == 1
    and board.has_moved[board.grid.pixel_at(3, 0)]
}

test "a goal is inflated by the pixels that its district has only because of the stretch" {
  grid = sketch.parse("AABBBC")
  stretch = stretch_at(grid, 0, 0, 2)
  expect sketch.show(stretch.apply(grid)) == "AAAABBBBC AAAABBBBC"
  expect stretch.inflate(Board.new(stretch.apply(grid), 3), [0, 1, 1, 4]) == [0, 7, 6, 5]
}

test "a repeat stays if the districts need the room" {
  var stretch = stretch_at(sketch.parse("A"), 0, 0, 2)
  var board = Board.new(sketch.parse("AB CD"), 4)
  expect stretch.release(edit board) == 2
  expect sketch.show(board.grid) == "AB CD"
}

type Owner = Label where it <= 4
type Factor = Int where 2 <= it <= 4

test "whatever is traded on a stretched grid, undoing the stretch keeps the rules" (
  scribbles: List<(u8, Owner)>,
  middle: u8,
  factor: Factor,
  trades: List<(u8, u8, Owner)>,
) {
  var before = sketch.parse("AAABBB AAABBB AAABBB CCCCDD CCCCDD CCCCDD")
  for (place, owner) in scribbles {
    before.labels[before.pixel_at(place % 6, place / 6 % 6)] = owner
  }

  var stretch = stretch_at(before, middle % 6, middle / 6 % 6, factor)
  var board = Board.new(stretch.apply(before), 4)
  for (column, row, to) in trades {
    pixel = board.grid.pixel_at(Int(column) % board.grid.columns(), Int(row) % board.grid.rows())
    _ = board.transfer([Move { pixel, to }])
  }

  is_untouched = board.grid == stretch.apply(before)
  repeats = stretch.release(edit board)
  expect plain.contacts(board.grid) == plain.contacts(before)
  expect repeats > 0 or plain.keeps_the_rules(before, board.grid, board.has_moved)
  expect board.grid == before or not is_untouched
}
