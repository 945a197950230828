import ./plain
import ./sketch

// The districts that are tiny and have to more than double are the specks.
fn plumped(before: Grid, targets: [Int]) -> Board {
  var board = Board.new(before, targets.size)
  plump(edit board, Specks.find(board, [0] + targets), [0] + targets, 100)
  expect plain.keeps_the_rules(before, board.grid)
  board
}

test "a thread becomes a patch" {
  var before = sketch.enlarged("B", 30)
  for column in 5..25 { before.labels[before.pixel_at(column, 15)] = 1 }

  board = plumped(before, [64, 836])
  expect (board.areas[1] - 64).abs() <= 2 and plain.has_square(board.grid, 1, 6)
}

test "a speck at the tip of a spit, where there's no current, grows" {
  inland = " CCCCCCCCCCCCCCCCCCCC".repeat(20)
  board = plumped(sketch.parse("..........A......... ..........B.........{inland}"), [40, 40, 322])
  expect board.areas[1] >= 36 and board.areas[2] >= 36
}

test "a map without specks is left alone" {
  before = sketch.enlarged("AAAB", 10)
  expect plumped(before, [200, 200]).grid == before
}
