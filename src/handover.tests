import ./sketch

// Returns the sketch after trying to give one pixel to a district.
fn after(drawing: Str, column: Int, row: Int, letter: u8) -> Text {
  var board = Board.new(sketch.parse(drawing), 26), moves = List<Move>()
  move = Move { pixel: board.grid.pixel_at(column, row), to: sketch.label(letter) }
  was_made = hand_over(edit board, move, edit moves)
  expect was_made == (board.grid.labels[move.pixel] == move.to)
  sketch.show(board.grid)
}

test "an ordinary move is made alone" { expect after("AAB AAB", 1, 0, 'B') == "ABB AAB" }

test "a corner slides in each direction" {
  corner = "AABB AABB CCDD CCDD"
  expect after(corner, 1, 1, 'B') == "AABB ABBB CDDD CCDD"
  expect after(corner, 2, 2, 'C') == "AABB AAAB CCCD CCDD"
  expect after(corner, 1, 1, 'C') == "AABB ACDB CCDD CCDD"
  expect after(corner, 2, 2, 'B') == "AABB AABB CABD CCDD"
}

test "a corner stays if the partner can't be spared" {
  expect after("AAB .CD", 1, 0, 'B') == "AAB .CD"
}
