import ./sketch

// Returns the sketch after trying to give one pixel to a district.
fn after(drawing: Str, column: Int, row: Int, letter: u8) -> Text {
  var board = Board.new(sketch.parse(drawing), 26), moves = List<Move>()
  move = Move { pixel: board.grid.pixel_at(column, row), to: sketch.label(letter) }
  was_made = hand_over(edit board, move, edit moves)
  expect was_made == (board.grid.labels[move.pixel] == move.to)
  sketch.show(board.grid)
}

test "an ordinary move is made alone" { expect after("AAB AAB", 1, 0, 'B') == "ABB AAB" }

test "a corner slides in each direction" {
  corner = "AABB AABB CCDD CCDD"
  expect after(corner, 1, 1, 'B') == "AABB ABBB CDDD CCDD"
  expect after(corner, 2, 2, 'C') == "AABB AAAB CCCD CCDD"
  expect after(corner, 1, 1, 'C') == "AABB ACDB CCDD CCDD"
  expect after(corner, 2, 2, 'B') == "AABB AABB CABD CCDD"
}

test "a corner stays if the partner can't be spared" {
  expect after("AAB .CD", 1, 0, 'B') == "AAB .CD"
}

test "a cape goes with its base" {
  // The rest of A is too large to be taken for the dead end.
  inland = " AAAAAAAA".repeat(6)
  expect after("..AA.... ..A..... AAABBBBB{inland}", 2, 2, 'B')
    == "..BB.... ..B..... AABBBBBB{inland}"
}

test "a peninsula that's too large stays" {
  drawing = "{"AAAAAAA ".repeat(6)}...ABBB{" AAAAAAA".repeat(6)}"
  expect after(drawing, 3, 6, 'B') == drawing
}
