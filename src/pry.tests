import ./sketch

test "a district that's walled in pushes its walls out" {
  (before, goals) = (sketch.parse("ABCDDDDD ABCDDDDD"), [0, 6, 2, 2, 6])
  var board = Board.new(before, 4)
  expect pry(edit board, [1], goals, goals)
  expect sketch.show(board.grid) == "AAABCDDD AAABCDDD"
}

test "it doesn't leave the district behind them worse off than itself" {
  (before, goals) = (sketch.parse("ABCDDDDD ABCDDDDD"), [0, 10, 2, 2, 10])
  var board = Board.new(before, 4)
  expect pry(edit board, [1], goals, goals) and board.areas[1..] == [6, 2, 2, 6]
  expect not pry(edit board, [1], goals, goals)
}
