import ./sketch

test "a speck is tiny, and has to more than double, however small its goal" {
  board = Board.new(sketch.parse("ABCCCCCCCCCCCCC " + "DDDDDDDDDDDDDDD ".repeat(2)), 4)
  specks = Specks.find(board, [0, 25, 24, 26, 1000])
  expect [0, 1, 2, 3, 4].map(label => specks.has(Label(label))) == [false, true, true, false, false]
}

test "a speck that's only a few pixels short isn't stuck" {
  (board, goals) = (Board.new(sketch.parse("ABC"), 3), [0, 2, 4, 5])
  specks = Specks.find(board, goals)
  expect not specks.has(1) and specks.has(2) and specks.find_stuck(board, goals).keys() == [3]
}

test "a speck that has grown into a thread is stuck, but not stunted" {
  (length, stuck) = each((74, 0), (75, 1))
  goals = [0, 80, 80]
  specks = Specks.find(Board.new(sketch.parse("A{"B".repeat(159)}"), 2), goals)
  board = Board.new(sketch.parse("{"A".repeat(length)}B {"B".repeat(length)}B"), 2)
  expect specks.find_stuck(board, goals).size == stuck
  expect specks.find_stunted(board, goals).is_empty()
}

test "a district's own islands don't keep it from being a speck" {
  board = Board.new(sketch.parse("{"A".repeat(30)}.ABBBBBBBBB"), 2)
  expect Specks.find(board, [0, 33, 7]).has(1) and not Specks.find(board, [0, 32, 8]).has(1)
}

test "specks are only crowded if they touch" {
  (apart, together) = (Board.new(sketch.parse("ACB"), 3), Board.new(sketch.parse("ABC"), 3))
  goals = [0, 100, 100, 1]
  expect not Specks.find(apart, goals).are_crowded(apart, goals)
  expect Specks.find(together, goals).are_crowded(together, goals)
}
