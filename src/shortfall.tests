import ./sketch

// B is a straight wall, and needs a pixel more for each step that's made in it.
fn even_out_past_a_wall(quotas: [Int]) -> List<Int> {
  var board = Board.new(sketch.parse("{"A".repeat(46)}BCCC ".repeat(40)), 3)
  even_out(edit board, [0] + quotas, board.distance_from([0] + quotas))
  copy board.areas[1..]
}

test "a map is only made less true in all to save a district that's badly short" {
  expect even_out_past_a_wall([1875, 0, 125]) == [1840, 40, 120]
  expect even_out_past_a_wall([1860, 0, 140]) == [1821, 42, 137]
}
