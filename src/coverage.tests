import ./sketch

test "the check passes true shapes, and no others" {
  grid = sketch.parse("AAAB ABAB AAA.")
  var traced = shapes.trace(grid, 2)
  expect are_exact(traced, grid)
  match each(0..5) {
    0 => { _ = traced[1].pop() }  // The hole is filled in.
    1 => { _ = traced[2].pop() }  // A piece is lost.
    2 => traced[2][0][0].x -= 1
    3 => traced.swap(1, 2)
    else => traced[1][0][0] = Edge { x: 8, from_y: 8, to_y: 11 }  // The circuit is broken.
  }

  expect not are_exact(traced, grid)
}
