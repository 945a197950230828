import ./coverage
import ./grid { Label }
import ./sketch

type Owner = Int where 0 <= it <= 3

fn paths(rows: Str, district_count: Size) -> List<Text> {
  trace(sketch.parse(rows), district_count)[1..].map(shape => path_data(shape))
}

test "a straight edge is one line, however long it is" {
  expect paths("AAB AAB AA.", 2) == ["M8 11V8H10V11Z", "M10 10V8H11V10Z"]
}

test "a hole is traced the other way around" {
  expect paths("AAA ABA AAA", 2) == ["M8 11V8H11V11ZM10 10V9H9V10Z", "M9 10V9H10V10Z"]
}

test "pieces that meet at a corner are traced apart" {
  expect paths("A. .A", 1) == ["M8 9V8H9V9ZM9 10V9H10V10Z"]
}

// How often the shape winds clockwise around a pixel's center.
fn winding(shape: Shape, column: Int, row: Int) -> Int {
  shape.sum(circuit => circuit.filter(edge => edge.x <= column).sum(edge => {
    if edge.to_y <= row < edge.from_y { 1 } else if edge.from_y <= row < edge.to_y { -1 } else { 0 }
  }))
}

test "each shape is closed, and winds once around just its own pixels" (
  owners: [Owner; 42],
  most: Owner,
) {
  var grid = Grid.new(7, 6)
  for i, owner in owners {
    grid.labels[grid.pixel_at(i % 7, i / 7)] = Label(min(owner, most))
  }

  expect coverage.are_exact(trace(grid, 3), grid)
  for label, shape in trace(grid, 3) {
    for circuit in shape {
      for i, edge in circuit { expect edge.to_y == circuit[(i + 1) % circuit.size].from_y }
    }

    for pixel, owner in grid.labels {
      expected = if owner == label and owner != water { 1 } else { 0 }
      expect winding(shape, pixel % grid.width, pixel / grid.width) == expected
    }
  }
}
