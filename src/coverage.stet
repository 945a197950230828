// Checks that the traced shapes cover just their districts' pixels, which is rule 10 of NOTES.md.
import ./grid { Grid, water }
import ./shapes { Circuit, Edge, Shape }

// Whether a shape is closed, and covers each of the picture's pixels that has this label, and no
// other.
pub spec fn is_exact(shape: Shape, grid: Grid, label: Int) -> Bool {
  shape.all(circuit => is_closed(circuit)) and every row in 0..grid.height {
    every column in 0..grid.width {
      covers(shape, column, row) == (grid.at(row * grid.width + column) == label)
    }
  }
}

// A pixel is inside a shape if a line to the left from its center crosses an odd number of edges.
spec fn covers(shape: Shape, column: Int, row: Int) -> Bool {
  shape.sum(circuit => circuit.count(edge => is_crossed(edge, column, row))) % 2 == 1
}

spec fn is_crossed(edge: Edge, column: Int, row: Int) -> Bool {
  edge.x <= column and (edge.from_y <= row < edge.to_y or edge.to_y <= row < edge.from_y)
}

fn is_closed(circuit: Circuit) -> Bool {
  every i in 0..circuit.size { circuit[i].to_y == circuit[(i + 1) % circuit.size].from_y }
}

// The left side of the pixel in a row and a column.
type Side = (Int, Int)

spec fn count_crossed(sides: [Side], column: Int, row: Int) -> Int {
  sides.count(side => side.0 == row and side.1 <= column)
}

// The shapes are indexed by label.
pub fn are_exact(shapes: [Shape], grid: Grid) -> Bool {
  claim if result {
    every label in 1..shapes.size { is_exact(shapes[label], grid, label) }
  }

  borders = find_borders(grid, shapes.size)
  for label, shape in shapes {
    invariant every done in 1..label { is_exact(shapes[done], grid, done) }

    if label == water { continue }
    if not shape.all(circuit => is_closed(circuit)) { return false }
    if sides_of(shape).sorted() != borders[label] { return false }
  }

  true
}

fn sides_of(shape: Shape) -> List<Side> {
  claim every column: Int {
    every row: Int {
      count_crossed(result, column, row)
        == shape.sum(circuit => circuit.count(edge => is_crossed(edge, column, row)))
    }
  }

  var sides = List<Side>()
  for circuit in shape { sides.append(sides_of_circuit(circuit)) }

  sides
}

fn sides_of_circuit(circuit: Circuit) -> List<Side> {
  claim every column: Int {
    every row: Int {
      count_crossed(result, column, row) == circuit.count(edge => is_crossed(edge, column, row))
    }
  }

  var sides = List<Side>()
  for edge in circuit { sides.append(sides_of_edge(edge)) }

  sides
}

fn sides_of_edge(edge: Edge) -> List<Side> {
  claim every column: Int {
    every row: Int {
      count_crossed(result, column, row) == if is_crossed(edge, column, row) { 1 } else { 0 }
    }
  }

  var sides = List<Side>()
  top = min(edge.from_y, edge.to_y)
  for y in top..max(edge.from_y, edge.to_y) {
    invariant every column: Int {
      every row: Int {
        count_crossed(sides, column, row) == if edge.x <= column and top <= row < y { 1 } else { 0 }
      }
    }

    sides.push((y, edge.x))
  }

  sides
}

// Returns the sides at which each label begins or ends along a row, in reading order.
fn find_borders(grid: Grid, label_count: Size) -> List<List<Side>> {
  claim result.size == label_count
  claim every label in 1..label_count {
    every row in 0..grid.height {
      every column in 0..grid.width {
        (count_crossed(result[label], column, row) % 2 == 1)
          == (grid.at(row * grid.width + column) == label)
      }
    }
  }

  var borders = List.filled(label_count, List<Side>())
  for y in 0..grid.height {
    invariant every label in 1..label_count {
      every row in 0..grid.height {
        every column in 0..grid.width {
          (count_crossed(borders[label], column, row) % 2 == 1)
            == (row < y and grid.at(row * grid.width + column) == label)
        }
      }
    }

    var previous = water
    for x in 0..grid.width {
      invariant every label in 1..label_count {
        every row in 0..grid.height {
          every column in 0..grid.width {
            (count_crossed(borders[label], column, row) % 2 == 1)
              == if row == y and column >= x {
                previous == label
              } else {
                row <= y and grid.at(row * grid.width + column) == label
              }
          }
        }
      }

      owner = grid.labels[y * grid.width + x]
      if owner == previous { continue }
      borders[owner].push((y, x))
      borders[previous].push((y, x))
      previous = owner
    }
  }

  borders
}
