// Traces each district along the edges of its pixels.
import ./grid { Grid, water }

// An upright edge, from one corner of a pixel to another. Corners are counted from the picture's
// top left, so the pixel in column x and row y has its top left corner at (x, y).
pub data Edge { x: Int, from_y: Int, to_y: Int }

// A closed line, in which a level edge joins each upright one to the next.
pub type Circuit = List<Edge>

// A circuit runs clockwise around each piece, and counterclockwise around each hole.
pub type Shape = List<Circuit>

// Returns the shape for each label, starting with an empty one for the water.
pub fn trace(grid: Grid, district_count: Size) -> List<Shape> {
  var shapes = List.filled(district_count + 1, List<Circuit>())
  var is_traced = List.filled(grid.labels.size, false)
  for pixel, label in grid.labels {
    if label != water and grid.labels[pixel - 1] != label and not is_traced[pixel] {
      shapes[label].push(follow(grid, pixel, edit is_traced))
    }
  }

  shapes
}

// Walks up the left side of `start`, and on around, with the district on the right hand. It marks
// each pixel whose left side it passes. `start` has to be at the top of its edge, as the first one
// in reading order is.
fn follow(grid: Grid, start: Int, edit is_traced: [Bool]) -> Circuit {
  (label, width) = (grid.labels[start], grid.width)
  var circuit = List<Edge>(), pixel = start, ahead = -width, left = -1
  var from_y = start / width
  loop {
    if left == -1 { is_traced[pixel] = true }
    (was_upright, corner) = (left.abs() == 1, pixel + max(ahead, 0) + max(left, 0))
    if grid.labels[pixel + ahead] != label {
      (ahead, left) = (-left, ahead)
    } else if grid.labels[pixel + ahead + left] == label {
      (pixel, ahead, left) = (pixel + ahead + left, left, -ahead)
    } else {
      pixel += ahead
    }

    if not was_upright {
      from_y = corner / width
    } else if left.abs() != 1 {
      circuit.push(Edge { x: corner % width, from_y, to_y: corner / width })
    }

    if pixel == start and left == -1 { break }
  }

  // The walk began at the top of the first edge, and has only now found its foot.
  circuit[0].from_y = from_y
  circuit
}

// Returns the shape as the `d` of an SVG path.
pub fn path_data(shape: Shape) -> Text {
  var text = ""
  for circuit in shape {
    for i, Edge { x, from_y, to_y } in circuit {
      text.add(if i == 0 { "M{x} {from_y}V{to_y}" } else { "H{x}V{to_y}" })
    }

    text.push('Z')
  }

  text
}
