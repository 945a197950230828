// Finds the pieces that the districts are in. A piece is named by its first pixel.
import ./grid { Grid, max_pixels, water }

const unreached = u32.max_value()

// Returns the name of each land pixel's piece.
pub fn name_all(grid: Grid) -> List<u32> {
  require grid.labels.size <= max_pixels

  var names = List.filled(grid.labels.size, unreached)
  for first, label in grid.labels {
    if label != water and names[first] == unreached { flood(grid, u32(first), edit names) }
  }

  names
}

fn flood(grid: Grid, first: u32, edit names: [u32]) {
  var waiting: List<u32> = [first]
  names[first] = first
  while waiting.pop() is some(pixel) {
    for next in grid.beside(pixel) {
      if grid.labels[next] != grid.labels[first] or names[next] != unreached { continue }
      names[next] = first
      waiting.push(u32(next))
    }
  }
}

// Returns how many pieces each label has, given the names from `name_all`.
pub fn count_all(grid: Grid, names: [u32], district_count: Size) -> List<Int> {
  var counts = List.filled(district_count + 1, 0)
  for pixel, label in grid.labels {
    if names[pixel] == pixel { counts[label] += 1 }
  }

  counts
}
