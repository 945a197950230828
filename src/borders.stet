// Which districts touch, and along how many pixel sides.
import ./grid { Grid, Label, water }

// Two districts, with the lower label first.
pub data Pair { low: Label, high: Label }

pub inline fn Pair.of(a: Label, b: Label) -> Pair { Pair { low: min(a, b), high: max(a, b) } }

// Returns the length of each border. Districts that meet only at a corner don't have one.
pub fn measure(grid: Grid) -> Map<Pair, Int> {
  var lengths = Map<Pair, Int>()
  each_side(grid, (first, second) => {
    lengths.increment(Pair.of(grid.labels[first], grid.labels[second]))
  })

  lengths
}

// Calls `visit` once with each two pixels of different districts that share a side.
pub inline fn each_side(grid: Grid, visit: fn(Int, Int)) {
  for pixel, label in grid.labels {
    if label == water { continue }
    for next in [pixel + 1, pixel + grid.width] {
      if grid.labels[next] != label and grid.labels[next] != water { visit(pixel, next) }
    }
  }
}
