// Which districts touch, and along how many pixel sides.
import ./grid { Grid, Label, water }

// Two districts, with the lower label first.
pub data Pair { low: Label, high: Label }

pub inline fn Pair.of(a: Label, b: Label) -> Pair { Pair { low: min(a, b), high: max(a, b) } }

// Whether two districts have pixels that share a side.
pub spec fn touch(grid: Grid, a: Label, b: Label) -> Bool {
  a != b and a != water and b != water and any first in 0..grid.labels.size {
    any second in 0..grid.labels.size {
      grid.are_beside(first, second) and grid.at(first) == a and grid.at(second) == b
    }
  }
}

// Whether the map has an entry for each border of the grid and nothing else, with its length.
pub spec fn are_lengths(grid: Grid, lengths: Map<Pair, Int>) -> Bool {
  every pair: Pair {
    lengths.get(pair) != 0 and (lengths.get(pair) else 0) == length(grid, pair)
  }
}

pub spec fn length(grid: Grid, pair: Pair) -> Int { length_before(grid, pair, grid.labels.size) }

// This counts the right and lower sides of the pixels before `end`.
spec fn length_before(grid: Grid, pair: Pair, end: Int) -> Int {
  decreases end
  claim result >= 0

  if end <= 0 { return 0 }
  last = end - 1
  length_before(grid, pair, last)
    + sides(pair, grid.at(last), grid.at(last + 1))
    + sides(pair, grid.at(last), grid.at(last + grid.width))
}

// How much the side between two pixels with these labels adds to the length of a border.
pub spec fn sides(pair: Pair, a: Label, b: Label) -> Int {
  if water < pair.low < pair.high and pair.low == min(a, b) and pair.high == max(a, b) {
    1
  } else {
    0
  }
}

// How much longer a border becomes if one pixel gets a new label.
pub spec fn gain(grid: Grid, pair: Pair, pixel: Int, to: Label) -> Int {
  [pixel - grid.width, pixel + 1, pixel + grid.width, pixel - 1].sum(
    neighbor => gain_at(grid, pair, pixel, to, neighbor)
  )
}

pub spec fn gain_at(grid: Grid, pair: Pair, pixel: Int, to: Label, neighbor: Int) -> Int {
  sides(pair, to, grid.at(neighbor)) - sides(pair, grid.at(pixel), grid.at(neighbor))
}

pub proof fn relabeling(grid: Grid, pair: Pair, pixel: Int, to: Label) {
  require 0 <= pixel < grid.labels.size
  claim length(grid.with_label(pixel, to), pair) == length(grid, pair) + gain(grid, pair, pixel, to)

  relabeling_before(grid, pair, pixel, to, grid.labels.size)
}

proof fn relabeling_before(grid: Grid, pair: Pair, pixel: Int, to: Label, end: Int) {
  require 0 <= pixel < grid.labels.size, end >= 0
  decreases end
  claim length_before(grid.with_label(pixel, to), pair, end)
    == length_before(grid, pair, end)
      + (if pixel - grid.width < end {
        gain_at(grid, pair, pixel, to, pixel - grid.width)
      } else {
        0
      })
      + (if pixel - 1 < end { gain_at(grid, pair, pixel, to, pixel - 1) } else { 0 })
      + (if pixel < end {
        gain_at(grid, pair, pixel, to, pixel + 1)
          + gain_at(grid, pair, pixel, to, pixel + grid.width)
      } else {
        0
      })

  if end > 0 { relabeling_before(grid, pair, pixel, to, end - 1) }
}

pub proof fn touch_along_a_length(grid: Grid, a: Label, b: Label) {
  claim touch(grid, a, b) == (length(grid, Pair.of(a, b)) > 0)
}

// Returns the length of each border. Districts that meet only at a corner don't have one.
pub fn measure(grid: Grid) -> Map<Pair, Int> {
  claim are_lengths(grid, result)

  var lengths = Map<Pair, Int>()
  for pixel, label in grid.labels {
    invariant every pair: Pair {
      lengths.get(pair) != 0 and (lengths.get(pair) else 0) == length_before(grid, pair, pixel)
    }

    if label == water { continue }
    for other in [grid.labels[pixel + 1], grid.labels[pixel + grid.width]] {
      if other != label and other != water { lengths.increment(Pair.of(label, other)) }
    }
  }

  lengths
}

// Calls `visit` once with each two pixels of different districts that share a side.
pub inline fn each_side(grid: Grid, visit: fn(Int, Int)) {
  for pixel, label in grid.labels {
    if label == water { continue }
    for next in [pixel + 1, pixel + grid.width] {
      if grid.labels[next] != label and grid.labels[next] != water { visit(pixel, next) }
    }
  }
}
