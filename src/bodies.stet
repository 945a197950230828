// The bodies of land, which are the mainland and each island. Trading never changes them.
import ./grid { Grid, Label, water }
import ./links { are_linked }
import ./pieces

// Bodies are numbered from 0, in reading order.
pub type Bodies {
  pub readonly sizes: List<Int>,

  // The body that each land pixel is on.
  numbers: List<u32>,
}

// The land that a district has on one body.
pub data Holding { district: Label, body: Int }

// The grid as it would be if one district had all of the land.
spec fn merged(grid: Grid) -> Grid {
  Grid { ..grid, labels: grid.labels.map(label => if label == water { water } else { 1 }) }
}

// Whether one can walk from one land pixel to the other, side by side, through any districts.
pub spec fn are_joined(grid: Grid, a: Int, b: Int) -> Bool { are_linked(merged(grid), a, b) }

// How many pixels are on the same body as this one.
pub spec fn size_at(grid: Grid, pixel: Int) -> Int {
  range_list(0, grid.labels.size).count(other => are_joined(grid, pixel, other))
}

// The body that a pixel is on, or -1 if it's water.
pub spec fn Bodies.under(self, grid: Grid, pixel: Int) -> Int {
  if grid.at(pixel) != water and pixel < @numbers.size { @numbers[pixel] } else { -1 }
}

pub spec fn Bodies.holding_at(self, grid: Grid, pixel: Int) -> Holding {
  Holding { district: grid.at(pixel), body: @under(grid, pixel) }
}

// Whether each of the grid's bodies has a number of its own, and its true size.
pub spec fn Bodies.are_of(self, grid: Grid) -> Bool {
  @numbers.size == grid.labels.size
    and (every pixel, label in grid.labels {
      label == water or @sizes.get(@numbers[pixel]) == size_at(grid, pixel)
    })
    and every a in 0..grid.labels.size {
      every b in 0..grid.labels.size {
        are_joined(grid, a, b) == (grid.at(a) != water and @under(grid, a) == @under(grid, b))
      }
    }
}

pub fn Bodies.find(grid: Grid) -> Bodies {
  claim result.are_of(grid)

  var numbers = pieces.name_all(Grid { ..grid, labels: grid.labels.map(label => min(label, 1)) })
  var sizes = List<Int>()
  spec names = numbers
  spec var firsts = List<Int>()
  prove every pixel, name in names {
    grid.at(pixel) == water or (name <= pixel and grid.at(name) != water and names[name] == name)
  } by {
    if grid.at(pixel) != water { links.backward(merged(grid), name, pixel) }
  }

  for pixel, label in grid.labels {
    invariant numbers.size == names.size and firsts.size == sizes.size
    invariant every later in pixel..names.size { numbers[later] == names[later] }
    invariant every body, first in firsts { 0 <= first < pixel and numbers[first] == body }
    invariant every done in 0..pixel {
      grid.at(done) == water or firsts.get(numbers[done]) == names[done]
    }

    invariant every body, size in sizes {
      size == range_list(0, pixel).count(at => grid.at(at) != water and names[at] == firsts[body])
    }

    if label == water { continue }

    // A body is named by its first pixel, so that one has its number before the rest.
    first = numbers[pixel]
    if first == pixel {
      sizes.push(0)
      spec firsts = firsts + [pixel]
      proof count_range(range_list(0, pixel), at => grid.at(at) != water and names[at] == pixel)
    }

    numbers[pixel] = if first == pixel { u32(sizes.size - 1) } else { numbers[first] }
    sizes[numbers[pixel]] += 1
  }

  prove every pixel, label in grid.labels {
    label == water or sizes[numbers[pixel]] == size_at(grid, pixel)
  } by {
    if label != water {
      count_same(
        range_list(0, names.size),
        at => grid.at(at) != water and names[at] == firsts[numbers[pixel]],
        at => are_joined(grid, pixel, at),
      )
    }
  }

  Bodies { sizes, numbers }
}

// Returns the body that a land pixel is on.
pub fn Bodies.at(self, pixel: Int) -> Int { @numbers[pixel] }

// Returns the number of pixels in each holding.
pub fn Bodies.count_holdings(self, grid: Grid) -> Map<Holding, Int> {
  claim if @are_of(grid) {
    every holding, _ in result {
      any at in 0..grid.labels.size { grid.at(at) != water and @holding_at(grid, at) == holding }
    }
  }

  claim if @are_of(grid) {
    every pixel, label in grid.labels { label == water or result.has(@holding_at(grid, pixel)) }
  }

  var counts = Map<Holding, Int>(), run = 0
  for pixel, district in grid.labels {
    invariant if @are_of(grid) {
      every holding, _ in counts {
        any at in 0..pixel { grid.at(at) != water and @holding_at(grid, at) == holding }
      }
    }

    // A holding is noted at the end of each of its runs.
    invariant if @are_of(grid) {
      every done in 0..pixel {
        grid.at(done) == water
          or counts.has(@holding_at(grid, done))
          or @holding_at(grid, done) == @holding_at(grid, pixel)
      }
    }

    proof if links.is_step(merged(grid), pixel, pixel + 1) {
      links.by_a_step(merged(grid), pixel, pixel + 1)
    }

    if district == water { continue }
    run += 1
    if grid.labels[pixel + 1] != district {
      counts.get_or_insert(Holding { district, body: @at(pixel) }, 0) += replace(edit run, 0)
    }
  }

  counts
}
