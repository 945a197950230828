// The bodies of land, which are the mainland and each island. Trading never changes them.
import ./grid { Grid, Label, water }
import ./pieces

// Bodies are numbered from 0, in reading order.
pub type Bodies {
  pub readonly sizes: List<Int>,

  // The body that each land pixel is on.
  numbers: List<u32>,
}

// The land that a district has on one body.
pub data Holding { district: Label, body: Int }

pub fn Bodies.find(grid: Grid) -> Bodies {
  var numbers = pieces.name_all(Grid { ..grid, labels: grid.labels.map(label => min(label, 1)) })
  var sizes = List<Int>()
  for pixel, label in grid.labels {
    if label == water { continue }

    // A body is named by its first pixel, so that one has its number before the rest.
    first = numbers[pixel]
    if first == pixel { sizes.push(0) }
    numbers[pixel] = if first == pixel { u32(sizes.size - 1) } else { numbers[first] }
    sizes[numbers[pixel]] += 1
  }

  Bodies { sizes, numbers }
}

// Returns the body that a land pixel is on.
pub fn Bodies.at(self, pixel: Int) -> Int { @numbers[pixel] }

// Returns the number of pixels in each holding.
pub fn Bodies.count_holdings(self, grid: Grid) -> Map<Holding, Int> {
  var counts = Map<Holding, Int>(), run = 0
  for pixel, district in grid.labels {
    if district == water { continue }
    run += 1
    if grid.labels[pixel + 1] != district {
      counts.get_or_insert(Holding { district, body: @at(pixel) }, 0) += replace(edit run, 0)
    }
  }

  counts
}
