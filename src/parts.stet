// Divides the land into the parts that the relay passes pixels between. A part is either a whole
// district, or one of its pieces.
import ./borders
import ./grid { Grid, Label, water }
import ./pieces

pub type Part = u32
pub const no_part: Part = 0

// A border between two parts, crossed in one direction.
pub data Hop { from: Part, to: Part }

pub data Parts {
  at: List<Part>,           // by pixel
  owners: List<Label>,      // by part
  owned: List<List<Part>>,  // by label
}

pub fn Parts.of_districts(grid: Grid, district_count: Size) -> Parts {
  Parts {
    at: grid.labels.map(label => Part(label)),
    owners: List.filled_by(district_count + 1, label => Label(label)),
    owned: List.filled_by(district_count + 1, label => List.filled(1, Part(label))),
  }
}

// A piece that's a whole island can't trade, so it isn't a part.
pub fn Parts.of_pieces(grid: Grid, district_count: Size) -> Parts {
  names = pieces.name_all(grid)
  var at = List.filled(names.size, no_part), owners: List<Label> = [water]
  var owned = List.filled(district_count + 1, List<Part>())
  borders.each_side(grid, (a, b) => {
    for first in [names[a], names[b]] {
      if at[first] != no_part { continue }
      at[first] = Part(owners.size)
      owners.push(grid.labels[first])
      owned[grid.labels[first]].push(at[first])
    }
  })

  for pixel, label in grid.labels {
    if label != water { at[pixel] = at[names[pixel]] }
  }

  Parts { at, owners, owned }
}
