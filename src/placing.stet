// Gives a pixel to each district that the filling has missed, or left out at sea. This is rule 8 of
// NOTES.md.
import ./castaways
import ./district { District }
import ./frame { Frame }
import ./grid { Grid, Label, max_districts, water }
import ./meetings { Chain, Plot }
import ./neighborhood
import ./shores { Shores }

// There's no pixel that some district could be given.
pub type NoRoom {}

// Districts meet if they come within this part of a pixel.
const meeting_gap = 0.01

// A small, crowded district may cover no pixel's center, or only one that's out at sea. It gets one
// pixel to grow from, on land that it borders if there is any.
pub fn place_districts(edit grid: Grid, frame: Frame, districts: [District]) {
  require districts.size <= max_districts
  claim if succeeds { grid.has_districts(districts.size) }

  var areas = grid.count_areas(districts.size)
  gap = meeting_gap / frame.scale
  chains = meetings.find_chains(districts, areas, gap)
  moats = find_moats(grid, frame, districts, chains)
  landings = land_castaways(edit grid, edit areas, frame, districts, chains, moats)
  if not areas.has(0) { return }

  // A district that meets a castaway's hidden plots goes where the castaway has landed.
  var shores = Shores.find(grid, chains, plot => {
    pixels = sample(grid, frame, districts, plot)
    if pixels.is_empty() and landings.get(plot.district) is some(pixel) { [pixel] } else { pixels }
  })

  for i, district in districts {
    invariant areas.size == districts.size + 1 and is_tally(grid, areas)
    invariant every done in 1..i + 1 { areas[done] > 0 }

    if areas[i + 1] > 0 { continue }
    middle = frame.locate(district.middle())
    _ = give_pixel(edit grid, edit areas, edit shores, moats, Label(i + 1), middle)
  }
}

// Returns the pixel that each castaway is given. `missed` has the districts with no pixel.
fn land_castaways(
  edit grid: Grid,
  edit areas: List<Int>,
  frame: Frame,
  districts: [District],
  missed: [Chain<Label>],
  moats: Set<Int>,
) -> Map<Label, Int> {
  proved require is_tally(grid, areas)
  claim is_tally(grid, areas) and areas.size == old areas.size

  var landings = Map<Label, Int>()
  found = castaways.find(grid, districts, missed, meeting_gap / frame.scale, plot => {
    sample(grid, frame, districts, plot)
  })

  if found.is_empty() { return landings }
  chains = found.map(castaway => castaway.chain)
  var shores = Shores.find(grid, chains, plot => sample(grid, frame, districts, plot))
  for castaway in found {
    (label, middle) =
      (castaway.plot.district, frame.locate(castaway.plot.shape(districts).middle()))
    landings[label] = give_pixel(edit grid, edit areas, edit shores, moats, label, middle)
  }

  landings
}

// Gives a district the nearest pixel that the shores allow, and returns that.
fn give_pixel(
  edit grid: Grid,
  edit areas: List<Int>,
  edit shores: Shores,
  moats: Set<Int>,
  label: Label,
  middle: (Int, Int),
) -> Int {
  proved require is_tally(grid, areas)
  claim is_tally(grid, areas) and areas.size == old areas.size
  claim if succeeds {
    every owner in 1..areas.size {
      areas[owner] > 0 or (owner != label and (old areas)[owner] == 0)
    }
  }

  home = shores.home_of(label)
  pixel = nearest_spare_pixel(grid, areas, middle, at => {
    shores.allow(grid, home, at) and (home.is_empty() or not moats.has(at))
  })
    else nearest_spare_pixel(grid, areas, middle, at => shores.allow(grid, home, at))
    else fail NoRoom {}
  shores.note_taken(grid, pixel, label)
  areas[grid.labels[pixel]] -= 1
  grid.labels[pixel] = label
  areas[label] += 1
  pixel
}

// Whether every label in the grid has an area, and each area is right.
spec fn is_tally(grid: Grid, areas: [Int]) -> Bool {
  grid.are_areas(areas) and every label in grid.labels { label < areas.size }
}

// Returns the water at and beside each real islet. Filling it could join the islet to the land, so
// it's a last resort for other districts.
fn find_moats(grid: Grid, frame: Frame, districts: [District], chains: [Chain<Label>]) -> Set<Int> {
  var moats = Set<Int>()
  for islet in chains.filter(chain => chain.plots.is_empty()).flat_map(chain => chain.links) {
    (column, row) = frame.locate(districts[islet - 1].middle())
    middle = grid.pixel_at(column, row)
    moat = [middle] + grid.beside(middle)[..]
    if moat.all(pixel => grid.labels[pixel] == water) { moats.extend(moat) }
  }

  moats
}

// Returns the first pixel of each of a plot's runs, unless smaller districts have covered the run.
fn sample(grid: Grid, frame: Frame, districts: [District], plot: Plot) -> List<Int> {
  frame.find_runs(grid, plot.shape(districts))
    .filter(((start, end)) => grid.labels[start..end].has(plot.district))
    .map(((start, _)) => start)
}

// Searches in growing squares for water, or for a pixel that its district can do without.
fn nearest_spare_pixel(
  grid: Grid,
  areas: [Int],
  start: (Int, Int),
  is_allowed: fn(Int) -> Bool,
) -> Int? {
  claim if result is some(pixel) {
    grid.at(pixel) == water or (areas.get(grid.at(pixel)) else 0) > 1
  }

  (x, y) = start
  for reach in 0..=max(grid.columns(), grid.rows()) {
    for row in max(y - reach, 0)..min(y + reach + 1, grid.rows()) {
      step = if (row - y).abs() == reach { 1 } else { 2 * reach }
      for column in x - reach..=x + reach by step {
        if column < 0 or column >= grid.columns() { continue }
        pixel = grid.pixel_at(column, row)
        owner = grid.labels[pixel]
        is_spare = owner == water or (areas[owner] > 1 and neighborhood.has_detour(grid, pixel))
        if is_spare and is_allowed(pixel) { return pixel }
      }
    }
  }

  none
}
