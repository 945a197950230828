// Fills the districts' polygons into a grid.
import ./castaways
import ./district { District, Point, Polygon }
import ./frame { Frame }
import ./grid { Grid, Label, max_districts, water }
import ./meetings { Chain, Plot }
import ./neighborhood
import ./shores { Shores }

pub type Error = too_large | too_small

// A map is drawn again if its land is off by more than this part, and this many pixels.
const scale_tolerance = 0.05
const rounding_allowance = 100.0

// Districts meet if they come within this part of a pixel.
const meeting_gap = 0.01

// Four places around a pixel's center, in pixels. They're under a hundredth of a pixel apart, so
// they can't straddle a real gap, and at an odd slant, so that no drawn border runs along them.
const probes = [
  Point { x: 0.004, y: 0.002472 },
  Point { x: -0.004, y: -0.002472 },
  Point { x: 0.002472, y: -0.004 },
  Point { x: -0.002472, y: 0.004 },
]

// Draws the districts at the scale at which they cover about `land` pixels in all. A pixel belongs
// to the district that its center is in, or to the smallest if there are several. Every district
// gets at least one pixel.
pub fn rasterize(districts: [District], land: F64) -> Grid {
  require 1 <= districts.size <= max_districts, land > 0.0
  claim if succeeds { result.has_districts(districts.size) }
  claim if succeeds { result.labels.size == result.width * result.height }

  var frame = Frame.around(districts, land) else fail Error.too_large
  var grid = draw(frame, districts)

  // The polygons' areas mislead if they overlap or cross themselves, so the pixels are counted.
  drawn = F64(grid.labels.count(label => label != water))
  if drawn > 0.0 and (drawn - land).abs() > scale_tolerance * land + rounding_allowance {
    frame = Frame.around(districts, land * (land / drawn)) else fail Error.too_large
    grid = draw(frame, districts)
  }

  place_missed_districts(edit grid, frame, districts)
  grid
}

fn draw(frame: Frame, districts: [District]) -> Grid {
  require districts.size <= max_districts
  claim result.labels.size == result.width * result.height

  var grid = Grid.new(frame.columns, frame.rows)
  areas = districts.map(district => district.area())
  largest_first = List.filled_by(districts.size, i => i).sorted_by(i => -areas[i])
  for i in largest_first {
    for polygon in districts[i].polygons { fill(edit grid, frame, polygon, Label(i + 1)) }
  }

  for pixel, label in find_cracks(grid, frame, districts) { grid.labels[pixel] = label }
  grid
}

// If neighbors list different corners along a border, rounding may leave a center outside both.
// Returns the pixels of water that have land at every probe, each with a district that's there.
fn find_cracks(grid: Grid, frame: Frame, districts: [District]) -> Map<Int, Label> {
  var cracks = probe_water(grid, frame, districts, probes[0])
  for probe in probes[1..] {
    if cracks.is_empty() { break }
    ashore = probe_water(grid, frame, districts, probe)
    cracks.retain((pixel, _) => ashore.has(pixel))
  }

  cracks
}

// Returns the pixels of water that have a district at this offset from their centers.
fn probe_water(grid: Grid, frame: Frame, districts: [District], offset: Point) -> Map<Int, Label> {
  var found = Map<Int, Label>()
  for i, district in districts {
    for polygon in district.polygons {
      for (start, end) in frame.find_runs(grid, polygon, offset) {
        if not grid.labels[start..end].has(water) { continue }
        for pixel in start..end {
          if grid.labels[pixel] == water { found[pixel] = Label(i + 1) }
        }
      }
    }
  }

  found
}

// A small, crowded district may cover no pixel's center, or only one that's out at sea. It gets one
// pixel to grow from, on land that it borders if there is any.
fn place_missed_districts(edit grid: Grid, frame: Frame, districts: [District]) {
  require districts.size <= max_districts
  claim if succeeds { grid.has_districts(districts.size) }

  var areas = grid.count_areas(districts.size)
  gap = meeting_gap / frame.scale
  chains = meetings.find_chains(districts, areas, gap)
  moats = find_moats(grid, frame, districts, chains)
  landings = land_castaways(edit grid, edit areas, frame, districts, chains, moats)
  if not areas.has(0) { return }

  // A district that meets a castaway's hidden plots goes where the castaway has landed.
  var shores = Shores.find(grid, chains, plot => {
    pixels = sample(grid, frame, districts, plot)
    if pixels.is_empty() and landings.get(plot.district) is some(pixel) { [pixel] } else { pixels }
  })

  for i, district in districts {
    invariant areas.size == districts.size + 1 and is_tally(grid, areas)
    invariant every done in 1..i + 1 { areas[done] > 0 }

    if areas[i + 1] > 0 { continue }
    middle = frame.locate(district.middle())
    _ = give_pixel(edit grid, edit areas, edit shores, moats, Label(i + 1), middle)
  }
}

// Returns the pixel that each castaway is given. `missed` has the districts with no pixel.
fn land_castaways(
  edit grid: Grid,
  edit areas: List<Int>,
  frame: Frame,
  districts: [District],
  missed: [Chain<Label>],
  moats: Set<Int>,
) -> Map<Label, Int> {
  proved require is_tally(grid, areas)
  claim is_tally(grid, areas) and areas.size == old areas.size

  var landings = Map<Label, Int>()
  found = castaways.find(grid, districts, missed, meeting_gap / frame.scale, plot => {
    sample(grid, frame, districts, plot)
  })

  if found.is_empty() { return landings }
  chains = found.map(castaway => castaway.chain)
  var shores = Shores.find(grid, chains, plot => sample(grid, frame, districts, plot))
  for castaway in found {
    (label, middle) =
      (castaway.plot.district, frame.locate(castaway.plot.shape(districts).middle()))
    landings[label] = give_pixel(edit grid, edit areas, edit shores, moats, label, middle)
  }

  landings
}

// Gives a district the nearest pixel that the shores allow, and returns that.
fn give_pixel(
  edit grid: Grid,
  edit areas: List<Int>,
  edit shores: Shores,
  moats: Set<Int>,
  label: Label,
  middle: (Int, Int),
) -> Int {
  proved require is_tally(grid, areas)
  claim is_tally(grid, areas) and areas.size == old areas.size
  claim if succeeds {
    every owner in 1..areas.size {
      areas[owner] > 0 or (owner != label and (old areas)[owner] == 0)
    }
  }

  home = shores.home_of(label)
  pixel = nearest_spare_pixel(grid, areas, middle, at => {
    shores.allow(grid, home, at) and (home.is_empty() or not moats.has(at))
  })
    else nearest_spare_pixel(grid, areas, middle, at => shores.allow(grid, home, at))
    else fail Error.too_small
  shores.note_taken(grid, pixel, label)
  areas[grid.labels[pixel]] -= 1
  grid.labels[pixel] = label
  areas[label] += 1
  pixel
}

// Whether every label in the grid has an area, and each area is right.
spec fn is_tally(grid: Grid, areas: [Int]) -> Bool {
  grid.are_areas(areas) and every label in grid.labels { label < areas.size }
}

// Returns the water at and beside each real islet. Filling it could join the islet to the land, so
// it's a last resort for other districts.
fn find_moats(grid: Grid, frame: Frame, districts: [District], chains: [Chain<Label>]) -> Set<Int> {
  var moats = Set<Int>()
  for islet in chains.filter(chain => chain.plots.is_empty()).flat_map(chain => chain.links) {
    (column, row) = frame.locate(districts[islet - 1].middle())
    middle = grid.pixel_at(column, row)
    moat = [middle] + grid.beside(middle)[..]
    if moat.all(pixel => grid.labels[pixel] == water) { moats.extend(moat) }
  }

  moats
}

// Returns the first pixel of each of a plot's runs, unless smaller districts have covered the run.
fn sample(grid: Grid, frame: Frame, districts: [District], plot: Plot) -> List<Int> {
  frame.find_runs(grid, plot.shape(districts))
    .filter(((start, end)) => grid.labels[start..end].has(plot.district))
    .map(((start, _)) => start)
}

// Searches in growing squares for water, or for a pixel that its district can do without.
fn nearest_spare_pixel(
  grid: Grid,
  areas: [Int],
  start: (Int, Int),
  is_allowed: fn(Int) -> Bool,
) -> Int? {
  claim if result is some(pixel) {
    grid.at(pixel) == water or (areas.get(grid.at(pixel)) else 0) > 1
  }

  (x, y) = start
  for reach in 0..=max(grid.columns(), grid.rows()) {
    for row in max(y - reach, 0)..min(y + reach + 1, grid.rows()) {
      step = if (row - y).abs() == reach { 1 } else { 2 * reach }
      for column in x - reach..=x + reach by step {
        if column < 0 or column >= grid.columns() { continue }
        pixel = grid.pixel_at(column, row)
        owner = grid.labels[pixel]
        is_spare = owner == water or (areas[owner] > 1 and neighborhood.has_detour(grid, pixel))
        if is_spare and is_allowed(pixel) { return pixel }
      }
    }
  }

  none
}

fn fill(edit grid: Grid, frame: Frame, polygon: Polygon, label: Label) {
  for (start, end) in frame.find_runs(grid, polygon) { grid.labels[start..end].fill(label) }
}
