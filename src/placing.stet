// Gives a pixel to each district that the filling has missed, or left out at sea. This is rule 8 of
// NOTES.md, and it begins at `place_districts`, which is helped by these modules:
//
// - meetings finds which polygons meet in the input, and overlay where they show on the grid.
// - land works out from those which bodies of land a district borders.
// - castaways finds the districts that have pixels, but none on that land.
// - shores says which pixels a district may be given.
import ./castaways
import ./district { District, Point }
import ./frame { Frame }
import ./grid { Grid, Label, max_districts, water }
import ./meetings { Chain }
import ./neighborhood
import ./overlay { Overlay }
import ./shores { Shores }

// There's no pixel that some district could be given.
pub type NoRoom {}

// A district needs a pixel, as near as may be to this point.
data Request { district: Label, middle: Point }

// A small, crowded district may cover no pixel's center, or only one that's out at sea. It gets one
// pixel to grow from, on land that it borders if there is any.
pub fn place_districts(edit grid: Grid, frame: Frame, districts: [District]) {
  require districts.size <= max_districts
  claim if succeeds { grid.has_districts(districts.size) }

  var overlay = Overlay { districts, frame }, areas = grid.count_areas(districts.size)
  missed = meetings.find_chains(districts, areas, overlay.gap())
  moats = find_moats(grid, overlay, missed)

  // The castaways go first, since a missed district may have to follow one ashore.
  found = castaways.find(grid, areas, overlay, missed)
  chains = found.map(castaway => castaway.chain)
  ashore = found.map(castaway => {
    Request { district: castaway.plot.district, middle: castaway.plot.shape(districts).middle() }
  })

  overlay.landings = grant(edit grid, edit areas, overlay, moats, chains, ashore)
  _ = grant(edit grid, edit areas, overlay, moats, missed, request_first_pixels(districts, areas))
}

fn request_first_pixels(districts: [District], areas: [Int]) -> List<Request> {
  require districts.size <= max_districts, areas.size == districts.size + 1
  claim every owner in 1..areas.size { areas[owner] != 0 or is_for(result, owner) }

  var requests = List<Request>()
  for i, district in districts {
    if areas[i + 1] != 0 { continue }
    requests.push(Request { district: Label(i + 1), middle: district.middle() })
  }

  requests
}

spec fn is_for(requests: [Request], district: Int) -> Bool {
  any request in requests { request.district == district }
}

// Grants the requests in order, and returns the pixel that each district is given. The chains say
// which land those districts border.
fn grant(
  edit grid: Grid,
  edit areas: List<Int>,
  overlay: Overlay,
  moats: Set<Int>,
  chains: [Chain<Label>],
  requests: [Request],
) -> Map<Label, Int> {
  proved require is_tally(grid, areas)
  claim is_tally(grid, areas) and areas.size == old areas.size
  claim if succeeds {
    every owner in 1..areas.size {
      areas[owner] > 0 or ((old areas)[owner] == 0 and not is_for(requests, owner))
    }
  }

  var given = Map<Label, Int>()
  if requests.is_empty() { return given }
  var shores = Shores.find(grid, overlay, chains)
  for request in requests {
    (label, middle) = (request.district, overlay.frame.locate(request.middle))
    given[label] = give_pixel(edit grid, edit areas, edit shores, moats, label, middle)
  }

  given
}

// Gives a district the nearest pixel that the shores allow, and returns that.
fn give_pixel(
  edit grid: Grid,
  edit areas: List<Int>,
  edit shores: Shores,
  moats: Set<Int>,
  label: Label,
  middle: (Int, Int),
) -> Int {
  proved require is_tally(grid, areas)
  claim is_tally(grid, areas) and areas.size == old areas.size
  claim if succeeds {
    every owner in 1..areas.size {
      areas[owner] > 0 or (owner != label and (old areas)[owner] == 0)
    }
  }

  home = shores.home_of(label)
  pixel = nearest_spare_pixel(grid, areas, middle, at => {
    shores.allow(grid, home, at) and (home.is_empty() or not moats.has(at))
  })
    else nearest_spare_pixel(grid, areas, middle, at => shores.allow(grid, home, at))
    else fail NoRoom {}
  shores.note_taken(grid, pixel, label)
  areas[grid.labels[pixel]] -= 1
  grid.labels[pixel] = label
  areas[label] += 1
  pixel
}

// Whether every label in the grid has an area, and each area is right.
spec fn is_tally(grid: Grid, areas: [Int]) -> Bool {
  grid.are_areas(areas) and every label in grid.labels { label < areas.size }
}

// Returns the water at and beside each real islet. Filling it could join the islet to the land, so
// it's a last resort for other districts.
fn find_moats(grid: Grid, overlay: Overlay, chains: [Chain<Label>]) -> Set<Int> {
  var moats = Set<Int>()
  for islet in chains.filter(chain => chain.plots.is_empty()).flat_map(chain => chain.links) {
    (column, row) = overlay.frame.locate(overlay.districts[islet - 1].middle())
    middle = grid.pixel_at(column, row)
    moat = [middle] + grid.beside(middle)[..]
    if moat.all(pixel => grid.labels[pixel] == water) { moats.extend(moat) }
  }

  moats
}

// Searches in growing squares for water, or for a pixel that its district can do without.
fn nearest_spare_pixel(
  grid: Grid,
  areas: [Int],
  start: (Int, Int),
  is_allowed: fn(Int) -> Bool,
) -> Int? {
  claim if result is some(pixel) {
    grid.at(pixel) == water or (areas.get(grid.at(pixel)) else 0) > 1
  }

  (x, y) = start
  for reach in 0..=max(grid.columns(), grid.rows()) {
    for row in max(y - reach, 0)..min(y + reach + 1, grid.rows()) {
      step = if (row - y).abs() == reach { 1 } else { 2 * reach }
      for column in x - reach..=x + reach by step {
        if column < 0 or column >= grid.columns() { continue }
        pixel = grid.pixel_at(column, row)
        owner = grid.labels[pixel]
        is_spare = owner == water or (areas[owner] > 1 and neighborhood.has_detour(grid, pixel))
        if is_spare and is_allowed(pixel) { return pixel }
      }
    }
  }

  none
}
