// Fills the districts' polygons into a grid.
import ./district { District, Point, Polygon }
import ./frame { Frame }
import ./grid { Grid, Label, max_districts, water }
import ./placing

pub type Error = too_large | too_small

// A map is drawn again if its land is off by more than this part, and this many pixels.
const scale_tolerance = 0.05
const rounding_allowance = 100.0

// Four places around a pixel's center, in pixels. They're under a hundredth of a pixel apart, so
// they can't straddle a real gap, and at an odd slant, so that no drawn border runs along them.
const probes = [
  Point { x: 0.004, y: 0.002472 },
  Point { x: -0.004, y: -0.002472 },
  Point { x: 0.002472, y: -0.004 },
  Point { x: -0.002472, y: 0.004 },
]

// Draws the districts at the scale at which they cover about `land` pixels in all. A pixel belongs
// to the district that its center is in, or to the smallest if there are several. Every district
// gets at least one pixel.
pub fn rasterize(districts: [District], land: F64) -> Grid {
  require 1 <= districts.size <= max_districts, land > 0.0
  claim if succeeds { result.has_districts(districts.size) }
  claim if succeeds { result.labels.size == result.width * result.height }

  var frame = Frame.around(districts, land) else fail Error.too_large
  var grid = draw(frame, districts)

  // The polygons' areas mislead if they overlap or cross themselves, so the pixels are counted.
  drawn = F64(grid.labels.count(label => label != water))
  if drawn > 0.0 and (drawn - land).abs() > scale_tolerance * land + rounding_allowance {
    frame = Frame.around(districts, land * (land / drawn)) else fail Error.too_large
    grid = draw(frame, districts)
  }

  placing.place_districts(edit grid, frame, districts) catch _ { fail Error.too_small }
  grid
}

fn draw(frame: Frame, districts: [District]) -> Grid {
  require districts.size <= max_districts
  claim result.labels.size == result.width * result.height

  var grid = Grid.new(frame.columns, frame.rows)
  areas = districts.map(district => district.area())
  largest_first = List.filled_by(districts.size, i => i).sorted_by(i => -areas[i])
  for i in largest_first {
    for polygon in districts[i].polygons { fill(edit grid, frame, polygon, Label(i + 1)) }
  }

  for pixel, label in find_cracks(grid, frame, districts) { grid.labels[pixel] = label }
  grid
}

fn fill(edit grid: Grid, frame: Frame, polygon: Polygon, label: Label) {
  for (start, end) in frame.find_runs(grid, polygon) { grid.labels[start..end].fill(label) }
}

// If neighbors list different corners along a border, rounding may leave a center outside both.
// Returns the pixels of water that have land at every probe, each with a district that's there.
fn find_cracks(grid: Grid, frame: Frame, districts: [District]) -> Map<Int, Label> {
  var cracks = probe_water(grid, frame, districts, probes[0])
  for probe in probes[1..] {
    if cracks.is_empty() { break }
    ashore = probe_water(grid, frame, districts, probe)
    cracks.retain((pixel, _) => ashore.has(pixel))
  }

  cracks
}

// Returns the pixels of water that have a district at this offset from their centers.
fn probe_water(grid: Grid, frame: Frame, districts: [District], offset: Point) -> Map<Int, Label> {
  var found = Map<Int, Label>()
  for i, district in districts {
    for polygon in district.polygons {
      for (start, end) in frame.find_runs(grid, polygon, offset) {
        if not grid.labels[start..end].has(water) { continue }
        for pixel in start..end {
          if grid.labels[pixel] == water { found[pixel] = Label(i + 1) }
        }
      }
    }
  }

  found
}
