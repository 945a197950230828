import ./figures { box, scattered }
import ./grid { Grid, Label }
import ./raster

type Longitude = Int where -180 <= it < 180
type Degrees = Int where 1 <= it <= 30
type Strait = Int where 0 <= it <= 2

fn zone(west: Int, east: Int) -> Ring { box(F64(west), 40.0, F64(east), 60.0) }

// A shape that crosses the 180th meridian is cut in two, as RFC 7946 asks.
fn band(start: Int, width: Int) -> District {
  west = (start + 180).floor_mod(360) - 180
  if west + width <= 180 { return scattered([zone(west, west + width)]) }
  scattered([zone(west, 180), zone(-180, west + width - 360)])
}

// The districts run from west to east, and each may have water after it.
fn country_from(start: Int, layout: [(Degrees, Strait)]) -> Grid {
  var districts = List<District>(), west = start
  for (width, strait) in layout {
    districts.push(band(west, width))
    west += width + 3 * strait
  }

  flatten_degrees(edit districts)
  raster.rasterize(districts, 4.0 * districts.sum(district => district.area()))
}

test "a country looks the same at any longitude" (
  start: Longitude,
  layout: [(Degrees, Strait); 6],
) {
  expect country_from(start, layout) == country_from(-100, layout)
}

fn west_edges(spans: [(Int, Int)]) -> List<F64> {
  var districts = spans.map(((west, east)) => scattered([zone(west, east)]))
  join_at_the_180th_meridian(edit districts)
  districts.map(district => district.polygons[0].span().west)
}

test "a map stays as it is, unless moving its edges makes it narrower" {
  expect west_edges([]) == []
  expect west_edges([(-180, 180), (-170, -160), (160, 170)]) == [-180.0, -170.0, 160.0]
  expect west_edges([(-100, -80), (80, 100)]) == [-100.0, 80.0]
  expect west_edges([(0, 10), (350, 400)]) == [0.0, 350.0]
  expect west_edges([(0, 2), (352, 360)]) == [360.0, 352.0]
}
