import ./grid { Grid, Label }
import ./plain
import ./raster

type Longitude = Int where -180 <= it < 180
type Degrees = Int where 1 <= it <= 30
type Strait = Int where 0 <= it <= 2

fn box(west: Int, east: Int) -> Polygon {
  corners = [(west, 40), (east, 40), (east, 60), (west, 60)]
  Polygon { outline: corners.map(((x, y)) => Point { x: F64(x), y: F64(y) }) }
}

// A shape that crosses the 180th meridian is cut in two, as RFC 7946 asks.
fn band(start: Int, width: Int) -> District {
  west = (start + 180).floor_mod(360) - 180
  polygons: List<Polygon> = if west + width <= 180 {
    [box(west, west + width)]
  } else {
    [box(west, 180), box(-180, west + width - 360)]
  }

  District { name: "", population: 1, polygons }
}

// The districts run from west to east, and each may have water after it.
fn country_from(start: Int, layout: [(Degrees, Strait)]) -> Grid {
  var districts = List<District>(), west = start
  for (width, strait) in layout {
    districts.push(band(west, width))
    west += width + 3 * strait
  }

  flatten_degrees(edit districts)
  raster.rasterize(districts, 4.0 * districts.sum(district => district.area()))
}

test "a country looks the same at any longitude" (
  start: Longitude,
  layout: [(Degrees, Strait); 6],
) {
  expect country_from(start, layout) == country_from(-100, layout)
}
