// Says which pixels a point or a polygon of the input falls on.
import ./district { District, Point, Polygon }
import ./grid { Grid, margin, max_pixels }

// Where the map lies on the grid. The scale is in pixels for each unit of the coordinates.
pub data Frame { west: F64, north: F64, scale: F64, columns: Size, rows: Size }

// Returns the frame in which the districts cover about `land` pixels, or none if it's too large.
pub fn Frame.around(districts: [District], land: F64) -> Frame? {
  var west = F64.infinity(), east = -F64.infinity()
  var south = F64.infinity(), north = -F64.infinity()
  for district in districts {
    for polygon in district.polygons {
      polygon.each_ring(
        ring => for point in ring {
          (west, east) = (min(west, point.x), max(east, point.x))
          (south, north) = (min(south, point.y), max(north, point.y))
        }
      )
    }
  }

  scale = land.sqrt() / districts.sum(district => district.area()).sqrt()
  columns = try ((east - west) * scale).ceil().to_int(1, max_pixels)
  rows = try ((north - south) * scale).ceil().to_int(1, max_pixels)
  if (columns + 2 * margin) * (rows + 2 * margin) > max_pixels { return none }
  Frame { west, north, scale, columns, rows }
}

// Converts a point to pixels, with y growing downward.
fn Frame.place(self, point: Point) -> Point {
  Point { x: (point.x - @west) * @scale, y: (@north - point.y) * @scale }
}

// Returns the column and the row that a point is in.
pub fn Frame.locate(self, point: Point) -> (Int, Int) {
  placed = @place(point)
  (first_center_from(placed.x - 0.5), first_center_from(placed.y - 0.5))
}

// Finds where the polygon's edges cross each row's center line. A row has an even number of
// crossings, so in sorted order they pair up as the starts and ends of the runs that are inside.
// With an offset, each pixel is judged that far from its center.
pub fn Frame.find_runs(
  self,
  grid: Grid,
  polygon: Polygon,
  offset: Point = Point { x: 0.0, y: 0.0 },
) -> List<(Int, Int)> {
  var crossings = List<Int>()
  polygon.each_ring(ring => {
    corners = ring
      .map(point => @place(point))
      .map(placed => Point { x: placed.x - offset.x, y: placed.y - offset.y })
    for i, corner in corners {
      add_crossings(edit crossings, grid, corner, corners[(i + 1) % corners.size])
    }
  })

  crossings.sort_by_int(pixel => pixel)
  crossings.chunks(2).map(pair => (pair[0], pair[1]))
}

// For each row that the edge crosses, adds the first pixel on its right.
fn add_crossings(edit crossings: List<Int>, grid: Grid, a: Point, b: Point) {
  // Neighbors go along a shared edge in opposite directions. Working from the top makes them round
  // alike, so that no pixel falls between them.
  (top, bottom) = if a.y < b.y { (a, b) } else { (b, a) }
  for row in first_center_from(top.y)..first_center_from(bottom.y) {
    progress = (F64(row) + 0.5 - top.y) / (bottom.y - top.y)
    crossings.push(grid.pixel_at(first_center_from(top.x + progress * (bottom.x - top.x)), row))
  }
}

// Returns the first row or column whose center is at this coordinate or past it.
fn first_center_from(coordinate: F64) -> Int {
  (coordinate - 0.5).ceil().to_int() else panic("every point is inside the frame")
}
