// Slow and obvious answers about a grid, for checking the real code against.
import ./grid { Grid, Label, water }

// Returns how many separate pieces a district is in.
pub fn pieces(grid: Grid, district: Label) -> Int {
  var seen = Set<Int>(), count = 0
  for start, label in grid.labels {
    if label != district or seen.has(start) { continue }
    count += 1
    var waiting: List<Int> = [start]
    while waiting.pop() is some(pixel) {
      if grid.labels[pixel] != district or seen.has(pixel) { continue }
      seen.add(pixel)
      waiting.extend([pixel - 1, pixel + 1, pixel - grid.width, pixel + grid.width])
    }
  }

  count
}
