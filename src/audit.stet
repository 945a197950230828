// Checks a finished map against the one that it came from. It looks at the whole grid, where the
// board only looks around each pixel, so a slip in the board can't reach a published picture.
import graph
import ./borders
import ./grid { Grid, water }

pub fn keeps_the_rules(before: Grid, after: Grid, district_count: Size) -> Bool {
  has_same_land(before, after)
    and keeps_districts_whole(before, after, district_count)
    and Set.of(borders.measure(before).keys()) == Set.of(borders.measure(after).keys())
}

fn has_same_land(before: Grid, after: Grid) -> Bool {
  if before.width != after.width or before.labels.size != after.labels.size { return false }
  for pixel, label in before.labels {
    if (label == water) != (after.labels[pixel] == water) { return false }
  }

  true
}

fn keeps_districts_whole(before: Grid, after: Grid, district_count: Size) -> Bool {
  (had, has) = (count_pieces(before, district_count), count_pieces(after, district_count))
  for label in 1..=district_count {
    if has[label] == 0 or has[label] > had[label] { return false }
  }

  true
}

// Each run of pixels along a row starts as a piece, and is merged with those that it meets above.
fn count_pieces(grid: Grid, district_count: Size) -> List<Int> {
  var pieces = List.filled(district_count + 1, 0), merged = graph.UnionFind.new()
  var run = 0, run_above = List.filled(grid.width, 0)
  for pixel, label in grid.labels {
    if label == water { continue }
    if label != grid.labels[pixel - 1] {
      run += 1
      pieces[label] += 1
    }

    above = replace(edit run_above[pixel % grid.width], run)
    if label == grid.labels[pixel - grid.width] and merged.union(run, above) { pieces[label] -= 1 }
  }

  pieces
}
