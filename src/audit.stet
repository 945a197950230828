// Checks a finished map against the one that it came from. It looks at the whole grid, where the
// board only looks around each pixel, so a slip in the board can't reach a published picture.
import ./borders
import ./grid { Grid, water }
import ./pieces

// `has_moved` says of each pixel whether it ever changed hands on the way.
pub fn keeps_the_rules(before: Grid, after: Grid, has_moved: [Bool], district_count: Size) -> Bool {
  has_same_land(before, after)
    and keeps_districts_whole(before, after, has_moved, district_count)
    and Set.of(borders.measure(before).keys()) == Set.of(borders.measure(after).keys())
}

fn has_same_land(before: Grid, after: Grid) -> Bool {
  if before.width != after.width or before.labels.size != after.labels.size { return false }
  for pixel, label in before.labels {
    if (label == water) != (after.labels[pixel] == water) { return false }
  }

  true
}

fn keeps_districts_whole(
  before: Grid,
  after: Grid,
  has_moved: [Bool],
  district_count: Size,
) -> Bool {
  (old_names, new_names) = (pieces.name_all(before), pieces.name_all(after))
  had = pieces.count_all(before, old_names, district_count)
  has = pieces.count_all(after, new_names, district_count)
  for label in 1..=district_count {
    if has[label] == 0 or has[label] > had[label] { return false }
  }

  // The counts miss a split if the district also loses or joins a piece. So what's left of each old
  // piece has to be in one new piece. A pixel that left and came back doesn't count, since another
  // of the district's pieces may have drifted onto it.
  var became = Map<u32, u32>()
  for pixel, label in before.labels {
    if label == water or has_moved[pixel] { continue }
    if after.labels[pixel] != label { return false }
    if became.get_or_insert(old_names[pixel], new_names[pixel]) != new_names[pixel] { return false }
  }

  true
}
