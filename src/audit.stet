// Checks a finished map against the one that it came from. It looks at the whole grid, where the
// board only looks around each pixel, so a slip in the trading can't reach a published picture.
import ./borders
import ./grid { Grid, Label, water }
import ./pieces
import ./rules

// `has_moved` says of each pixel whether it ever changed hands on the way.
pub fn keeps_the_rules(before: Grid, after: Grid, has_moved: [Bool], district_count: Size) -> Bool {
  claim if result { rules.are_kept(before, after, has_moved) }

  has_same_land(before, after)
    and keeps_districts_whole(before, after, has_moved, district_count)
    and has_same_contacts(before, after)
}

fn has_same_land(before: Grid, after: Grid) -> Bool {
  claim result == rules.keeps_the_coast(before, after)

  if before.width != after.width or before.height != after.height { return false }
  if before.labels.size != after.labels.size { return false }
  for pixel, label in before.labels {
    if (label == water) != (after.labels[pixel] == water) { return false }
  }

  true
}

fn has_same_contacts(before: Grid, after: Grid) -> Bool {
  claim if result { rules.keeps_the_contacts(before, after) }

  (had, has) = (borders.measure(before), borders.measure(after))
  prove every a: Label {
    every b: Label {
      borders.touch(before, a, b) == had.has(borders.Pair.of(a, b))
        and borders.touch(after, a, b) == has.has(borders.Pair.of(a, b))
    }
  } by {
    // In each grid, two districts touch just when their border has a length.
    borders.touch_along_a_length(before, a, b)
    borders.touch_along_a_length(after, a, b)
  }

  had.all((pair, _) => has.has(pair)) and has.all((pair, _) => had.has(pair))
}

fn keeps_districts_whole(
  before: Grid,
  after: Grid,
  has_moved: [Bool],
  district_count: Size,
) -> Bool {
  require has_moved.size == before.labels.size, after.labels.size == before.labels.size
  claim if result { rules.erases_nobody(before, after) }
  claim if result { rules.adds_no_piece(before, after) }
  claim if result { rules.splits_no_piece(before, after, has_moved) }

  (old_names, new_names) = (pieces.name_all(before), pieces.name_all(after))
  had = pieces.count_all(before, old_names, district_count)
  has = pieces.count_all(after, new_names, district_count)
  for label in 1..=district_count {
    if has[label] == 0 or has[label] > had[label] { return false }
  }

  prove every label in before.labels { label == water or after.labels.has(label) } by {
    pieces.are_somewhere(before, label)
    pieces.are_somewhere(after, label)
  }

  // The counts miss a split if the district also loses or joins a piece. So what's left of each old
  // piece has to be in one new piece. A pixel that left and came back doesn't count, since another
  // of the district's pieces may have drifted onto it.
  var became = Map<u32, u32>()
  for pixel, label in before.labels {
    invariant every done in 0..pixel {
      if before.labels[done] != water and not has_moved[done] {
        after.labels[done] == before.labels[done] and became.get(old_names[done]) == new_names[done]
      }
    }

    if label == water or has_moved[pixel] { continue }
    if after.labels[pixel] != label { return false }
    if became.get_or_insert(old_names[pixel], new_names[pixel]) != new_names[pixel] { return false }
  }

  true
}
