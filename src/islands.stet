// Turns small islands into water. An island is any body of land, even the mainland.
import ./bodies { Bodies, are_joined, size_at }
import ./grid { Grid, Label, water }
import ./rules

// Whether one grid is the other without its small islands. These are rules 3 and 12 of NOTES.md.
pub spec fn are_cleared(before: Grid, after: Grid, min_size: Int) -> Bool {
  takes_only_small_ones(before, after, min_size)
    and takes_them_whole(before, after)
    and rules.erases_nobody(before, after)
    and leaves_only_needed_ones(before, after, min_size)
}

spec fn takes_only_small_ones(before: Grid, after: Grid, min_size: Int) -> Bool {
  before.width == after.width
    and before.height == after.height
    and before.labels.size == after.labels.size
    and every pixel, label in after.labels {
      label == before.at(pixel) or (label == water and size_at(before, pixel) < min_size)
    }
}

spec fn takes_them_whole(before: Grid, after: Grid) -> Bool {
  every a in 0..before.labels.size {
    every b in 0..before.labels.size {
      if are_joined(before, a, b) { (after.at(a) == water) == (after.at(b) == water) }
    }
  }
}

spec fn leaves_only_needed_ones(before: Grid, after: Grid, min_size: Int) -> Bool {
  every pixel, label in after.labels {
    if label != water and size_at(before, pixel) < min_size { is_needed(before, after, pixel) }
  }
}

// Whether this pixel's island has all the land that some district has left.
spec fn is_needed(before: Grid, after: Grid, pixel: Int) -> Bool {
  any district in after.labels {
    district != water and every other, label in after.labels {
      if label == district { are_joined(before, pixel, other) }
    }
  }
}

// Clears the islands of under `min_size` pixels, except where that would erase a district.
pub fn clear_small(edit grid: Grid, min_size: Int, district_count: Size) {
  claim are_cleared(old grid, grid, min_size)

  // No island is that small, so a run that clears nothing needn't look for them.
  if min_size <= 1 {
    prove every pixel, label in grid.labels { label == water or size_at(grid, pixel) >= 1 }

    return
  }

  spec before = grid
  found = Bodies.find(grid)
  residents = list_residents(grid, found)
  is_cleared = choose(found.sizes, residents, min_size, district_count)
  for pixel, edit label in grid.labels {
    if label != water and is_cleared[found.at(pixel)] { label = water }
  }

  prove rules.erases_nobody(before, grid)
  prove every pixel, label in grid.labels {
    if label != water and size_at(before, pixel) < min_size { is_needed(before, grid, pixel) }
  } by {
    island = found.under(before, pixel)
    prove every district in residents[island] {
      if homes_of(district, residents, is_cleared, is_cleared.size) == 1 {
        is_needed(before, grid, pixel)
      }
    } by {
      prove every other, owner in grid.labels {
        if owner == district { are_joined(before, pixel, other) }
      } by {
        has_one_home(district, residents, is_cleared, island, found.under(before, other))
      }
    }
  }
}

// Returns the districts that are on each island.
fn list_residents(grid: Grid, found: Bodies) -> List<List<Label>> {
  proved require found.are_of(grid)
  claim result.size == found.sizes.size
  claim every districts in result { districts.all_distinct(each => each) }
  claim every pixel, label in grid.labels {
    label == water or result[found.under(grid, pixel)].has(label)
  }

  claim every island, districts in result {
    every district in districts {
      district != water and any pixel, label in grid.labels {
        label == district and found.under(grid, pixel) == island
      }
    }
  }

  var residents = List.filled(found.sizes.size, List<Label>())
  holdings = found.count_holdings(grid).keys()
  for done, holding in holdings {
    invariant every earlier in holdings[..done] {
      0 <= earlier.body < residents.size and residents[earlier.body].has(earlier.district)
    }

    invariant every body, districts in residents {
      every district in districts { holdings[..done].has(bodies.Holding { district, body }) }
    }

    residents[holding.body].push(holding.district)
  }

  residents
}

// How many of these first islands a district is on, leaving out those that are cleared.
spec fn homes_of(district: Int, residents: [List<Label>], is_cleared: [Bool], end: Int) -> Int {
  range_list(0, end).count(island => is_home(island, district, residents, is_cleared))
}

spec fn is_home(island: Int, district: Int, residents: [List<Label>], is_cleared: [Bool]) -> Bool {
  is_cleared.get(island) == false
    and 0 <= island < residents.size
    and residents[island].any(each => each == district)
}

proof fn has_one_home(district: Int, residents: [List<Label>], is_cleared: [Bool], a: Int, b: Int) {
  require homes_of(district, residents, is_cleared, is_cleared.size) == 1
  require is_home(a, district, residents, is_cleared), is_home(b, district, residents, is_cleared)
  claim a == b

  all = range_list(0, is_cleared.size)
  count_differs_at(
    all,
    a,
    each => is_home(each, district, residents, is_cleared),
    each => each != a and is_home(each, district, residents, is_cleared),
  )
  prove all[b] == b
}

// Returns whether each island goes. The smallest go first, so it's a larger one that's left for a
// district with no other land.
fn choose(
  sizes: [Int],
  residents: [List<Label>],
  min_size: Int,
  district_count: Size,
) -> List<Bool> {
  proved require residents.size == sizes.size
  proved require every districts in residents { districts.all_distinct(each => each) }
  claim result.size == sizes.size
  claim every island, goes in result {
    if goes { sizes[island] < min_size }
  }

  // Every district is left an island, and a small one only stays as some district's last.
  claim every districts in residents {
    every district in districts { homes_of(district, residents, result, sizes.size) >= 1 }
  }

  claim every island, goes in result {
    goes
      or sizes[island] >= min_size
      or residents[island].any(district => homes_of(district, residents, result, sizes.size) == 1)
  }

  var is_cleared = List.filled(sizes.size, false)

  // How many islands each district is still on.
  var homes = List.filled(district_count + 1, 0)
  for island, districts in residents {
    invariant every earlier in residents[..island] {
      every district in earlier { district < homes.size and homes[district] >= 1 }
    }

    invariant every district, count in homes {
      count == homes_of(district, residents, is_cleared, island)
    }

    add_to(edit homes, districts, 1)
  }

  in_turn = List.filled_by(sizes.size, i => i).sorted_by(i => (sizes[i], -i))
  for turn, island in in_turn {
    invariant every later in turn..in_turn.size { not is_cleared[in_turn[later]] }

    invariant every district, count in homes {
      count == homes_of(district, residents, is_cleared, sizes.size)
    }

    invariant every done in in_turn[..turn] {
      is_cleared[done]
        or sizes[done] >= min_size
        or residents[done].any(district => homes[district] == 1)
    }

    if sizes[island] >= min_size or residents[island].any(district => homes[district] == 1) {
      continue
    }

    spec was_cleared = is_cleared
    is_cleared[island] = true
    add_to(edit homes, residents[island], -1)
    prove every district, count in homes {
      count == homes_of(district, residents, is_cleared, sizes.size)
    } by {
      count_differs_at(
        range_list(0, sizes.size),
        island,
        each => is_home(each, district, residents, was_cleared),
        each => is_home(each, district, residents, is_cleared),
      )
    }
  }

  is_cleared
}

fn add_to(edit homes: [Int], districts: [Label], change: Int) {
  proved require districts.all_distinct(each => each)
  claim every district in districts { district < homes.size }
  claim every district, count in homes {
    count
      == (old homes)[district] + if districts.any(each => each == district) { change } else { 0 }
  }

  for district in districts { homes[district] += change }
}
