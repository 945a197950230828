// Turns small islands into water. An island is any body of land, even the mainland.
import ./bodies { Bodies }
import ./grid { Grid, Label, water }

// Clears the islands of under `min_size` pixels, except where that would erase a district.
pub fn clear_small(edit grid: Grid, min_size: Int, district_count: Size) {
  bodies = Bodies.find(grid)
  is_cleared = choose(bodies.sizes, list_residents(grid, bodies), min_size, district_count)
  for pixel, edit label in grid.labels {
    if label != water and is_cleared[bodies.at(pixel)] { label = water }
  }
}

// Returns the districts that are on each island.
fn list_residents(grid: Grid, bodies: Bodies) -> List<List<Label>> {
  var residents = List.filled(bodies.sizes.size, List<Label>())
  for holding, _ in bodies.count_holdings(grid) { residents[holding.body].push(holding.district) }
  residents
}

// Returns whether each island goes. The smallest go first, so it's a larger one that's left for a
// district with no other land.
fn choose(
  sizes: [Int],
  residents: [List<Label>],
  min_size: Int,
  district_count: Size,
) -> List<Bool> {
  // How many islands each district is still on.
  var homes = List.filled(district_count + 1, 0)
  for districts in residents {
    for district in districts { homes[district] += 1 }
  }

  var is_cleared = List.filled(sizes.size, false)
  in_turn = List.filled_by(sizes.size, i => i).sorted_by(i => (sizes[i], -i))
  for island in in_turn {
    is_needed = residents[island].any(district => homes[district] == 1)
    if sizes[island] >= min_size or is_needed { continue }
    is_cleared[island] = true
    for district in residents[island] { homes[district] -= 1 }
  }

  is_cleared
}
