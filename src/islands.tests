import ./plain
import ./sketch

fn cleared(drawn: Str, min_size: Int) -> Text {
  var grid = sketch.parse(drawn)
  clear_small(edit grid, min_size, 26)
  sketch.show(grid)
}

test "an island of exactly the size stays, and 1 clears nothing" {
  expect cleared("AAAA.AAA.AA.A", 3) == "AAAA.AAA....."
  expect cleared("AAAA.AAA.AA.A", 1) == "AAAA.AAA.AA.A"
}

test "an island is measured whole, whoever is on it" {
  expect cleared("AAABBBA.ABA.AB", 3) == "AAABBBA.ABA..."
}

test "a corner doesn't link land, and nor do the ends of two rows" {
  expect cleared("AAA..A ...AA. .....A AA....", 3) == "AAA... ...... ...... ......"
}

test "an island in a lake goes too" {
  expect cleared("AAAAA A...A A.A.A A...A AAAAA", 2) == "AAAAA A...A A...A A...A AAAAA"
}

test "a district that has only small islands keeps the largest, or the first in a tie" {
  expect cleared("AAAA.B.BB.B.A", 4) == "AAAA...BB...."
  expect cleared("AAAA.BB.BB", 4) == "AAAA.BB..."
  expect cleared("A.AAA.AA", Int.max_value()) == "..AAA..."
}

test "an island that a district needs stays whole, and serves the others that are on it" {
  expect cleared("AAAA.AB", 4) == "AAAA.AB"
  expect cleared("AAAA.BBB.BC", 4) == "AAAA.....BC"
  expect cleared("AAAA.BC.BCB", 4) == "AAAA....BCB"
}

// Half of the pixels are water, so that there are many islands.
type Owner = Int where -4 <= it <= 5
type MinSize = Int where 1 <= it <= 12

fn scatter(owners: [Owner; 36]) -> Grid {
  var grid = Grid.new(6, 6)
  for place, owner in owners {
    grid.labels[grid.pixel_at(place % 6, place / 6)] = Label(max(owner, 0))
  }

  grid
}

fn without(grid: Grid, island: Set<Int>) -> Grid {
  labels =
    List.filled_by(grid.labels.size, at => if island.has(at) { water } else { grid.labels[at] })
  Grid { ..grid, labels }
}

test "islands are cleared as a plain model clears them" (owners: [Owner; 36], min_size: MinSize) {
  var grid = scatter(owners), expected = scatter(owners)
  for island in plain.bodies_of_land(grid).reversed().sorted_by(island => island.size) {
    rest = without(expected, island)
    if island.size < min_size and Set.of(rest.labels) == Set.of(grid.labels) { expected = rest }
  }

  clear_small(edit grid, min_size, 5)
  expect sketch.show(grid) == sketch.show(expected) and grid == expected
}
