import ./grid { Grid }
import ./plain
import ./sketch

type Owner = Int where 0 <= it <= 6
type Weight = Int where 1 <= it <= 20

// Any district may be on several of the islands.
fn archipelago(blocks: [Owner]) -> Grid {
  rows = blocks.map(owner => ".ABCDEF"[owner..owner + 1]).chunks(4).map(row => row.join(""))
  sketch.enlarged(rows.join(" .... ") + " .... AB.C .... D.EF", 8)
}

fn sizes_and_holders(grid: Grid) -> List<(Int, Set<Label>)> {
  plain.bodies_of_land(grid).map(body => (body.size, Set.of(body.map(at => grid.labels[at]))))
}

test "the goals can be reached, and those who get least have all the land in their reach" (
  blocks: [Owner; 16],
  weights: [Weight; 6],
) {
  grid = archipelago(blocks)
  board = Board.new(grid, 6)
  quotas = [0] + quota.apportion(board.areas[1..].sum(), weights.map(weight => Size(weight)))
  goals = reachable_goals(board, quotas)
  expect goals.sum() == quotas.sum()

  bodies = sizes_and_holders(grid)
  labels = List.filled_by(6, i => Label(i + 1))
  for subset in 1..1 << 6 {
    chosen = Set.of(labels.filter(label => (subset >> (label - 1)) & 1 == 1))
    given = chosen.keys().sum(label => goals[label])
    in_reach = bodies.sum(((size, holders)) => if holders.has_any(chosen) { size } else { 0 })
    expect given <= in_reach

    // Rounding may move each goal by a pixel or two.
    get_least = chosen.all(a => labels.all(b => {
      chosen.has(b) or (goals[a] + 2) * quotas[b] < (goals[b] - 2) * quotas[a]
    }))

    if get_least { expect given == in_reach }
  }
}

type Few = Int where 0 <= it <= 2

test "an empty district is only meant to have a pixel, or land that nobody else can use" (
  blocks: [Owner; 16],
  weights: [Few; 5],
  crowd: u16,
) {
  grid = archipelago(blocks)
  board = Board.new(grid, 6)
  populations = weights.map(weight => Size(weight)) + [Size(crowd) + 1]
  quotas = [0] + quota.apportion(board.areas[1..].sum(), populations)
  goals = reachable_goals(board, quotas)
  expect goals.sum() == quotas.sum()

  deserts = sizes_and_holders(grid).filter(((_, holders)) => holders.all(at => quotas[at] == 0))
  for label in 1..=6 {
    unwanted = deserts.sum(((size, holders)) => if holders.has(Label(label)) { size } else { 0 })
    if quotas[label] == 0 { expect goals[label] <= max(unwanted, 1) }
  }
}
