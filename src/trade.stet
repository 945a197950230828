// Trades border pixels until the districts' areas are as near to their quotas as it can get them.
import graph
import ./board { Board }
import ./grid { Grid }
import ./quota
import ./relay

// The quotas are indexed by label.
pub fn balance(take grid: Grid, quotas: [Int]) -> Grid {
  var board = Board.new(grid, quotas.size - 1)
  goals = reachable_goals(board, quotas)
  relay.settle(edit board, goals)
  board.grid
}

// Land can't cross water, so each group of districts that's linked by borders shares out the land
// that it has, in proportion to the quotas. A quota of 0 counts as 1, since nobody is erased.
fn reachable_goals(board: Board, quotas: [Int]) -> List<Int> {
  var linked = graph.UnionFind.new()
  for pair, _ in board.border_lengths { _ = linked.union(pair.low, pair.high) }

  var goals = List.filled(quotas.size, 0)
  labels = List.filled_by(quotas.size - 1, i => i + 1)
  for _, group in labels.group_by(label => linked.find(label)) {
    land = group.sum(label => board.areas[label])
    shares = quota.apportion(land, group.map(label => Size(max(quotas[label], 1))))
    for i, label in group { goals[label] = shares[i] }
  }

  goals
}
