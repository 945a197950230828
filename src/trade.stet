// Trades border pixels until the districts' areas are as near to their quotas as it can get them.
import ./board { Board }
import ./footholds
import ./goals { reachable_goals }
import ./grid { Grid, Label }
import ./jams
import ./passes { approach, finish }
import ./pry { pry }
import ./relay
import ./shortfall
import ./specks { Specks }

// How often the districts that are short may take their last pixels from behind a wall.
const max_loans = 3

// With more specks than this, a map has no hope of coming out exact unless they're plumped.
const max_plain_specks = 1000

// The quotas are indexed by label.
pub fn balance(grid: Grid, quotas: [Int]) -> Board {
  var board = Board.new(copy grid, quotas.size - 1)
  goals = reachable_goals(board, quotas)
  (specks, first_distance) = (Specks.find(board, goals), board.distance_from(quotas))
  trade(edit board, grid, quotas, goals, specks)

  // Plump specks press their neighbors thin, which can cost a few pixels. An exact map comes first,
  // so if there may be one, this also tries treating them like any other district.
  if 0 < specks.count() <= max_plain_specks
      and goals == quotas
      and board.distance_from(quotas) > 0 {
    var plain = Board.new(copy grid, quotas.size - 1)
    trade(edit plain, grid, quotas, goals, Specks.empty(quotas.size - 1))
    if plain.distance_from(quotas) == 0 { return plain }
  }

  if board.distance_from(goals) == 0 { return board }
  settled = trade_across_water(board, grid, goals)
  is_nearer = settled.distance_from(goals) < board.distance_from(goals)
  if is_nearer and settled.distance_from(quotas) <= first_distance { board = settled }
  if board.distance_from(goals) > 0 { shortfall.even_out(edit board, quotas, first_distance) }
  board
}

// The current does the bulk of the work and keeps the shapes, and the relay makes the counts exact.
// The board starts as a copy of the grid.
fn trade(edit board: Board, grid: Grid, quotas: [Int], goals: [Int], specks: Specks) {
  first_distance = board.distance_from(quotas)
  approach(edit board, goals, specks)
  jams.clear_capes(edit board, grid, goals, specks)
  finish(edit board, goals, specks)
  jams.clear_spits(edit board, grid, goals, specks)

  // On a very cramped map, drifting can jam the districts. The relay alone never makes things
  // worse.
  if board.distance_from(quotas) > first_distance {
    board = Board.new(copy grid, quotas.size - 1)
    finish(edit board, quotas, Specks.empty(quotas.size - 1))
  }
}

// Neighbors that share several bodies of land may have to trade one way on one, and back on
// another.
fn trade_across_water(take board: Board, first: Grid, goals: [Int]) -> Board {
  settle_past_walls(edit board, goals)
  if board.distance_from(goals) == 0 { return board }
  var restored = footholds.restore(board, first, goals) else return board
  settle_past_walls(edit restored, goals)
  if restored.distance_from(goals) < board.distance_from(goals) { restored } else { board }
}

// The last few pixels are too few to move a wall. So the districts that are short take them from
// behind it, in case the relay can make that up to the others by another way.
fn settle_past_walls(edit board: Board, goals: [Int]) {
  relay.settle_by_pieces(edit board, goals)
  for _ in 0..max_loans {
    short = List
      .filled_by(goals.size, label => Label(label))
      .filter(label => board.areas[label] < goals[label])

    // The others have no weight, so they lend even if that leaves them short for now.
    var trial = copy board, weights = List.filled(goals.size, 0)
    for label in short { weights[label] = goals[label] }
    if not pry(edit trial, short, goals, weights) { return }
    relay.settle_by_pieces(edit trial, goals)
    if trial.distance_from(goals) >= board.distance_from(goals) { return }
    board = trial
  }
}
