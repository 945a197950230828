// Trades border pixels until the districts' areas are as near to their quotas as it can get them.
import ./board { Board }
import ./footholds
import ./goals { reachable_goals }
import ./grid { Grid, Label }
import ./neighborhood
import ./passes { approach, finish, last_sweeps, misfit }
import ./plump { plump }
import ./pry { pry }
import ./relay
import ./shortfall
import ./specks { Specks }
import ./stretch { Stretch }

// A place where specks are jammed is stretched to twice its width, and if need be up to this.
const max_stretch = 4

// A spit is stretched this much and this far, if that adds no more than the grid's size and this.
const spit_stretch = 8
const spit_reach = 10
const spit_allowance = 250_000

// How often the districts approach their goals again when no more of a spit's stretch can be taken
// out.
const max_stalls = 6

// How often the districts that are short may take their last pixels from behind a wall.
const max_loans = 3

// With more specks than this, a map has no hope of coming out exact unless they're plumped.
const max_plain_specks = 1000

// The quotas are indexed by label.
pub fn balance(grid: Grid, quotas: [Int]) -> Board {
  var board = Board.new(copy grid, quotas.size - 1)
  goals = reachable_goals(board, quotas)
  (specks, first_distance) = (Specks.find(board, goals), board.distance_from(quotas))
  trade(edit board, grid, quotas, goals, specks)

  // Plump specks press their neighbors thin, which can cost a few pixels. An exact map comes first,
  // so if there may be one, this also tries treating them like any other district.
  if 0 < specks.count() <= max_plain_specks
      and goals == quotas
      and board.distance_from(quotas) > 0 {
    var plain = Board.new(copy grid, quotas.size - 1)
    trade(edit plain, grid, quotas, goals, Specks.empty(quotas.size - 1))
    if plain.distance_from(quotas) == 0 { return plain }
  }

  if board.distance_from(goals) == 0 { return board }
  settled = trade_across_water(board, grid, goals)
  is_nearer = settled.distance_from(goals) < board.distance_from(goals)
  if is_nearer and settled.distance_from(quotas) <= first_distance { board = settled }
  if board.distance_from(goals) > 0 { shortfall.even_out(edit board, quotas, first_distance) }
  board
}

// The current does the bulk of the work and keeps the shapes, and the relay makes the counts exact.
// The board starts as a copy of the grid.
fn trade(edit board: Board, grid: Grid, quotas: [Int], goals: [Int], specks: Specks) {
  first_distance = board.distance_from(quotas)
  approach(edit board, goals, specks)
  free_jammed_specks(edit board, grid, goals, specks)
  finish(edit board, goals, specks)
  if clear_spits(board, grid, goals, specks) is some(cleared)
      and trouble(cleared, goals, specks) < trouble(board, goals, specks) {
    board = cleared
  }

  // On a very cramped map, drifting can jam the districts. The relay alone never makes things
  // worse.
  if board.distance_from(quotas) > first_distance {
    board = Board.new(copy grid, quotas.size - 1)
    finish(edit board, quotas, Specks.empty(quotas.size - 1))
  }
}

// Neighbors that share several bodies of land may have to trade one way on one, and back on
// another.
fn trade_across_water(take board: Board, first: Grid, goals: [Int]) -> Board {
  settle_past_walls(edit board, goals)
  if board.distance_from(goals) == 0 { return board }
  var restored = footholds.restore(board, first, goals) else return board
  settle_past_walls(edit restored, goals)
  if restored.distance_from(goals) < board.distance_from(goals) { restored } else { board }
}

// The last few pixels are too few to move a wall. So the districts that are short take them from
// behind it, in case the relay can make that up to the others by another way.
fn settle_past_walls(edit board: Board, goals: [Int]) {
  relay.settle_by_pieces(edit board, goals)
  for _ in 0..max_loans {
    short = List
      .filled_by(goals.size, label => Label(label))
      .filter(label => board.areas[label] < goals[label])

    // The others have no weight, so they lend even if that leaves them short for now.
    var trial = copy board, weights = List.filled(goals.size, 0)
    for label in short { weights[label] = goals[label] }
    if not pry(edit trial, short, goals, weights) { return }
    relay.settle_by_pieces(edit trial, goals)
    if trial.distance_from(goals) >= board.distance_from(goals) { return }
    board = trial
  }
}

// A ragged coast can hold specks so that they stay tiny or trail threads. Then this starts again
// from the first grid, stretched where they were stuck.
fn free_jammed_specks(edit board: Board, first: Grid, goals: [Int], specks: Specks) {
  var jams = List<Int>()
  for factor in 2..=max_stretch {
    latest = coastal_pixels(board.grid, specks.find_stuck(board, goals))
    if latest.is_empty() { return }
    jams.extend(latest)
    stretch = Stretch.around(first, jams, factor) else return
    freed = approach_stretched(first, stretch, goals, specks) else continue
    if trouble(freed, goals, specks) < trouble(board, goals, specks) { board = freed }
  }
}

// A city at the end of a spit has to pass through its neck, which may be well away from the wards
// and far too narrow. This is the slowest way to free specks, so it's only for those left tiny.
// Returns a finished board, or none if there's no need or the stretch can't be undone.
fn clear_spits(board: Board, first: Grid, goals: [Int], specks: Specks) -> Board? {
  jams = coastal_pixels(board.grid, specks.find_stunted(board, goals))
  if jams.is_empty() { return none }
  var stretch = try Stretch.around(first, jams, spit_stretch, spit_reach)
  if stretch.size() > 2 * first.labels.size + spit_allowance { return none }

  var freed = Board.new(stretch.apply(first), goals.size - 1)
  approach(edit freed, reachable_goals(freed, goals), specks)
  var repeats = Int.max_value(), stalls = 0
  while repeats > 0 {
    previous = replace(edit repeats, stretch.release(edit freed))
    targets = reachable_goals(freed, stretch.inflate(freed, goals))
    if repeats < previous {
      plump(edit freed, specks, targets, last_sweeps)
    } else if stalls < max_stalls {
      stalls += 1
      approach(edit freed, targets, specks)
    } else {
      return none
    }
  }

  approach(edit freed, goals, specks)
  finish(edit freed, goals, specks)
  freed
}

fn coastal_pixels(grid: Grid, districts: Set<Label>) -> List<Int> {
  var pixels = List<Int>()
  if districts.is_empty() { return pixels }
  for pixel, label in grid.labels {
    if districts.has(label) and neighborhood.is_by_water(grid, pixel) { pixels.push(pixel) }
  }

  pixels
}

// A stuck speck counts as much as missing its whole goal.
fn trouble(board: Board, goals: [Int], specks: Specks) -> F64 {
  misfit(board, goals) + specks.find_stuck(board, goals).keys().sum(label => F64(goals[label]))
}

// Returns none if the stretch can't be undone.
fn approach_stretched(first: Grid, take stretch: Stretch, goals: [Int], specks: Specks) -> Board? {
  var board = Board.new(stretch.apply(first), goals.size - 1)
  approach(edit board, reachable_goals(board, goals), specks)

  // As the place narrows, plumping draws the specks out of it, so that more repeats can go.
  var repeats = Int.max_value()
  while repeats > 0 {
    previous = replace(edit repeats, stretch.release(edit board))
    if repeats == previous { return none }
    plump(edit board, specks, reachable_goals(board, goals), last_sweeps)
  }

  approach(edit board, goals, specks)
  board
}
