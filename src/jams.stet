// Frees the specks that a ragged coast holds fast. A jam is the place where that happens: the
// coastal pixels of stuck specks. The trading starts again from the first grid, stretched at the
// jams, and the result is kept if it has less trouble.
import ./board { Board }
import ./goals { reachable_goals }
import ./grid { Grid, Label }
import ./neighborhood
import ./passes { approach, finish, last_sweeps, misfit }
import ./plump { plump }
import ./specks { Specks }
import ./stretch { Stretch }

// The lines within `reach` of a jam are stretched. When no more of the stretch can be taken out,
// the districts may approach their goals again, `max_stalls` times. With `inflates_goals`, the
// goals allow for how much each district is still stretched.
table Trap | reach: Size | max_stalls: Int | inflates_goals: Bool {
  cape     | 2           | 0               | false
  spit     | 10          | 6               | true
}

// A cape is stretched to twice its width, and if need be up to this.
const max_cape_stretch = 4

// A spit is stretched this much, if that adds no more than the grid's size and this.
const spit_stretch = 8
const spit_allowance = 250_000

// A cape can hold specks so that they stay tiny or trail threads. The board has approached its
// goals, and still has to be finished afterward.
pub fn clear_capes(edit board: Board, first: Grid, goals: [Int], specks: Specks) {
  var jams = List<Int>()
  for factor in 2..=max_cape_stretch {
    latest = coastal_pixels(board.grid, specks.find_stuck(board, goals))
    if latest.is_empty() { return }
    jams.extend(latest)
    stretch = Stretch.around(first, jams, factor, Trap.cape.reach) else return
    freed = approach_stretched(first, stretch, :cape, goals, specks) else continue
    keep_if_less_trouble(edit board, freed, goals, specks)
  }
}

// A city at the end of a spit has to pass through its neck, which may be well away from the wards
// and far too narrow. This is the slowest way to free specks, so it's only for those that are still
// stunted on a finished board. It leaves the board finished.
pub fn clear_spits(edit board: Board, first: Grid, goals: [Int], specks: Specks) {
  jams = coastal_pixels(board.grid, specks.find_stunted(board, goals))
  if jams.is_empty() { return }
  stretch = Stretch.around(first, jams, spit_stretch, Trap.spit.reach) else return
  if stretch.size() > 2 * first.labels.size + spit_allowance { return }

  var freed = approach_stretched(first, stretch, :spit, goals, specks) else return
  finish(edit freed, goals, specks)
  keep_if_less_trouble(edit board, freed, goals, specks)
}

fn coastal_pixels(grid: Grid, districts: Set<Label>) -> List<Int> {
  var pixels = List<Int>()
  if districts.is_empty() { return pixels }
  for pixel, label in grid.labels {
    if districts.has(label) and neighborhood.is_by_water(grid, pixel) { pixels.push(pixel) }
  }

  pixels
}

// Approaches the goals on a stretched grid, and takes the stretch out again. Returns none if that
// can't be done.
fn approach_stretched(
  first: Grid,
  take stretch: Stretch,
  trap: Trap,
  goals: [Int],
  specks: Specks,
) -> Board? {
  var board = Board.new(stretch.apply(first), goals.size - 1)
  approach(edit board, reachable_goals(board, goals), specks)

  // As the place narrows, plumping draws the specks out of it, so that more repeats can go.
  var repeats = Int.max_value(), stalls = 0
  while repeats > 0 {
    previous = replace(edit repeats, stretch.release(edit board))
    has_stalled = repeats == previous
    if has_stalled { stalls += 1 }
    if stalls > trap.max_stalls { return none }

    wanted = if trap.inflates_goals { stretch.inflate(board, goals) } else { copy goals }
    targets = reachable_goals(board, wanted)
    if has_stalled {
      approach(edit board, targets, specks)
    } else {
      plump(edit board, specks, targets, last_sweeps)
    }
  }

  approach(edit board, goals, specks)
  board
}

fn keep_if_less_trouble(edit board: Board, take trial: Board, goals: [Int], specks: Specks) {
  if trouble(trial, goals, specks) < trouble(board, goals, specks) { board = trial }
}

// A stuck speck counts as much as missing its whole goal.
fn trouble(board: Board, goals: [Int], specks: Specks) -> F64 {
  misfit(board, goals) + specks.find_stuck(board, goals).keys().sum(label => F64(goals[label]))
}
