// Evens out the cost of a surplus that can't be avoided, which the relay leaves to whoever it
// served last. The other districts share what's left in proportion to their quotas.
import ./board { Board }
import ./goals { Sharing }
import ./grid { Label }
import ./pry { pry }
import ./relay

// Each sharing may show that more districts are too thin to pay their part, so there are several.
const max_sharings = 8

// A district that's pried open may leave a neighbor short, which needs prying in its turn.
const max_pries = 4

// For a goal under this, a fortieth is too fine a measure of being short.
const small_goal = 25

// With more districts than this, each may end a pixel below its goal. Then there's always land to
// spare nearby, where rounding would have single pixels hauled across the whole map.
const max_exact_districts = 1000

// The quotas are indexed by label. The total of the surpluses and shortfalls stays within
// `max_distance`, unless that would leave a district badly short.
pub fn even_out(edit board: Board, quotas: [Int], max_distance: Int) {
  var even = copy board, sharing = Sharing.new(board, quotas)
  slack = if quotas.size - 1 > max_exact_districts { 1 } else { 0 }
  for _ in 0..max_sharings {
    sharing.write_off_surpluses(even)
    targets = sharing.goals.map(goal => goal - slack)
    spares = List.filled_by(targets.size, label => even.areas[label] - targets[label])
    if spares.all(spare => spare >= 0) { break }
    deliver(edit even, targets, quotas)
  }

  // A thin district gets a little longer as land is passed through it.
  if even.distance_from(quotas) <= max_distance or is_lopsided(board, sharing.goals) {
    board = even
  }
}

fn deliver(edit board: Board, goals: [Int], quotas: [Int]) {
  relay.settle_by_pieces(edit board, goals)
  labels = List.filled_by(goals.size, label => Label(label))
  for _ in 0..max_pries {
    // Prying roughens the borders, so it's only for a district that's short by over a fortieth.
    // One with a small goal has to be short by over half.
    walled_in = labels.filter(label => {
      (area, goal) = (board.areas[label], goals[label])
      if goal >= small_goal { 40 * area < 39 * goal } else { 2 * area < goal }
    })

    if not pry(edit board, walled_in, goals, quotas) { return }
    relay.settle_by_pieces(edit board, goals)
  }
}

// Whether a district may be over a twentieth below a share of 50 or more. A goal is a rounded
// share.
fn is_lopsided(board: Board, goals: [Int]) -> Bool {
  for label, goal in goals {
    if goal >= 50 and 20 * board.areas[label] < 19 * (goal + 1) { return true }
  }

  false
}
