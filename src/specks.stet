// The districts that start too small for the current to get a grip on, and have far to grow.
import ./board { Board }
import ./drift
import ./grid { Label }

// A speck with a smaller goal than this is only a few pixels short, even if it hasn't grown at all.
const min_stuck_goal = 5

// The list is indexed by label, as are the goals below.
pub type Specks { is_speck: List<Bool> }

pub fn Specks.find(board: Board, goals: [Int]) -> Specks {
  is_speck = List.filled_by(goals.size, label => {
    board.areas[label] < drift.min_area and is_stunted(board, goals, label)
  })

  Specks { is_speck }
}

pub fn Specks.empty(district_count: Size) -> Specks {
  Specks { is_speck: List.filled(district_count + 1, false) }
}

fn is_stunted(board: Board, goals: [Int], label: Int) -> Bool {
  2 * board.areas[label] < goals[label]
}

pub inline fn Specks.has(self, label: Label) -> Bool { @is_speck[label] }

pub fn Specks.is_empty(self) -> Bool { not @is_speck.has(true) }

// Whether some speck still has far to grow, and another beside it.
pub fn Specks.are_crowded(self, board: Board, goals: [Int]) -> Bool {
  board.border_lengths.any((pair, _) => {
    @has(pair.low)
      and @has(pair.high)
      and (is_stunted(board, goals, pair.low) or is_stunted(board, goals, pair.high))
  })
}

// Returns the specks that still have far to grow.
pub fn Specks.find_stunted(self, board: Board, goals: [Int]) -> Set<Label> {
  Set.of(@find_stuck(board, goals).keys().filter(label => is_stunted(board, goals, label)))
}

// Returns the specks that still have far to grow, or are only threads.
pub fn Specks.find_stuck(self, board: Board, goals: [Int]) -> Set<Label> {
  var borders = List.filled(goals.size, 0), stuck = Set<Label>()
  for pair, length in board.border_lengths {
    for label in [pair.low, pair.high] { borders[label] += length }
  }

  for label in 1..goals.size {
    // A small district can have a long border for its size without being a thread.
    is_thread = borders[label] > board.areas[label] >= 3 * drift.min_area
    is_short = is_stunted(board, goals, label) and goals[label] >= min_stuck_goal
    if @is_speck[label] and (is_short or is_thread) { stuck.add(Label(label)) }
  }

  stuck
}
