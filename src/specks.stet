// The districts that start too small for the current to get a grip on, and have far to grow.
import ./board { Board }
import ./bodies { Bodies }
import ./drift
import ./grid { Label }

// A speck with a smaller goal than this is only a few pixels short, even if it hasn't grown at all.
const min_stuck_goal = 5

// The lists are indexed by label, as are the goals below.
pub type Specks {
  is_speck: List<Bool>,

  // The pixels on islands that a district has to itself. They can't be traded, so they don't count.
  pub readonly offshore: List<Int>,
}

pub fn Specks.find(board: Board, goals: [Int]) -> Specks {
  var specks = Specks.empty(goals.size - 1)
  bodies = Bodies.find(board.grid)
  for holding, size in bodies.count_holdings(board.grid) {
    if size == bodies.sizes[holding.body] { specks.offshore[holding.district] += size }
  }

  for label in 1..goals.size {
    is_tiny = board.areas[label] - specks.offshore[label] < drift.min_area
    specks.is_speck[label] = is_tiny and specks.is_stunted(board, goals, label)
  }

  specks
}

pub fn Specks.empty(district_count: Size) -> Specks {
  Specks {
    is_speck: List.filled(district_count + 1, false),
    offshore: List.filled(district_count + 1, 0),
  }
}

fn Specks.is_stunted(self, board: Board, goals: [Int], label: Int) -> Bool {
  2 * (board.areas[label] - @offshore[label]) < goals[label] - @offshore[label]
}

pub inline fn Specks.has(self, label: Label) -> Bool { @is_speck[label] }

pub fn Specks.is_empty(self) -> Bool { not @is_speck.has(true) }

pub fn Specks.count(self) -> Int { @is_speck.count(is_speck => is_speck) }

// Whether some speck still has far to grow, and another beside it.
pub fn Specks.are_crowded(self, board: Board, goals: [Int]) -> Bool {
  board.border_lengths.any((pair, _) => {
    @has(pair.low)
      and @has(pair.high)
      and (@is_stunted(board, goals, pair.low) or @is_stunted(board, goals, pair.high))
  })
}

// Returns the specks that still have far to grow.
pub fn Specks.find_stunted(self, board: Board, goals: [Int]) -> Set<Label> {
  Set.of(@find_stuck(board, goals).keys().filter(label => @is_stunted(board, goals, label)))
}

// Returns the specks that still have far to grow, or are only threads.
pub fn Specks.find_stuck(self, board: Board, goals: [Int]) -> Set<Label> {
  var borders = List.filled(goals.size, 0), stuck = Set<Label>()
  for pair, length in board.border_lengths {
    for label in [pair.low, pair.high] { borders[label] += length }
  }

  for label in 1..goals.size {
    // A small district can have a long border for its size without being a thread.
    is_thread = borders[label] > board.areas[label] - @offshore[label] >= 3 * drift.min_area
    is_short =
      @is_stunted(board, goals, label) and goals[label] - @offshore[label] >= min_stuck_goal
    if @is_speck[label] and (is_short or is_thread) { stuck.add(Label(label)) }
  }

  stuck
}
