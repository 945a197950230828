// The districts that start too small for the current to get a grip on, and have far to grow.
//
// - A *speck* is such a district. It stays one for the whole trade, however much it grows.
// - A *stunted* speck still has far to grow, and is more than a few pixels short.
// - A *stuck* speck is either stunted, or has grown into a thread. Where one is on the coast, that
//   place is a *jam*, which jams.stet tries to clear.
import ./board { Board }
import ./bodies { Bodies }
import ./drift
import ./grid { Label }

// A speck with a smaller goal than this is only a few pixels short, even if it hasn't grown at all.
const min_stunted_goal = 5

// A smaller district than this can have a long border for its size without being a thread.
const min_thread_area = 75

// The lists are indexed by label, as are the goals below.
pub type Specks {
  is_speck: List<Bool>,

  // The pixels on the islands that a district has to itself at the start.
  offshore: List<Int>,
}

// A district's area and its goal, without its own islands. Those can't be traded, so they don't
// count.
data Growth { area: Int, goal: Int }

fn Specks.growth(self, board: Board, goals: [Int], label: Int) -> Growth {
  Growth { area: board.areas[label] - @offshore[label], goal: goals[label] - @offshore[label] }
}

fn Growth.has_far_to_go(self) -> Bool { 2 * @area < @goal }

fn Growth.is_stunted(self) -> Bool { @has_far_to_go() and @goal >= min_stunted_goal }

fn Growth.is_thread(self, border_length: Int) -> Bool { border_length > @area >= min_thread_area }

pub fn Specks.find(board: Board, goals: [Int]) -> Specks {
  var specks = Specks.empty(goals.size - 1)
  bodies = Bodies.find(board.grid)
  for holding, size in bodies.count_holdings(board.grid) {
    if size == bodies.sizes[holding.body] { specks.offshore[holding.district] += size }
  }

  for label in 1..goals.size {
    growth = specks.growth(board, goals, label)
    specks.is_speck[label] = growth.area < drift.min_area and growth.has_far_to_go()
  }

  specks
}

pub fn Specks.empty(district_count: Size) -> Specks {
  Specks {
    is_speck: List.filled(district_count + 1, false),
    offshore: List.filled(district_count + 1, 0),
  }
}

pub inline fn Specks.has(self, label: Label) -> Bool { @is_speck[label] }

pub fn Specks.is_empty(self) -> Bool { not @is_speck.has(true) }

pub fn Specks.count(self) -> Int { @is_speck.count(is_speck => is_speck) }

pub inline fn Specks.has_own_islands(self, label: Label) -> Bool { @offshore[label] > 0 }

// Returns the whole area at which a speck is large enough to feel the current.
pub fn Specks.area_to_drift(self, label: Label) -> Int { @offshore[label] + drift.min_area }

// Whether some speck still has far to grow, and another beside it.
pub fn Specks.are_crowded(self, board: Board, goals: [Int]) -> Bool {
  board.border_lengths.any((pair, _) => {
    @has(pair.low)
      and @has(pair.high)
      and [pair.low, pair.high].any(label => @growth(board, goals, label).has_far_to_go())
  })
}

pub fn Specks.find_stunted(self, board: Board, goals: [Int]) -> Set<Label> {
  @select(label => @growth(board, goals, label).is_stunted())
}

pub fn Specks.find_stuck(self, board: Board, goals: [Int]) -> Set<Label> {
  var borders = List.filled(goals.size, 0)
  for pair, length in board.border_lengths {
    for label in [pair.low, pair.high] { borders[label] += length }
  }

  @select(label => {
    growth = @growth(board, goals, label)
    growth.is_stunted() or growth.is_thread(borders[label])
  })
}

fn Specks.select(self, is_chosen: fn(Int) -> Bool) -> Set<Label> {
  var chosen = Set<Label>()
  for label, is_speck in @is_speck {
    if is_speck and is_chosen(label) { chosen.add(Label(label)) }
  }

  chosen
}
