// Lets the borders drift with the current, a pixel at a time.
//
// Each round starts from a snapshot of the map. At each tick of the round, a border pixel looks a
// little further upstream in the snapshot, and goes to the district that it sees there if the board
// allows. Neighboring borders move together, so districts keep their looks.
import ./board { Board, Move }
import ./borders
import ./current { Current, max_shift }
import ./grid { Grid, Label, margin, water }
import ./handover { hand_over }
import ./neighborhood
import ./shove { shove }

// The line of sight grows by at most a pixel in each tick, so it can't skip a thin district.
const ticks = max_shift

// Sight lines are measured in 256ths of a pixel.
const fraction_bits = 8

const prefetch_distance = 6

// A district that's smaller than this could slip through the current, or be smoothed away.
pub const min_area = 25

// A pixel that has been on a border in this round, and how much further it sees at each tick.
type Lookout { pixel: u32, dx: i16, dy: i16 }

pub type Drift {
  current: Current,
  snapshot: List<Label>,

  // Whether a border that's held up may shove others out of its way.
  may_shove: Bool,

  // Pairs each pixel of water near the coast with the nearest land.
  shore: List<(u32, u32)>,

  // The pixels that have become lookouts in this round, as a list and as a flag for each pixel.
  posted: List<u32> = [],
  is_posted: List<Bool>,

  // A lookout sleeps until the first tick at which it sees another district.
  due_at: List<List<Lookout>>,

  // Sight lines round up from this fraction. It's different in each round, so that a current of
  // less than half a pixel still moves a border now and then.
  rounding: (u8, u8) = (128, 128),

  // The moves of the latest handover.
  moves: List<Move> = [],
}

pub fn Drift.new(board: Board, may_shove: Bool = false) -> Drift {
  Drift {
    current: Current.new(board.grid, board.areas[1..].sum(), board.areas.size - 1),
    snapshot: board.grid.labels,
    may_shove,
    shore: find_shore(board.grid),
    is_posted: List.filled(board.grid.labels.size, false),
    due_at: List.filled(ticks + 1, List<Lookout>()),
  }
}

// Works outward from the coast, as far as the grid's margin allows.
fn find_shore(grid: Grid) -> List<(u32, u32)> {
  var shore = List<(u32, u32)>(), is_reached = grid.labels.map(label => label != water)
  for pixel, label in grid.labels {
    if label != water {
      extend_shore(grid, pixel, u32(pixel), edit is_reached, edit shore)
    }
  }

  var done = 0
  for _ in 1..margin {
    end = shore.size
    for i in done..end {
      extend_shore(grid, shore[i].0, shore[i].1, edit is_reached, edit shore)
    }

    done = end
  }

  shore
}

fn extend_shore(
  grid: Grid,
  from: Int,
  land: u32,
  edit is_reached: [Bool],
  edit shore: List<(u32, u32)>,
) {
  for next in grid.beside(from) {
    if not replace(edit is_reached[next], true) { shore.push((u32(next), land)) }
  }
}

// Brings the districts part of the way to their goals, which are indexed by label. Returns a
// measure of the hauling that was left to do when it began.
pub fn Drift.run_round(edit self, edit board: Board, goals: [Int]) -> F64 {
  haul = @current.aim(board.grid, board.areas, goals)

  // The districts reach into the water here, so that a lookout on a curving coast still sees one.
  @snapshot.copy_from(board.grid.labels)
  for (sea, land) in @shore { @snapshot[sea] = @snapshot[land] }

  borders.each_side(board.grid, (a, b) => for pixel in [a, b] { @post(board.grid, pixel, 1) })
  for tick in 1..=ticks {
    while @due_at[tick].pop() is some(lookout) {
      @prefetch(board.grid, tick)
      @wake(edit board, lookout, tick)
    }
  }

  for pixel in @posted {
    smooth_from(edit board, pixel, goals, edit @moves)
    @is_posted[pixel] = false
  }

  @posted.clear()
  @rounding = (@rounding.0 +% 193, @rounding.1 +% 147)
  haul
}

// Makes a land pixel a lookout from this tick on, unless it's one already.
inline fn Drift.post(edit self, grid: Grid, pixel: Int, tick: Int) {
  if @is_posted[pixel] or grid.labels[pixel] == water { return }
  @is_posted[pixel] = true
  @posted.push(u32(pixel))
  shift = @current.shift_at(u32(pixel) % u32(grid.width), u32(pixel) / u32(grid.width))
  @schedule(grid, Lookout { pixel: u32(pixel), dx: per_tick(shift.x), dy: per_tick(shift.y) }, tick)
}

inline fn per_tick(shift: F32) -> i16 {
  i16((shift * F32((1 << fraction_bits) / ticks)).round().to_int() else panic("a shift is finite"))
}

inline fn Drift.schedule(edit self, grid: Grid, lookout: Lookout, earliest: Int) {
  own = grid.labels[lookout.pixel]
  for tick in earliest..=ticks {
    if @seen_by(grid, lookout, tick) != own { return @due_at[tick].push(lookout) }
  }
}

inline fn Drift.seen_by(self, grid: Grid, lookout: Lookout, tick: Int) -> Label {
  // A long sight line can leave the grid. If it comes back in on the other side, whatever it sees
  // there is only a proposal like any other.
  @snapshot.get(@upstream(grid, lookout, tick)) else water
}

inline fn Drift.upstream(self, grid: Grid, lookout: Lookout, tick: Int) -> Int {
  x = (tick * lookout.dx + @rounding.0) >> fraction_bits
  y = (tick * lookout.dy + @rounding.1) >> fraction_bits
  lookout.pixel - y * grid.width - x
}

// The lookouts are scattered, so on a large map most of the time would go on waiting for memory.
inline fn Drift.prefetch(self, grid: Grid, tick: Int) {
  soon = @due_at[tick].get(@due_at[tick].size - prefetch_distance) else return
  pixel = Int(soon.pixel)
  for row in [pixel - grid.width, pixel, pixel + grid.width] {
    grid.labels.prefetch(row)
    @is_posted.prefetch(row)
  }

  @snapshot.prefetch(@upstream(grid, soon, tick))
}

fn Drift.wake(edit self, edit board: Board, lookout: Lookout, tick: Int) {
  (pixel, to) = (Int(lookout.pixel), @seen_by(board.grid, lookout, tick))
  is_beside = board.grid.beside(pixel).any(next => board.grid.labels[next] == to)
  if is_beside and @advance(edit board, lookout, to) {
    for i in 0..@moves.size {
      for next in board.grid.beside(@moves[i].pixel) { @post(board.grid, next, tick) }
    }
  }

  @schedule(board.grid, lookout, tick + 1)
}

// Tries to give a lookout's pixel to a district that's beside it. Returns whether any moves were
// made.
inline fn Drift.advance(edit self, edit board: Board, lookout: Lookout, to: Label) -> Bool {
  pixel = Int(lookout.pixel)
  if hand_over(edit board, Move { pixel, to }, edit @moves) { return true }
  if not @may_shove { return false }

  // A shove only goes with the current.
  for step in [Int(lookout.dx).sign(), Int(lookout.dy).sign() * board.grid.width] {
    if board.grid.labels[pixel - step] == to and shove(edit board, pixel, step, edit @moves) {
      return true
    }
  }

  false
}

// Smooths a pixel away, and then any that this leaves sticking out, so that a whole spur goes at
// once. Otherwise a growing district would show its first pixels as large steps.
fn smooth_from(edit board: Board, start: Int, goals: [Int], edit moves: List<Move>) {
  if not smooth(edit board, start, goals, edit moves) { return }

  // A snagged border can't have fallen further behind than this in one round.
  var tip = start
  for _ in 0..2 * max_shift {
    around = neighborhood.around(board.grid, tip)
    tip = around[around.find_where(next => smooth(edit board, next, goals, edit moves)) else return]
  }
}

// Gives a pixel to a neighbor that has more of the eight around it than its own district has.
// Returns whether it did.
fn smooth(edit board: Board, pixel: Int, goals: [Int], edit moves: List<Move>) -> Bool {
  own = board.grid.labels[pixel]
  if own == water { return false }
  support = neighborhood.count_around(board.grid, pixel, own)
  if support >= 4 or board.areas[own] <= min(goals[own], min_area) { return false }
  for next in board.grid.beside(pixel) {
    to = board.grid.labels[next]
    if neighborhood.count_around(board.grid, pixel, to) <= support { continue }
    if hand_over(edit board, Move { pixel, to }, edit moves) { return true }
  }

  false
}
