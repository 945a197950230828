// Plumps the specks up, so that each is a patch and not a thread.
//
// A speck has no shape of its own to keep, and the current would draw it out like a drop of ink. So
// each district has a cost, for missing its target area and, if it's a speck, for sprawling. A
// shove at a speck's border is made if it lowers the total.
import graph
import ./board { Board, Move }
import ./grid { Grid, Label, water }
import ./shove
import ./specks { Specks }

// The stiffness is how much a wrong area costs, as against sprawling.
pub table Priority | stiffness: F64 {
  shapes           | 10.0
  areas            | 100.0
}

// A smaller saving than this may be rounding noise.
const min_saving = 0.001

// The way may need clearing on both sides before a shove goes through.
const max_tries = 3

// Sums over a district's pixels: of 1, of each coordinate, and of their squares. Only the first is
// kept true for a district that isn't a speck.
type Moments { area: F64 = 0.0, x: F64 = 0.0, y: F64 = 0.0, squares: F64 = 0.0 }

type Plumper {
  specks: Specks,
  priority: Priority,

  // These are indexed by label.
  targets: List<Int>,
  moments: List<Moments>,

  // The pixels to look at in the next sweep, which include all those on a speck's border.
  rim: List<u32> = [],
  moves: List<Move> = [],
}

// Goes around the specks' borders up to `sweeps` times. The targets are indexed by label.
pub fn plump(
  edit board: Board,
  specks: Specks,
  targets: [Int],
  sweeps: Int,
  priority: Priority = :shapes,
) {
  if specks.is_empty() { return }
  var plumper = Plumper.new(board, specks, targets, priority)
  for sweep in 0..sweeps {
    if not plumper.sweep(edit board, is_mirrored: sweep % 2 == 1) { return }
  }
}

// A speck's own islands are left out of its moments and its target, or they'd count as sprawl.
// Specks only knows how large they were at the start. This needs to know which pixels they are, on
// a board that may since have been stretched or traded, so it finds them afresh.
fn Plumper.new(board: Board, specks: Specks, targets: [Int], priority: Priority) -> Plumper {
  var moments = List.filled(targets.size, Moments {}), rim = List<u32>(), by_neighbors = List<Int>()
  for pixel, label in board.grid.labels {
    if not specks.has(label) { continue }
    if is_on_border(board.grid, pixel) { rim.push(u32(pixel)) }
    if not specks.has_own_islands(label) {
      moments[label].add(board.grid, pixel, 1.0)
    } else if is_by_neighbor(board.grid, pixel) {
      by_neighbors.push(pixel)
    }
  }

  // Of a speck that has islands, just the pieces that touch another district count.
  for pixel in graph.reachable(by_neighbors, pixel => own_beside(board.grid, pixel)) {
    moments[board.grid.labels[pixel]].add(board.grid, pixel, 1.0)
  }

  var plumper = Plumper { specks, priority, targets, moments, rim }
  for label, edit sums in plumper.moments {
    if specks.has(Label(label)) {
      on_islands = board.areas[label] - (sums.area.to_int() else panic("an area is finite"))
      plumper.targets[label] = max(targets[label] - on_islands, 0)
    } else {
      sums.area = F64(board.areas[label])
    }
  }

  plumper
}

fn is_by_neighbor(grid: Grid, pixel: Int) -> Bool {
  grid.beside(pixel)
    .any(next => grid.labels[next] != grid.labels[pixel] and grid.labels[next] != water)
}

fn own_beside(grid: Grid, pixel: Int) -> List<Int> {
  grid.beside(pixel).filter(next => grid.labels[next] == grid.labels[pixel])
}

inline fn is_on_border(grid: Grid, pixel: Int) -> Bool {
  grid.beside(pixel).any(next => grid.labels[next] != grid.labels[pixel])
}

// Every other sweep goes in the mirror image of the order, or their bias would twist a whole city.
// Returns whether enough has moved to be worth another sweep.
fn Plumper.sweep(edit self, edit board: Board, is_mirrored: Bool) -> Bool {
  @rim.retain(pixel => @specks.has(board.grid.labels[pixel]) and is_on_border(board.grid, pixel))
  (width, forward) = (Int(board.grid.width), if is_mirrored { -1 } else { 1 })
  @rim.sort_by_int(pixel => pixel / width * width + forward * (pixel % width))
  @rim.dedup()
  count = @rim.size
  for i in 0..count {
    pixel = Int(@rim[i])
    for next in [pixel - width, pixel + forward, pixel + width, pixel - forward] {
      other = board.grid.labels[next]
      if other == board.grid.labels[pixel] or other == water { continue }

      // Another speck will shove this way in its own turn.
      if not @press(edit board, next, next - pixel) and not @specks.has(other) {
        _ = @press(edit board, pixel, pixel - next)
      }
    }
  }

  // Each move has added its pixel and the four beside it.
  moved = (@rim.size - count) / 5
  moved > count / 50
}

// A shove may only clear the way, which the neighbors would undo in their turns. So it's followed
// up at once. Returns whether the border moved.
fn Plumper.press(edit self, edit board: Board, pixel: Int, step: Int) -> Bool {
  taker = board.grid.labels[pixel - step]
  for _ in 0..max_tries {
    if not @try_shove(edit board, pixel, step) { return false }
    if board.grid.labels[pixel] == taker { return true }
  }

  false
}

// Returns whether any moves were made.
fn Plumper.try_shove(edit self, edit board: Board, pixel: Int, step: Int) -> Bool {
  if not shove.plan(board.grid, pixel, step, edit @moves) { return false }
  if @saving(board.grid) < min_saving or not shove.carry_out(edit board, step, edit @moves) {
    return false
  }

  for back in board.undo { @moments[back.to].add(board.grid, back.pixel, -1.0) }
  for move in @moves {
    @moments[move.to].add(board.grid, move.pixel, 1.0)
    @rim.push(u32(move.pixel))
    for next in board.grid.beside(move.pixel) { @rim.push(u32(next)) }
  }

  true
}

// Returns how much the planned moves would lower the cost.
fn Plumper.saving(edit self, grid: Grid) -> F64 {
  var saving = 0.0
  for move in @moves {
    from = grid.labels[move.pixel]
    saving += @cost(from) + @cost(move.to)
    @moments[from].add(grid, move.pixel, -1.0)
    @moments[move.to].add(grid, move.pixel, 1.0)
    saving -= @cost(from) + @cost(move.to)
  }

  for move in @moves {
    @moments[grid.labels[move.pixel]].add(grid, move.pixel, 1.0)
    @moments[move.to].add(grid, move.pixel, -1.0)
  }

  saving
}

inline fn Plumper.cost(self, district: Label) -> F64 {
  (sums, target) = (@moments[district], F64(@targets[district]))

  // An error of one pixel is free, so that a far pixel can be given up before a near one is gained.
  error = (sums.area - target).abs()
  strain = @priority.stiffness * error * (error - 1.0) / (target + 1.0)
  if @specks.has(district) { strain + sums.sprawl() } else { strain }
}

inline fn Moments.add(edit self, grid: Grid, pixel: Int, weight: F64) {
  (x, y) = (F64(u32(pixel) % u32(grid.width)), F64(u32(pixel) / u32(grid.width)))
  @area += weight
  @x += weight * x
  @y += weight * y
  @squares += weight * (x * x + y * y)
}

// Returns the mean squared distance from the district's center, less that of a square of its size.
inline fn Moments.sprawl(self) -> F64 {
  // A district can be left with no pixels partway through a plan, and that cost cancels out.
  if @area == 0.0 { return 0.0 }
  (@squares * @area - @x * @x - @y * @y) / (@area * @area) - @area / 6.0
}
