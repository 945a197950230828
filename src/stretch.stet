// Stretches a grid for a while, by repeating some of its columns and rows.
//
// That keeps every district's pieces and contacts, but makes room in a cape or a narrow place,
// where the coast would stop any shove. Once the districts have moved on, the repeats are taken out
// again, which leaves the coast just as it was.
import ./board { Board, Move }
import ./grid { Grid, margin, max_pixels, water }
import ./shove

// A shove may only clear a cape out of the way, so each place gets several.
const max_shoves = 8

// For each column and row of the stretched grid, the one that it shows of the real grid.
pub type Stretch { columns: List<Int>, rows: List<Int> }

// Returns the stretch that makes these pixels `factor` times as wide and as high, or none if the
// grid would be too large. Lines within `reach` of a pixel are repeated along with its own.
pub fn Stretch.around(grid: Grid, pixels: [Int], factor: Size, reach: Size) -> Stretch? {
  columns =
    repeat_near(pixels.map(pixel => pixel % grid.width - margin), grid.columns(), factor, reach)
  rows = repeat_near(pixels.map(pixel => pixel / grid.width - margin), grid.rows(), factor, reach)
  if (columns.size + 2 * margin) * (rows.size + 2 * margin) > max_pixels { return none }
  Stretch { columns, rows }
}

fn repeat_near(chosen: [Int], line_count: Size, factor: Size, reach: Size) -> List<Int> {
  repeated = Set.of(chosen.flat_map(line => List.filled_by(2 * reach + 1, i => line - reach + i)))
  all_lines(line_count)
    .flat_map(line => List.filled(if repeated.has(line) { factor } else { 1 }, line))
}

fn all_lines(count: Size) -> List<Int> { List.filled_by(count, line => line) }

// Returns the number of pixels inside the stretched grid's margin.
pub fn Stretch.size(self) -> Int { @columns.size * @rows.size }

// Returns goals for a stretched board that allow for how much each district is stretched now. So
// a few districts are enough to fill a stretched place, as they will be when it's narrow again.
pub fn Stretch.inflate(self, board: Board, goals: [Int]) -> List<Int> {
  var real_areas = List.filled(goals.size, 0.0)
  widths = real_widths(@columns)
  for y, height in real_widths(@rows) {
    for x, width in widths {
      real_areas[board.grid.labels[board.grid.pixel_at(x, y)]] += width * height
    }
  }

  List.filled_by(goals.size, label => {
    if label == water { return 0 }
    (F64(goals[label] + board.areas[label]) - real_areas[label]).round()
      .to_int_clamped(0, max_pixels)
  })
}

// The repeats of a line share its width.
fn real_widths(lines: [Int]) -> List<F64> {
  lines.chunks_by(line => line).flat_map(run => List.filled(run.size, 1.0 / F64(run.size)))
}

pub fn Stretch.apply(self, grid: Grid) -> Grid { select(grid, @columns, @rows) }

fn select(grid: Grid, columns: [Int], rows: [Int]) -> Grid {
  var selected = Grid.new(columns.size, rows.size)
  selected.labels = pick(grid, grid.labels, columns, rows, water)
  selected
}

fn narrow(board: Board, columns: [Int], rows: [Int]) -> Board {
  has_moved = pick(board.grid, board.has_moved, columns, rows, false)
  Board.resume(select(board.grid, columns, rows), has_moved, board.areas.size - 1)
}

// Takes a value for each pixel of the grid, and returns those on some of its lines, in a margin.
fn pick<T: Plain>(grid: Grid, values: [T], columns: [Int], rows: [Int], blank: T) -> List<T> {
  width = columns.size + 2 * margin
  var picked = List.filled(width * (rows.size + 2 * margin), blank)
  for y, row in rows {
    for x, column in columns {
      picked[(y + margin) * width + x + margin] = values[grid.pixel_at(column, row)]
    }
  }

  picked
}

// Takes as many repeats as it can out of a stretched board. Returns how many are left.
pub fn Stretch.release(edit self, edit board: Board) -> Int {
  columns = squeeze(edit board, edit @columns, 1, board.grid.width, @rows.size)
  board = narrow(board, columns, all_lines(@rows.size))
  rows = squeeze(edit board, edit @rows, board.grid.width, 1, @columns.size)
  board = narrow(board, all_lines(@columns.size), rows)
  count_repeats(@columns) + count_repeats(@rows)
}

fn count_repeats(lines: [Int]) -> Int { lines.size - Set.of(lines).size }

// A line can be taken out if it's the same as the one before, so this shoves the borders away from
// between each repeat and that one. Returns the lines that have to stay, and drops the rest from
// `shown`. `step` leads from line to line, and `along` from pixel to pixel within one.
fn squeeze(
  edit board: Board,
  edit shown: List<Int>,
  step: Int,
  along: Int,
  length: Size,
) -> List<Int> {
  first_line = List.filled_by(length, i => board.grid.pixel_at(0, 0) + i * along)
  var repeats = all_lines(shown.size).filter(line => line > 0 and shown[line] == shown[line - 1])
  var moves = List<Move>()
  for line in repeats {
    for start in first_line {
      shove_away(edit board, start + line * step, step, edit moves)
    }
  }

  repeats.retain(line => first_line.all(start => {
    board.grid.labels[start + line * step] == board.grid.labels[start + (line - 1) * step]
  }))

  dropped = Set.of(repeats)
  kept = all_lines(shown.size).filter(line => not dropped.has(line))
  shown = kept.map(line => shown[line])
  kept
}

// Moves any border that's between this pixel and the one a step behind, in either direction.
fn shove_away(edit board: Board, pixel: Int, step: Int, edit moves: List<Move>) {
  for _ in 0..max_shoves {
    has_moved = shove.shove(edit board, pixel, step, edit moves)
      or shove.shove(edit board, pixel - step, -step, edit moves)
    if not has_moved { return }
  }
}
