// Moves a border by one pixel, and with it whatever is in its way.
//
// Where districts are only a pixel wide, the board refuses every move by itself. But they can all
// step aside together. Here E grows to the right, and so B and H have to, to keep their corners.
//
//     A B C Z Z      A B B C Z
//     D E F Z Z  ->  D E E F Z
//     G H I Z Z      G H H I Z
import ./board { Board, Move }
import ./grid { Grid, water }
import ./handover

// A plan is given up when it has more moves than this, which bounds the time that one can waste.
const max_moves = 256

// A bit for each hash of a pixel. If that's clear, the pixel isn't in the plan, which saves a
// search.
type Sieve = [u64; 64]

// Tries to give a pixel to the district that's one step behind it. A step is the difference between
// two pixels that share a side. Returns whether any moves were made, and leaves them in `moves`.
pub fn shove(edit board: Board, pixel: Int, step: Int, edit moves: List<Move>) -> Bool {
  (from, to) = (board.grid.labels[pixel], board.grid.labels[pixel - step])
  if from == to { return false }

  // A plan would push a bump of one pixel along, where it can simply be taken.
  moves.clear()
  moves.push(Move { pixel, to })
  board.transfer(moves) is none
    or (plan(board.grid, pixel, step, edit moves) and carry_out(edit board, step, edit moves))
}

// Finds the moves of a shove, each of which gives a pixel to the district one step behind it.
// Returns false if there's no border to move, or if there's too much in the way.
pub fn plan(grid: Grid, first: Int, step: Int, edit moves: List<Move>) -> Bool {
  across = sideways(grid, step)
  moves.clear()
  var sieve: Sieve = [0; 64]
  add_move(grid, first, step, edit moves, edit sieve)
  var next = 0
  while next < moves.size {
    if moves.size > max_moves { return false }
    (pixel, taker) = (moves[next].pixel, moves[next].to)
    giver = grid.labels[pixel]
    next += 1

    // If the giver is one pixel thick, its far border has to move too.
    add_move(grid, pixel + step, step, edit moves, edit sieve)
    for side in [pixel - across, pixel + across] {
      beside = grid.labels[side]
      if beside == taker { continue }

      // A border that's level with this one keeps up, unless the two have a district in common.
      if grid.labels[side - step] != taker and beside != giver {
        add_move(grid, side, step, edit moves, edit sieve)
      }

      // So does one that's just ahead, or the giver would lose its hold on the pixel at the side.
      if grid.labels[side + step] != giver {
        add_move(grid, side + step, step, edit moves, edit sieve)
      }
    }
  }

  not moves.is_empty()
}

inline fn sideways(grid: Grid, step: Int) -> Int {
  if step.abs() == 1 { grid.width } else { 1 }
}

inline fn add_move(grid: Grid, pixel: Int, step: Int, edit moves: List<Move>, edit sieve: Sieve) {
  (from, to) = (grid.labels[pixel], grid.labels[pixel - step])
  if from == to or from == water or to == water { return }
  hash = (u32(pixel) *% 0x9e37_79b1) >> 20
  (word, bit) = (hash / 64, u64(1) << (hash % 64))

  // A repeat is likeliest to be of a recent move.
  if sieve[word] & bit == 0 or moves.find_last_where(move => move.pixel == pixel) is none {
    sieve[word] |= bit
    moves.push(Move { pixel, to })
  }
}

// The coast can't step aside, so it may spoil a plan. Then other moves are made in its place, if
// they clear the way for the next shove. Returns whether any were made, and leaves them in `moves`.
pub fn carry_out(edit board: Board, step: Int, edit moves: List<Move>) -> Bool {
  put_in_order(board.grid, step, edit moves)
  match board.transfer(moves) else return true {
    :splits => handover.take_dead_end(edit board, moves[board.undo.size], edit moves)
    :joins => widen_way_out(edit board, step, edit moves)
    :water | :erases | :strands | :separates => false
  }
}

// A district can't leave a headland if that would bring it beside a stranger. So the district that
// it would push back first shoves the stranger along the coast. Here that lets A go right.
//
//     A B B      A B B
//     . C B  ->  . B B
//     . C C      . C C
fn widen_way_out(edit board: Board, step: Int, edit moves: List<Move>) -> Bool {
  across = sideways(board.grid, step)
  for move in copy moves {
    for aside in [-across, across] {
      side = move.pixel + aside
      if board.grid.labels[side - step] != water or board.grid.labels[side] == move.to { continue }
      if not plan(board.grid, side, aside, edit moves) { continue }
      put_in_order(board.grid, aside, edit moves)
      if board.transfer(moves) is none { return true }
    }
  }

  false
}

// The front goes first, so that each district has its new pixels before it gives up the old ones.
fn put_in_order(grid: Grid, step: Int, edit moves: [Move]) {
  moves.sort_by(move => {
    line = if step.abs() == 1 { move.pixel % grid.width } else { move.pixel / grid.width }
    (-step.sign() * line, move.pixel)
  })

  // Within a line, a district gives a pixel up before it takes the one beside that. Otherwise it
  // would close a loop for a moment, and the board would see opening it again as a split.
  var start = 0
  for end in 1..=moves.size {
    last = moves[end - 1]
    must_wait = moves.get(end) is some(next)
      and next.pixel == last.pixel + sideways(grid, step)
      and grid.labels[next.pixel] == last.to
    if must_wait { continue }
    moves[start..end].reverse()
    start = end
  }
}
