// Finds a way to make a move that the board refuses by itself, by making others along with it.
// Without this, a border would snag and trail a thread behind it.
import ./board { Board, Move }
import ./neighborhood

// A dead end that's larger than this stays with its district.
const max_dead_end = 40

// Returns whether the move was made. If so, `moves` is left holding all the moves that it took.
pub inline fn hand_over(edit board: Board, move: Move, edit moves: List<Move>) -> Bool {
  moves.clear()
  moves.push(move)
  match board.transfer(moves) else return true {
    :joins | :separates => slide_corner(edit board, move, edit moves)
    :splits => take_dead_end(edit board, move, edit moves)
    :water | :erases | :strands => false
  }
}

// A corner where four districts meet only moves if two pixels change hands side by side. Here the
// move gives a pixel of A's to B, and its partner gives one of C's to D.
//
//     A A B      A B B
//     C C D  ->  C D D
fn slide_corner(edit board: Board, move: Move, edit moves: List<Move>) -> Bool {
  from = board.grid.labels[move.pixel]
  sides = board.grid.beside(move.pixel)
  for direction, taker in sides {
    if board.grid.labels[taker] != move.to { continue }
    for partner in [sides[(direction + 1) % 4], sides[(direction + 3) % 4]] {
      (third, fourth) =
        (board.grid.labels[partner], board.grid.labels[partner + taker - move.pixel])
      if third == from
          or third == move.to
          or fourth == third
          or fourth == from
          or fourth == move.to {
        continue
      }

      moves.truncate(1)
      moves.push(Move { pixel: partner, to: fourth })
      if board.transfer(moves) is none { return true }
    }
  }

  false
}

// A neighbor that advances along the coast can't reach the tip of a narrow cape, and can't take its
// base without cutting the tip off. So it takes the whole cape at once.
pub fn take_dead_end(edit board: Board, move: Move, edit moves: List<Move>) -> Bool {
  if not neighborhood.is_by_water(board.grid, move.pixel) { return false }
  for entrance in board.grid.beside(move.pixel) {
    if board.grid.labels[entrance] != board.grid.labels[move.pixel] { continue }
    moves.clear()
    moves.extend([move, Move { pixel: entrance, to: move.to }])
    if not add_pixels_behind(board, edit moves) { continue }
    moves.reverse()
    if board.transfer(moves) is none { return true }
  }

  false
}

// Adds the pixels that the second move's district can reach without passing the first move's pixel,
// nearest first. Returns false if there are too many.
fn add_pixels_behind(board: Board, edit moves: List<Move>) -> Bool {
  (from, to) = (board.grid.labels[moves[1].pixel], moves[1].to)
  var next = 1
  while next < moves.size {
    if moves.size > max_dead_end { return false }
    for pixel in board.grid.beside(moves[next].pixel) {
      if board.grid.labels[pixel] == from { moves.push_unique(Move { pixel, to }) }
    }

    next += 1
  }

  true
}
