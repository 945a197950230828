// Finds a way to make a move that the board refuses by itself, by making others along with it.
// Without this, a border would snag and trail a thread behind it.
import ./board { Board, Move }

// Returns whether the move was made. If so, `moves` is left holding all the moves that it took.
pub inline fn hand_over(edit board: Board, move: Move, edit moves: List<Move>) -> Bool {
  moves.clear()
  moves.push(move)
  match board.transfer(moves) else return true {
    :joins | :separates => slide_corner(edit board, move, edit moves)
    :splits | :water | :erases | :strands => false
  }
}

// A corner where four districts meet only moves if two pixels change hands side by side. Here the
// move gives a pixel of A's to B, and its partner gives one of C's to D.
//
//     A A B      A B B
//     C C D  ->  C D D
fn slide_corner(edit board: Board, move: Move, edit moves: List<Move>) -> Bool {
  from = board.grid.labels[move.pixel]
  sides = board.grid.beside(move.pixel)
  for direction, taker in sides {
    if board.grid.labels[taker] != move.to { continue }
    for partner in [sides[(direction + 1) % 4], sides[(direction + 3) % 4]] {
      (third, fourth) =
        (board.grid.labels[partner], board.grid.labels[partner + taker - move.pixel])
      if third == from
          or third == move.to
          or fourth == third
          or fourth == from
          or fourth == move.to {
        continue
      }

      moves.truncate(1)
      moves.push(Move { pixel: partner, to: fourth })
      if board.transfer(moves) is none { return true }
    }
  }

  false
}
