// Gets land to a district that the relay can't reach, because thin districts wall it in. It shoves
// the walls outward, at the cost of whoever is behind them.
import ./board { Board, Move }
import ./borders
import ./grid { Label }
import ./shove

// A wall that's shoved may get longer. The shoves that add the fewest pixels to walls go first.
const waste_limits = [0, 1, 2, 4, 8, 16]

// Returns whether any of the districts grew. The goals and the weights are indexed by label. Nobody
// is left with less land for their weight than the district that they pay, so one with a weight of
// 0 pays whatever it's asked.
pub fn pry(edit board: Board, districts: [Label], goals: [Int], weights: [Int]) -> Bool {
  if districts.is_empty() { return false }
  var rims = Map.of(districts, district => (district, Set<Int>())), has_grown = false
  borders.each_side(board.grid, (a, b) => {
    for pixel in [a, b] {
      if edit rims.get(board.grid.labels[pixel]) is some(rim) { rim.add(pixel) }
    }
  })

  for waste_limit in waste_limits {
    for district, edit rim in rims {
      while board.areas[district] < goals[district] {
        before = board.areas[district]
        push_out(edit board, edit rim, district, goals[district], weights, waste_limit)
        if board.areas[district] <= before { break }
        has_grown = true
      }
    }
  }

  has_grown
}

// Goes once around a district's rim, and adds the pixels that move to the rim.
fn push_out(
  edit board: Board,
  edit rim: Set<Int>,
  district: Label,
  goal: Int,
  weights: [Int],
  waste_limit: Int,
) {
  var moves = List<Move>()
  for pixel in rim.keys() {
    for next in board.grid.beside(pixel) {
      if board.areas[district] >= goal { return }
      is_made = board.grid.labels[pixel] == district
        and shove.plan(board.grid, next, next - pixel, edit moves)
        and is_fair(board, moves, district, weights, waste_limit)
        and shove.carry_out(edit board, next - pixel, edit moves)
      if is_made { rim.extend(moves.map(move => move.pixel)) }
    }
  }
}

// Whether the taker gains by the moves, and nobody who pays is left worse off than the taker was.
fn is_fair(board: Board, moves: [Move], taker: Label, weights: [Int], waste_limit: Int) -> Bool {
  var gains = Map<Label, Int>()
  for move in moves {
    gains.get_or_insert(move.to, 0) += 1
    gains.get_or_insert(board.grid.labels[move.pixel], 0) -= 1
  }

  (gains.swap_remove(taker) else 0) > 0
    and gains.values().sum(gain => max(gain, 0)) <= waste_limit
    and gains.all((other, gain) => {
      gain >= 0
        or (board.areas[other] + gain) * weights[taker] > board.areas[taker] * weights[other]
    })
}
