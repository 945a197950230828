// The proof that the moves which a board allows never split a district.
//
// Each pixel has an heir. That's the pixel itself until it's given away, and then one of its
// district's beside it. The heirs of one piece stay in one piece, and every piece has some heir.
import ./board { Move, played }
import ./grid { Grid, Label, water }
import ./links { are_linked, can_spare, is_step }
import ./pieces
import ./rules

// Whether each move in its turn gives a district a land pixel that its own district can spare.
pub spec fn are_spared(grid: Grid, moves: [Move]) -> Bool {
  last = moves.last() else return true
  earlier = moves[..moves.size - 1]
  are_spared(grid, earlier) and is_spared(played(grid, earlier), last)
}

spec fn is_spared(grid: Grid, move: Move) -> Bool {
  grid.at(move.pixel) != water and move.to != water and can_spare(grid, move.pixel)
}

// Whether each move in its turn gives a pixel to a district that's beside it.
pub spec fn go_to_neighbors(grid: Grid, moves: [Move]) -> Bool {
  last = moves.last() else return true
  earlier = moves[..moves.size - 1]
  go_to_neighbors(grid, earlier) and any neighbor in 0..grid.labels.size {
    grid.are_beside(last.pixel, neighbor) and played(grid, earlier).at(neighbor) == last.to
  }
}

// Whether each moved pixel ends up beside one of its new district's that moved later or not at all.
pub spec fn end_attached(after: Grid, moves: [Move]) -> Bool {
  every i, move in moves {
    any neighbor in 0..after.labels.size {
      after.are_beside(move.pixel, neighbor)
        and after.at(neighbor) == move.to
        and not is_moved(moves[..i], neighbor)
    }
  }
}

pub spec fn is_moved(moves: [Move], pixel: Int) -> Bool {
  any move in moves { move.pixel == pixel }
}

pub proof fn keep_districts_whole(grid: Grid, moves: [Move]) {
  require are_spared(grid, moves)
  require go_to_neighbors(grid, moves) or end_attached(played(grid, moves), moves)
  claim rules.adds_no_piece(grid, played(grid, moves))
  claim every a in 0..grid.labels.size {
    every b in 0..grid.labels.size {
      if are_linked(grid, a, b) and not is_moved(moves, a) and not is_moved(moves, b) {
        played(grid, moves).at(a) == grid.at(a) and are_linked(played(grid, moves), a, b)
      }
    }
  }

  after = played(grid, moves)
  prove every pixel in 0..grid.labels.size {
    if not is_moved(moves, pixel) {
      heir(grid, moves, pixel) == pixel and after.at(pixel) == grid.at(pixel)
    }
  } by {
    unmoved_stay(grid, moves, pixel)
  }

  prove every a in 0..grid.labels.size {
    every b in 0..grid.labels.size {
      if are_linked(grid, a, b) {
        links.are_together(after, heir(grid, moves, a), heir(grid, moves, b))
      }
    }
  } by {
    heirs_stay_together(grid, moves, a, b)
  }

  prove every pixel in 0..grid.labels.size {
    if after.at(pixel) != water { is_with_an_heir(grid, moves, pixel) }
  } by {
    if go_to_neighbors(grid, moves) {
      neighbors_bring_heirs(grid, moves, pixel)
    } else {
      attached_have_heirs(grid, moves, pixel, 0)
    }
  }

  prove every district: Label {
    pieces.count(after, district) <= pieces.count(grid, district)
  } by {
    pieces.get_no_more(grid, after, district, pixel => heir(grid, moves, pixel))
  }
}

// A pixel that's given away with none of its district beside it has this for an heir.
const nowhere = -1

spec fn heir(grid: Grid, moves: [Move], pixel: Int) -> Int {
  last = moves.last() else return pixel
  earlier = moves[..moves.size - 1]
  next_heir(played(grid, earlier), last.pixel, heir(grid, earlier, pixel))
}

spec fn next_heir(grid: Grid, given: Int, pixel: Int) -> Int {
  if pixel != given { return pixel }
  [given - grid.width, given + 1, given + grid.width, given - 1].first_where(
    neighbor => is_step(grid, given, neighbor)
  ) else nowhere
}

spec fn is_with_an_heir(grid: Grid, moves: [Move], pixel: Int) -> Bool {
  any source in 0..grid.labels.size {
    grid.at(source) == played(grid, moves).at(pixel)
      and are_linked(played(grid, moves), heir(grid, moves, source), pixel)
  }
}

proof fn unmoved_stay(grid: Grid, moves: [Move], pixel: Int) {
  require not is_moved(moves, pixel)
  claim heir(grid, moves, pixel) == pixel and played(grid, moves).at(pixel) == grid.at(pixel)

  if moves.size > 0 { unmoved_stay(grid, moves[..moves.size - 1], pixel) }
}

proof fn one_move(grid: Grid, move: Move, a: Int, b: Int) {
  require is_spared(grid, move), are_linked(grid, a, b)
  claim links.are_together(
    grid.with_label(move.pixel, move.to),
    next_heir(grid, move.pixel, a),
    next_heir(grid, move.pixel, b),
  )

  rest = grid.with_label(move.pixel, water)
  after = grid.with_label(move.pixel, move.to)
  prove every from in 0..grid.labels.size {
    every to in 0..grid.labels.size {
      if is_step(rest, from, to) { are_linked(after, from, to) }
    }
  } by {
    links.by_a_step(after, from, to)
  }

  prove every from in 0..grid.labels.size {
    every to in 0..grid.labels.size {
      if are_linked(rest, from, to) { links.are_together(after, from, to) }
    }
  } by {
    links.carry_across(rest, after, from, to, pixel => pixel)
  }

  links.carry_across(grid, after, a, b, pixel => next_heir(grid, move.pixel, pixel))
}

proof fn heirs_stay_together(grid: Grid, moves: [Move], a: Int, b: Int) {
  require are_spared(grid, moves), are_linked(grid, a, b)
  claim links.are_together(played(grid, moves), heir(grid, moves, a), heir(grid, moves, b))

  if moves.last() is some(last) {
    earlier = moves[..moves.size - 1]
    heirs_stay_together(grid, earlier, a, b)
    if heir(grid, earlier, a) != heir(grid, earlier, b) {
      one_move(played(grid, earlier), last, heir(grid, earlier, a), heir(grid, earlier, b))
    }
  }
}

proof fn neighbors_bring_heirs(grid: Grid, moves: [Move], pixel: Int) {
  require are_spared(grid, moves),
    go_to_neighbors(grid, moves),
    played(grid, moves).at(pixel) != water
  decreases moves.size
  claim is_with_an_heir(grid, moves, pixel)

  if moves.last() is some(last) {
    earlier = moves[..moves.size - 1]
    (before, after) = (played(grid, earlier), played(grid, moves))
    prove every other in 0..grid.labels.size {
      if other != last.pixel and after.at(other) != water { is_with_an_heir(grid, moves, other) }
    } by {
      neighbors_bring_heirs(grid, earlier, other)
      links.to_itself(after, other)
      prove every source in 0..grid.labels.size {
        if are_linked(before, heir(grid, earlier, source), other) {
          are_linked(after, heir(grid, moves, source), other)
        }
      } by {
        one_move(before, last, heir(grid, earlier, source), other)
      }
    }

    prove every neighbor in 0..grid.labels.size {
      if is_step(after, neighbor, pixel) and is_with_an_heir(grid, moves, neighbor) {
        is_with_an_heir(grid, moves, pixel)
      }
    }
  }
}

proof fn share_an_heir(grid: Grid, moves: [Move], neighbor: Int, pixel: Int) {
  require is_step(played(grid, moves), neighbor, pixel), is_with_an_heir(grid, moves, neighbor)
  claim is_with_an_heir(grid, moves, pixel)

  prove every source in 0..grid.labels.size {
    if are_linked(played(grid, moves), heir(grid, moves, source), neighbor) {
      are_linked(played(grid, moves), heir(grid, moves, source), pixel)
    }
  } by {
    links.one_more_step(played(grid, moves), heir(grid, moves, source), neighbor, pixel)
  }
}

// From a moved pixel, this follows later and later moves to a pixel that's its own heir.
proof fn attached_have_heirs(grid: Grid, moves: [Move], pixel: Int, start: Int) {
  require end_attached(played(grid, moves), moves), played(grid, moves).at(pixel) != water
  require 0 <= start <= moves.size, not is_moved(moves[..start], pixel)
  decreases moves.size - start
  claim is_with_an_heir(grid, moves, pixel)

  after = played(grid, moves)
  if moves.find_last_where(move => move.pixel == pixel) is some(i) {
    last_move_stands(grid, moves, i)
    prove every neighbor in 0..grid.labels.size {
      if is_step(after, neighbor, pixel) and not is_moved(moves[..i], neighbor) {
        is_with_an_heir(grid, moves, pixel)
      }
    } by {
      attached_have_heirs(grid, moves, neighbor, i + 1)
      share_an_heir(grid, moves, neighbor, pixel)
    }
  } else {
    unmoved_stay(grid, moves, pixel)
  }
}

proof fn last_move_stands(grid: Grid, moves: [Move], i: Int) {
  require 0 <= i < moves.size, 0 <= moves[i].pixel < grid.labels.size
  require every later in i + 1..moves.size { moves[later].pixel != moves[i].pixel }
  claim played(grid, moves).at(moves[i].pixel) == moves[i].to

  if i < moves.size - 1 { last_move_stands(grid, moves[..moves.size - 1], i) }
}
