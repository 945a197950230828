// A grid whose pixels can only change hands in ways that keep the map's rules. Whatever proposes
// the transfers, it can't split a district, erase one or change which ones touch.
import ./border_changes { BorderChanges }
import ./borders { Pair }
import ./grid { Grid, Label, water }
import ./heirs
import ./neighborhood
import ./rules

pub data Move { pixel: Int, to: Label }

pub type Refusal = water | erases | splits | strands | joins | separates

pub type Board {
  pub readonly grid: Grid,
  pub readonly areas: List<Int>,  // This is indexed by label.
  pub readonly border_lengths: Map<Pair, Int>,

  // Whether each pixel has ever been part of a transfer that was made.
  pub readonly has_moved: List<Bool>,

  // Each pixel of the latest transfer, with the district that it came from. If the transfer was
  // refused at one of its moves, this stops before that one.
  pub readonly undo: List<Move> = [],

  // This describes the transfer that's being tried, and is kept only to reuse its memory.
  changes: BorderChanges = BorderChanges.new(),
}
  claim @has_moved.size == @grid.labels.size
  claim @grid.are_areas(@areas)
  claim borders.are_lengths(@grid, @border_lengths)

pub fn Board.new(take grid: Grid, district_count: Size) -> Board {
  has_moved = List.filled(grid.labels.size, false)
  Board.resume(grid, has_moved, district_count)
}

// Carries on from a grid on which some pixels have already moved.
pub fn Board.resume(take grid: Grid, take has_moved: List<Bool>, district_count: Size) -> Board {
  require has_moved.size == grid.labels.size

  (areas, border_lengths) = (grid.count_areas(district_count), borders.measure(grid))
  Board { grid, areas, border_lengths, has_moved }
}

// Returns the total of the districts' surpluses and shortfalls. The goals are indexed by label.
pub fn Board.distance_from(self, goals: [Int]) -> Int {
  var distance = 0
  for label in 1..@areas.size { distance += (@areas[label] - goals[label]).abs() }
  distance
}

// Makes all of the moves in order, or none of them. Which districts touch is only judged at the
// end, so several moves may be allowed together where the first alone would be refused.
pub fn Board.transfer(edit self, moves: [Move]) -> Refusal? {
  claim @grid == if result is none { played(old @grid, moves) } else { old @grid }
  claim if result is none {
    rules.are_kept(old @grid, @grid, moved_by(moves, @grid.labels.size))
  }

  claim every pixel, has_moved in @has_moved {
    has_moved == ((old @has_moved)[pixel] or (result is none and heirs.is_moved(moves, pixel)))
  }

  spec before = @grid
  @undo.clear()
  @changes.clear()
  refusal = attempt(edit @grid, edit @areas, edit @undo, edit @changes, moves)
    else @changes.refusal(@border_lengths)
  if refusal is not none {
    take_back(edit @grid, edit @areas, @undo)
    return refusal
  }

  @changes.apply(edit @border_lengths)
  for i, move in moves {
    invariant every pixel, has_moved in @has_moved {
      has_moved == ((old @has_moved)[pixel] or heirs.is_moved(moves[..i], pixel))
    }

    @has_moved[move.pixel] = true
  }

  proof heirs.keep_districts_whole(before, moves)
  prove every a: Label {
    every b: Label { borders.touch(before, a, b) == borders.touch(@grid, a, b) }
  } by {
    borders.touch_along_a_length(before, a, b)
    borders.touch_along_a_length(@grid, a, b)
  }

  none
}

spec fn moved_by(moves: [Move], size: Int) -> [Bool] {
  range_list(0, size).map(pixel => heirs.is_moved(moves, pixel))
}

// The grid after some moves.
pub spec fn played(grid: Grid, moves: [Move]) -> Grid {
  claim result.width == grid.width and result.height == grid.height
  claim result.labels.size == grid.labels.size

  last = moves.last() else return grid
  earlier = played(grid, moves[..moves.size - 1])
  if 0 <= last.pixel < grid.labels.size { earlier.with_label(last.pixel, last.to) } else { earlier }
}

// Makes the moves until one is refused, and notes how they change the borders' lengths.
inline fn attempt(
  edit grid: Grid,
  edit areas: List<Int>,
  edit undo: List<Move>,
  edit changes: BorderChanges,
  moves: [Move],
) -> Refusal? {
  proved require grid.are_areas(areas), undo.is_empty(), are_changes(grid, grid, changes)
  claim grid.are_areas(areas)
  claim undone(grid, undo) == old grid
  claim if result is none { grid == played(old grid, moves) }
  claim rules.keeps_the_coast(old grid, grid) and rules.erases_nobody(old grid, grid)
  claim are_changes(old grid, grid, changes)
  claim if result is none {
    heirs.are_spared(old grid, moves)
      and (heirs.go_to_neighbors(old grid, moves) or heirs.end_attached(grid, moves))
  }

  // While each pixel goes to a district that's already beside it, nobody gains a piece.
  var may_strand = false
  for i, move in moves {
    invariant grid.are_areas(areas)
    invariant grid == played(old grid, moves[..i])

    // Whichever move is refused, the ones before it can be taken back.
    invariant undone(grid, undo) == old grid
    invariant may_strand or heirs.go_to_neighbors(old grid, moves[..i])

    from = grid.labels[move.pixel]
    if from == water or move.to == water { return :water }
    if areas[from] == 1 { return :erases }
    if not neighborhood.has_detour(grid, move.pixel) { return :splits }

    if not changes.note_move(grid, move.pixel, move.to) { may_strand = true }
    spec earlier = grid
    prove every pair: Pair {
      borders.length(grid.with_label(move.pixel, move.to), pair)
        == borders.length(grid, pair) + borders.gain(grid, pair, move.pixel, move.to)
    } by {
      borders.relabeling(grid, pair, move.pixel, move.to)
    }

    undo.push(Move { pixel: move.pixel, to: from })
    relabel(edit grid, edit areas, move)
    prove grid.with_label(move.pixel, from) == earlier
  }

  if may_strand and not are_attached(grid, moves) { return :strands }
  none
}

inline fn relabel(edit grid: Grid, edit areas: List<Int>, move: Move) {
  proved require grid.are_areas(areas)
  claim grid.are_areas(areas) and areas.size == old areas.size
  claim 0 <= move.pixel < grid.labels.size and grid == (old grid).with_label(move.pixel, move.to)

  areas[grid.labels[move.pixel]] -= 1
  areas[move.to] += 1
  grid.labels[move.pixel] = move.to
}

inline fn take_back(edit grid: Grid, edit areas: List<Int>, undo: [Move]) {
  proved require grid.are_areas(areas)
  claim grid.are_areas(areas) and grid == undone(old grid, undo)

  for i, move in reverse undo {
    invariant grid.are_areas(areas) and undone(grid, undo[..i]) == undone(old grid, undo)

    relabel(edit grid, edit areas, move)
  }
}

// The grid after some moves, made from the last to the first.
spec fn undone(grid: Grid, undo: [Move]) -> Grid {
  decreases undo.size

  last = undo.last() else return grid
  if not (0 <= last.pixel < grid.labels.size) { return grid }
  undone(grid.with_label(last.pixel, last.to), undo[..undo.size - 1])
}

spec fn are_changes(before: Grid, after: Grid, changes: BorderChanges) -> Bool {
  every pair: Pair {
    borders.length(after, pair) == borders.length(before, pair) + changes.to(pair)
  }
}

// Each moved pixel has to be beside one of its new district's that moved later or not at all.
// Following those leads to the district's old land, so the district hasn't gained a piece.
fn are_attached(grid: Grid, moves: [Move]) -> Bool {
  claim if result { heirs.end_attached(grid, moves) }

  for i, move in moves {
    is_attached = grid.beside(move.pixel).any(neighbor => {
      grid.labels[neighbor] == move.to and not moves[..i].any(earlier => earlier.pixel == neighbor)
    })

    if not is_attached { return false }
  }

  true
}
