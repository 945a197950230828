// A grid whose pixels can only change hands in ways that keep the map's rules. Whatever proposes
// the transfers, it can't split a district, erase one or change which ones touch.
import ./borders { Pair }
import ./grid { Grid, Label, water }
import ./neighborhood

pub data Move { pixel: Int, to: Label }

pub type Refusal = water | erases | splits | strands | joins | separates

pub type Board {
  pub readonly grid: Grid,
  pub readonly areas: List<Int>,  // This is indexed by label.
  pub readonly border_lengths: Map<Pair, Int>,

  // Whether each pixel has ever been part of a transfer that was made.
  pub readonly has_moved: List<Bool>,

  // Each pixel of the latest transfer, with the district that it came from. If the transfer was
  // refused at one of its moves, this stops before that one.
  pub readonly undo: List<Move> = [],

  // This describes the transfer that's being tried, and is kept only to reuse its memory.
  length_changes: List<(Pair, Int)> = [],
}

pub fn Board.new(take grid: Grid, district_count: Size) -> Board {
  has_moved = List.filled(grid.labels.size, false)
  Board.resume(grid, has_moved, district_count)
}

// Carries on from a grid on which some pixels have already moved.
pub fn Board.resume(take grid: Grid, take has_moved: List<Bool>, district_count: Size) -> Board {
  require has_moved.size == grid.labels.size

  (areas, border_lengths) = (grid.count_areas(district_count), borders.measure(grid))
  Board { grid, areas, border_lengths, has_moved }
}

// Returns the total of the districts' surpluses and shortfalls. The goals are indexed by label.
pub fn Board.distance_from(self, goals: [Int]) -> Int {
  var distance = 0
  for label in 1..@areas.size { distance += (@areas[label] - goals[label]).abs() }
  distance
}

// Makes all of the moves in order, or none of them. Which districts touch is only judged at the
// end, so several moves may be allowed together where the first alone would be refused.
pub fn Board.transfer(edit self, moves: [Move]) -> Refusal? {
  @undo.clear()
  @length_changes.clear()
  refusal = @attempt(moves)
  if refusal is none {
    for (pair, change) in @length_changes {
      if change != 0 { @border_lengths.get_or_insert(pair, 0) += change }
    }

    for move in moves { @has_moved[move.pixel] = true }
  } else {
    for move in reverse @undo { relabel(edit @grid.labels, edit @areas, move) }
  }

  refusal
}

fn Board.attempt(edit self, moves: [Move]) -> Refusal? {
  // While each pixel goes to a district that's already beside it, nobody gains a piece.
  var may_strand = false
  for move in moves {
    from = @grid.labels[move.pixel]
    if from == water or move.to == water { return :water }
    if @areas[from] == 1 { return :erases }
    if not neighborhood.has_detour(@grid, move.pixel) { return :splits }

    var is_beside_taker = false
    for neighbor in @grid.beside(move.pixel) {
      other = @grid.labels[neighbor]
      if other == water { continue }
      if other != from { @note_change(Pair.of(from, other), -1) }
      if other != move.to { @note_change(Pair.of(move.to, other), 1) }
      if other == move.to { is_beside_taker = true }
    }

    if not is_beside_taker { may_strand = true }
    @undo.push(Move { pixel: move.pixel, to: from })
    relabel(edit @grid.labels, edit @areas, move)
  }

  if may_strand and not @are_attached(moves) { return :strands }
  for (pair, change) in @length_changes {
    if change == 0 { continue }
    length = @border_lengths.get(pair) else return :joins
    if length + change == 0 { return :separates }
  }

  none
}

inline fn relabel(edit labels: List<Label>, edit areas: List<Int>, move: Move) {
  areas[labels[move.pixel]] -= 1
  areas[move.to] += 1
  labels[move.pixel] = move.to
}

inline fn Board.note_change(edit self, pair: Pair, change: Int) {
  for edit noted in @length_changes {
    if noted.0 == pair {
      noted.1 += change
      return
    }
  }

  @length_changes.push((pair, change))
}

// Each moved pixel has to be beside one of its new district's that moved later or not at all.
// Following those leads to the district's old land, so the district hasn't gained a piece.
fn Board.are_attached(self, moves: [Move]) -> Bool {
  for i, move in moves {
    is_attached = @grid.beside(move.pixel).any(neighbor => {
      @grid.labels[neighbor] == move.to and not moves[..i].any(earlier => earlier.pixel == neighbor)
    })

    if not is_attached { return false }
  }

  true
}
