// Adds up what the moves of one transfer do to the lengths of the borders.
import ./board { Refusal }
import ./borders { Pair }
import ./grid { Grid, Label, water }

// A transfer only touches a few borders, so a list is quicker than a map.
pub type BorderChanges { changes: List<(Pair, Int)> = [] }
  claim @changes.all_distinct(noted => noted.0)

pub fn BorderChanges.new() -> BorderChanges { BorderChanges {} }

// How much longer a border has become.
pub spec fn BorderChanges.to(self, pair: Pair) -> Int { change_in(@changes, pair) }

spec fn change_in(changes: [(Pair, Int)], pair: Pair) -> Int {
  changes.sum(noted => if noted.0 == pair { noted.1 } else { 0 })
}

pub inline fn BorderChanges.clear(edit self) {
  claim every pair: Pair { @to(pair) == 0 }

  @changes.clear()
}

// Notes a move that's about to be made. Returns whether the taker is already beside the pixel.
pub inline fn BorderChanges.note_move(edit self, grid: Grid, pixel: Int, taker: Label) -> Bool {
  proved require grid.at(pixel) != water, taker != water
  claim every pair: Pair {
    @to(pair) == (old self).to(pair) + borders.gain(grid, pair, pixel, taker)
  }

  claim result == grid.beside(pixel).any(neighbor => grid.at(neighbor) == taker)

  giver = grid.labels[pixel]
  var is_beside_taker = false
  for side, neighbor in grid.beside(pixel) {
    invariant every pair: Pair {
      @to(pair)
        == (old self).to(pair)
          + grid.beside(pixel)[..side].sum(done => borders.gain_at(grid, pair, pixel, taker, done))
    }

    other = grid.labels[neighbor]
    if other == water { continue }
    if other != giver { @note(Pair.of(giver, other), -1) }
    if other != taker { @note(Pair.of(taker, other), 1) }
    if other == taker { is_beside_taker = true }
  }

  is_beside_taker
}

inline fn BorderChanges.note(edit self, pair: Pair, change: Int) {
  claim every each: Pair {
    @to(each) == (old self).to(each) + if each == pair { change } else { 0 }
  }

  if @changes.find_where(noted => noted.0 == pair) is some(at) {
    @changes[at].1 += change
  } else {
    @changes.push((pair, change))
  }
}

// Returns none if each border that changes was there before, and still is.
pub inline fn BorderChanges.refusal(self, lengths: Map<Pair, Int>) -> Refusal? {
  claim if result is none { only_resizes(@changes, lengths) }

  for (pair, change) in @changes {
    if change == 0 { continue }
    length = lengths.get(pair) else return :joins
    if length + change == 0 { return :separates }
  }

  none
}

spec fn only_resizes(changes: [(Pair, Int)], lengths: Map<Pair, Int>) -> Bool {
  every pair: Pair {
    change = change_in(changes, pair)
    change == 0 or (lengths.get(pair) is some(length) and length + change != 0)
  }
}

pub inline fn BorderChanges.apply(self, edit lengths: Map<Pair, Int>) {
  claim are_applied(@changes, old lengths, lengths)

  for i, (pair, change) in @changes {
    invariant are_applied(@changes[..i], old lengths, lengths)

    if change != 0 { lengths.get_or_insert(pair, 0) += change }
  }
}

spec fn are_applied(changes: [(Pair, Int)], before: Map<Pair, Int>, after: Map<Pair, Int>) -> Bool {
  every pair: Pair {
    change = change_in(changes, pair)
    after.get(pair)
      == if change == 0 { before.get(pair) } else { some((before.get(pair) else 0) + change) }
  }
}
