// Moves the relay's pixels across the borders between parts. A hop's front is the pixels that it
// could move.
import ./board { Board, Move }
import ./borders
import ./grid { Grid, Label, water }
import ./parts { Hop, Part, Parts }

pub type Fronts {
  // This follows the pixels as they move.
  pub readonly parts: Parts,

  // A list may also have repeats, and pixels that no longer belong in it, which are weeded out when
  // it's used.
  pixels: Map<Hop, List<u32>> = Map(),
}

pub fn Fronts.new(grid: Grid, take parts: Parts) -> Fronts {
  var fronts = Fronts { parts }
  borders.each_side(grid, (a, b) => fronts.note_side(a, b))
  fronts
}

fn Fronts.note_side(edit self, a: Int, b: Int) {
  @pixels.get_or_insert(Hop { from: @parts.at[a], to: @parts.at[b] }, []).push(u32(a))
  @pixels.get_or_insert(Hop { from: @parts.at[b], to: @parts.at[a] }, []).push(u32(b))
}

pub fn Fronts.hops(self) -> List<Hop> { @pixels.keys() }

// Moves up to `amount` pixels across a border, and returns how many it moved. With `keeps_pieces`,
// no piece gives its last pixel.
pub fn Fronts.pass(edit self, edit board: Board, hop: Hop, amount: Int, keeps_pieces: Bool) -> Int {
  var passed = 0
  while passed < amount {
    // Only the better part of a layer is taken at once, which keeps the border smooth.
    offers = @offers(board.grid, hop)
    (before, limit) = (passed, min(amount, passed + offers.size.ceil_div(3)))
    for pixel in offers {
      if passed == limit { break }
      if keeps_pieces and is_whole_piece(board.grid, pixel) { continue }
      if @give(edit board, pixel, hop.to) { passed += 1 }
    }

    if passed == before { break }
  }

  passed
}

fn is_whole_piece(grid: Grid, pixel: Int) -> Bool {
  grid.beside(pixel).all(next => grid.labels[next] != grid.labels[pixel])
}

// Returns whether the pixel could be given.
fn Fronts.give(edit self, edit board: Board, pixel: Int, to: Part) -> Bool {
  taker = @parts.owners[to]
  if board.transfer([Move { pixel, to: taker }]) is not none { return false }
  @parts.at[pixel] = to
  for next in board.grid.beside(pixel) {
    other = board.grid.labels[next]
    if other != taker and other != water { @note_side(pixel, next) }
  }

  true
}

// Returns the pixels that a hop could move, starting with those that jut furthest into the taker.
fn Fronts.offers(edit self, grid: Grid, hop: Hop) -> List<u32> {
  (giver, taker) = (@parts.owners[hop.from], @parts.owners[hop.to])
  edit front = @pixels.get(hop) else panic("neighbors have a front")
  front.retain(pixel => {
    @parts.at[pixel] == hop.from and grid.beside(pixel).any(next => @parts.at[next] == hop.to)
  })

  front.sort()
  front.dedup()
  var ranked = front.map(pixel => (giver_lead(grid, pixel, giver, taker), pixel))
  ranked.sort()
  ranked.map(((_, pixel)) => pixel)
}

// Returns how much more of the 7 by 7 pixels around this one is the giver's than the taker's.
// Nearer pixels count for more.
fn giver_lead(grid: Grid, pixel: Int, giver: Label, taker: Label) -> Int {
  weights = [1, 3, 6, 8, 6, 3, 1]
  var lead = 0
  for row, row_weight in weights {
    start = pixel + (row - 3) * grid.width - 3
    for column, label in grid.labels[start..start + 7] {
      lead += row_weight * weights[column] * (Int(label == giver) - Int(label == taker))
    }
  }

  lead
}
