import graph
import ./grid { Label }
import ./plain
import ./sketch

type Direction = up | right | down | left

fn Direction.step(self, grid: Grid) -> Int { grid.beside(0)[Int(self)] }

// Returns the sketch after one shove into a pixel.
fn after(drawing: Str, column: Int, row: Int, direction: Direction) -> Text {
  before = sketch.parse(drawing)
  var board = Board.new(before, 26), moves = List<Move>()
  has_moved = shove(edit board, before.pixel_at(column, row), direction.step(before), edit moves)
  expect has_moved == (board.grid != before)
  sketch.show(board.grid)
}

test "a border with nothing in its way moves by one pixel" {
  expect after("AABB AABB", 2, 0, :right) == "AAAB AABB"
  expect after("AAAAA AABAA BBBBB", 2, 1, :right) == "AAAAA AAAAA BBBBB"
}

test "the middle of a knot grows in any direction" {
  knot = "ZZZZZZZ ZZZZZZZ ZZABCZZ ZZDEFZZ ZZGHIZZ ZZZZZZZ ZZZZZZZ"
  expect after(knot, 4, 3, :right) == "ZZZZZZZ ZZZZZZZ ZZABBCZ ZZDEEFZ ZZGHHIZ ZZZZZZZ ZZZZZZZ"
  expect after(knot, 2, 3, :left) == "ZZZZZZZ ZZZZZZZ ZABBCZZ ZDEEFZZ ZGHHIZZ ZZZZZZZ ZZZZZZZ"
  expect after(knot, 3, 2, :up) == "ZZZZZZZ ZZABCZZ ZZDEFZZ ZZDEFZZ ZZGHIZZ ZZZZZZZ ZZZZZZZ"
  expect after(knot, 3, 4, :down) == "ZZZZZZZ ZZZZZZZ ZZABCZZ ZZDEFZZ ZZDEFZZ ZZGHIZZ ZZZZZZZ"
}

test "nothing is shoved into the water" {
  expect after("ABC DEF", 1, 0, :right) == "ABC DEF"
  expect after("AA.", 2, 0, :right) == "AA."
}

test "a cape that a shove would cut off is handed over first" {
  // The rest of C is too large to be taken for the dead end.
  inland = " CCCCCCCC".repeat(6)
  expect after("ABCC.... ABC..... ABC..... BBC.....{inland}", 1, 1, :right)
    == "ABBB.... ABC..... ABC..... BBC.....{inland}"
}

test "a stranger at the foot of a headland is shoved away first" {
  expect after("ABB .CB .CC", 1, 0, :right) == "ABB .BB .CC"
  expect after("ABB .BB .CC", 1, 0, :right) == "AAB .BB .CC"
}

test "a district may be pinched between two others" {
  (knot, shoved) = each(
    ("AAAA ABAA AACA AAAA", "ABAA AACA AAAA AAAA"),
    ("AAAA AAAB AACA AAAA", "AAAB AACA AAAA AAAA"),
  )

  expect after("AAAA {knot}", 2, 3, :up) == "AAAA {shoved}"
}

type Color = Int where 0 <= it < 9
type Place = Int where 0 <= it < 25

// Each patch of one color in the knot is a district, and Z has two rings of pixels around it.
test "inland, no knot can hold a border back" (
  knot: [Color; 25],
  place: Place,
  direction: Direction,
) {
  var before = sketch.enlarged("Z", 9), patches = graph.UnionFind.new()
  for i, color in knot {
    if i % 5 > 0 and knot[i - 1] == color { _ = patches.union(i, i - 1) }
    if i >= 5 and knot[i - 5] == color { _ = patches.union(i, i - 5) }
  }

  for i in 0..25 {
    before.labels[before.pixel_at(2 + i % 5, 2 + i / 5)] = Label(1 + patches.find(i))
  }

  (from, step) = (before.pixel_at(2 + place % 5, 2 + place / 5), direction.step(before))
  var board = Board.new(before, 26), moves = List<Move>()
  _ = shove(edit board, from + step, step, edit moves)
  expect board.grid.labels[from + step] == before.labels[from]
  expect plain.keeps_the_rules(before, board.grid)
}

test "a large plan has each of its moves once, though some pixels share a hash" {
  var grid = sketch.enlarged("A", each(17..120)), moves = List<Move>()
  for i in 0..15 * 15 {
    grid.labels[grid.pixel_at(1 + i % 15, 1 + i / 15)] = Label(2 + i)
  }

  expect plan(grid, grid.pixel_at(2, 8), 1, edit moves)
  expect moves.map(move => move.pixel).sorted()
    == List.filled_by(15 * 15, i => grid.pixel_at(2 + i % 15, 1 + i / 15))
}
