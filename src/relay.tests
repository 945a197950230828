import ./grid { Grid }
import ./plain
import ./sketch

fn settled(drawing: Str, goals: [Int]) -> Board {
  before = sketch.parse(drawing)
  var board = Board.new(before, goals.size)
  settle(edit board, [0] + goals)
  expect plain.keeps_the_rules(before, board.grid)
  board
}

test "a neighbor takes the surplus" {
  expect sketch.show(settled("AAAB AAAB", [2, 6]).grid) == "ABBB ABBB"
}

test "a district in between shifts along and keeps its size" {
  expect sketch.show(settled("AAAABBC AAAABBC", [2, 4, 8]).grid) == "ABBCCCC ABBCCCC"
}

test "a pixel that juts out goes first" {
  expect sketch.show(settled("AABB AAAB AABB", [6, 6]).grid) == "AABB AABB AABB"
}

test "a district keeps its last pixel" {
  expect sketch.show(settled("AAAB", [0, 4]).grid) == "ABBB"
}

test "a district keeps the strip that holds two others apart" {
  expect settled("ABBC ABBC ABBC", [6, 1, 5]).areas[2] == 3
}

test "a blocked border is bypassed" {
  // The only border between A and B is at a neck of A's, so the land has to go by way of C.
  expect settled("AA... .ABBB AA.BB AAACC AAACC", [9, 7, 4]).areas[1..] == [9, 7, 4]
}

test "land can't cross water" { expect sketch.show(settled("AAA.B", [1, 3]).grid) == "AAA.B" }

test "a wall gives land on an island, and is passed as much on the mainland to hand on" {
  var board = Board.new(sketch.parse("ABCCC.CBBB ABCCC.CBBB"), 3)
  settle_by_pieces(edit board, [0, 6, 4, 8])
  expect sketch.show(board.grid) == "AAABC.CCCB AAABC.CCCB"
}

type Owner = Label where it <= 4

test "settling keeps the rules, and never moves away from the goals" (
  scribbles: List<(u8, Owner)>,
  goals: [u8; 4],
  crosses_walls: Bool,
  is_by_pieces: Bool,
) {
  var grid = sketch.parse("AAABBB AAABBB AAABBB CCCCDD CCCCDD CCCCDD")
  for (place, owner) in scribbles { grid.labels[grid.pixel_at(place % 6, place / 6 % 6)] = owner }

  wanted = [0] + goals.map(goal => Int(goal % 20))
  var board = Board.new(grid, 4)
  before = board.distance_from(wanted)
  if is_by_pieces {
    settle_by_pieces(edit board, wanted)
  } else {
    settle(edit board, wanted, crosses_walls)
  }

  expect plain.keeps_the_rules(grid, board.grid, board.has_moved)
  expect board.distance_from(wanted) <= before
}

test "a long search is only made on credit, and earns more if it delivers" {
  count = 2 * near_limit
  var grid = Grid.new(2 * count + 1, 1)
  for column in 0..=2 * count {
    grid.labels[grid.pixel_at(column, 0)] = Label(max((column + 1) / 2, 1))
  }

  // The first district has a pixel to spare, and the last needs it.
  goals = [0] + List.filled(count - 1, 2) + [3]
  var board = Board.new(grid, count)
  var relay = Relay.new(board, goals, Parts.of_districts(grid, count)), credit = Credit { parts: 0 }
  relay.sweep(edit board, :up_to_walls, edit credit)
  expect board.grid == grid

  credit.parts = 1
  relay.sweep(edit board, :up_to_walls, edit credit)
  expect board.distance_from(goals) == 0 and credit.parts > 1
}
