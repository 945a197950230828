import ./plain
import ./sketch

// Each move is a column, a row and a letter. Returns the new sketch, or the reason for refusing.
fn after(drawing: Str, moves: [(Int, Int, u8)]) -> Text {
  var board = Board.new(sketch.parse(drawing), 26)
  refusal = board.transfer(moves.map(((column, row, letter)) => {
    Move { pixel: board.grid.pixel_at(column, row), to: sketch.label(letter) }
  }))

  if refusal is some(reason) { reason.name } else { sketch.show(board.grid) }
}

test "a border pixel changes hands" { expect after("AAB AAB", [(1, 0, 'B')]) == "ABB AAB" }

test "a transfer that would break a rule is refused" {
  expect after("AAA BBB", [(1, 0, 'B')]) == "splits"
  expect after("ABB", [(0, 0, 'B')]) == "erases"
  expect after("AAAB", [(0, 0, 'B')]) == "strands"
  expect after("ABBC ABBC", [(2, 0, 'A'), (1, 0, 'A')]) == "joins"
  expect after("AABB AACB ..CC", [(2, 1, 'B')]) == "separates"
  expect after("AA.", [(2, 0, 'A')]) == "water"
  expect after("AA.", [(1, 0, '.')]) == "water"
}

test "a corner where four districts meet only moves by two pixels at once" {
  expect after("AABB CCDD", [(1, 0, 'B')]) == "joins"
  expect after("AABB CCDD", [(1, 0, 'B'), (1, 1, 'D')]) == "ABBB CDDD"
}

test "a dead end is handed over from its tip" {
  expect after(".A. .A. AAB AAB", [(1, 0, 'B'), (1, 1, 'B'), (1, 2, 'B')]) == ".B. .B. ABB AAB"
  expect after(".A. .A. AAB AAB", [(1, 0, 'B'), (1, 1, 'B')]) == "strands"
}

test "a district may move off all of its old pixels" {
  expect after("AABCC", [(3, 0, 'B'), (2, 0, 'A')]) == "AAABC"
  expect after("AABCCC", [(4, 0, 'B'), (2, 0, 'A')]) == "splits"
  expect after("AABCC ...CC", [(4, 1, 'B'), (2, 0, 'A')]) == "strands"
}

type Owner = Label where it <= 4
type Place = Int where 0 <= it < 16

// Starts from four blocks, so that there are shapes to break, and scribbles on them.
test "no transfers break the rules, and a refused one changes nothing" (
  scribbles: List<(Place, Owner)>,
  transfers: List<List<(Place, Owner)>>,
) {
  var grid = sketch.parse("AABB AABB CCCD CCDD")
  for (place, owner) in scribbles { grid.labels[grid.pixel_at(place % 4, place / 4)] = owner }

  var board = Board.new(grid, 4)
  for transfer in transfers {
    (before, had_moved) = (board.grid, board.has_moved)
    moves = transfer.map(((place, to)) => Move { pixel: before.pixel_at(place % 4, place / 4), to })
    if board.transfer(moves) is none {
      is_moved = List.filled_by(had_moved.size, pixel => moves.any(move => move.pixel == pixel))
      expect plain.keeps_the_rules(before, board.grid, is_moved)
      expect every pixel in 0..is_moved.size {
        board.has_moved[pixel] == (had_moved[pixel] or is_moved[pixel])
      }
    } else {
      expect board.grid == before and board.has_moved == had_moved
    }

    expect board.areas == board.grid.count_areas(4)
    expect board.border_lengths == borders.measure(board.grid)
  }
}

test "every transfer of two pixels keeps the rules" {
  grid = sketch.parse(each("AABB AABB CCDD CCDD", "AAAB A.AB AACB CCCD", "ABBA ABBA ACCA AADA"))
  (first, first_to) = (each(0..16), each(1..=4))
  for second in 0..16 {
    for second_to in 1..=4 {
      var board = Board.new(grid, 4)
      refusal = board.transfer([
        Move { pixel: grid.pixel_at(first % 4, first / 4), to: Label(first_to) },
        Move { pixel: grid.pixel_at(second % 4, second / 4), to: Label(second_to) },
      ])

      expect if refusal is none {
        plain.keeps_the_rules(grid, board.grid)
      } else {
        board.grid == grid
      }
    }
  }
}
