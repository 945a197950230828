import ./board { Board, Move }
import ./grid { Label }
import ./plain
import ./sketch

// Only the pixels that differ have moved.
fn passes(before: Str, after: Str) -> Bool {
  (first, last) = (sketch.parse(before), sketch.parse(after))
  has_moved = List.filled_by(first.labels.size, at => first.labels[at] != last.labels[at])
  keeps_the_rules(first, last, has_moved, 3)
}

test "a fair trade passes" { expect passes("AABBC AABBC", "ABBCC AABCC") }

test "each broken rule is caught" {
  expect not passes("AAA.C BBB..", "ABA.C BBB..")  // A is split.
  expect not passes("AAB.C", "AAB.A")              // C is erased, and A gains a piece.
  expect not passes("AAB.C", "AAA.C")              // B is erased.
  expect not passes("ABC ABC", "ABC ACC")          // A and C meet.
  expect not passes("ABC ACC", "ABC ABC")          // A and C part.
  expect not passes("ABC.", "ABCC")                // The coast moves.
}

test "a split is caught even if the district has no more pieces than before" {
  expect not passes("AAABA BBBBB CCCCC", "ABABB BBBBB CCCCC")  // A also loses a piece.
  expect not passes("AAABA BBBBB CCCCC", "ABAAA BBBBB CCCCC")  // A also joins two.
}

test "a district may lose a piece, or have two joined" {
  expect passes("AAABA BBBBB CCCCC", "AAABB BBBBB CCCCC")
  expect passes("AAABA BBBBB CCCCC", "AAAAA BBBBB CCCCC")
}

test "a piece may drift onto the old ground of another, which only looks like a split" {
  before = sketch.parse("AAABA BBBBB")
  var board = Board.new(before, 2)
  for (column, to) in [(2, 2), (1, 2), (3, 1), (4, 2), (2, 1), (3, 2)] {
    expect board.transfer([Move { pixel: before.pixel_at(column, 0), to: Label(to) }]) is none
    expect plain.pieces(board.grid, 1) == 2
  }

  expect sketch.show(board.grid) == "ABABB BBBBB"
  expect keeps_the_rules(before, board.grid, board.has_moved, 2)
}

test "a pixel can't change hands without having moved" {
  before = sketch.parse("AAB")
  expect not keeps_the_rules(before, sketch.parse("ABB"), before.labels.map(_ => false), 2)
}

// Each map is two rows of three pixels, over a row of B that's always there.
test "the audit agrees with the plain rules on every two small maps" {
  maps = List.filled_by(64, bits => {
    letters = List.filled_by(6, place => if (bits >> place) & 1 == 1 { "A" } else { "B" })
    "{letters[..3].join("")} {letters[3..].join("")} BBB CCC"
  })

  before = maps[each(1..64)]
  for after in maps {
    expect passes(before, after) == plain.keeps_the_rules(sketch.parse(before), sketch.parse(after))
  }
}
