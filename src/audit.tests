import ./grid { Label }
import ./plain
import ./sketch

fn passes(before: Str, after: Str) -> Bool {
  keeps_the_rules(sketch.parse(before), sketch.parse(after), 3)
}

test "a fair trade passes" { expect passes("AABBC AABBC", "ABBCC AABCC") }

test "each broken rule is caught" {
  expect not passes("AAA.C BBB..", "ABA.C BBB..")  // A is split.
  expect not passes("AAB.C", "AAB.A")              // C is erased, and A gains a piece.
  expect not passes("AAB.C", "AAA.C")              // B is erased.
  expect not passes("ABC ABC", "ABC ACC")          // A and C meet.
  expect not passes("ABC ACC", "ABC ABC")          // A and C part.
  expect not passes("ABC.", "ABCC")                // The coast moves.
}

type Owner = Label where it <= 3

test "pieces are counted as a flood fill counts them" (labels: [Owner; 25]) {
  var grid = Grid.new(5, 5)
  for place, label in labels { grid.labels[grid.pixel_at(place % 5, place / 5)] = label }
  expect count_pieces(grid, 3)[1..] == [1, 2, 3].map(label => plain.pieces(grid, Label(label)))
}
