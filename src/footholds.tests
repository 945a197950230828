import ./audit
import ./sketch

fn restored(before: Str, traded: Str, goals: [Int]) -> Text? {
  first = sketch.parse(before)
  board = try restore(
    Board.resume(sketch.parse(traded), first.labels.map(_ => true), goals.size),
    first,
    [0] + goals,
  )
  expect audit.keeps_the_rules(first, board.grid, board.has_moved, goals.size)
  sketch.show(board.grid)
}

test "a district gets a pixel of its old ground, where that splits nobody" {
  expect restored("AB.AABB", "AB.AAAA", [3, 3]) == "AB.AAAB"
}

test "it goes elsewhere on the island if a stranger has its old ground" {
  expect restored("ABC.AABBC", "ABC.BBAAA", [4, 2, 2]) == "ABC.CBAAA"
}

test "it stays away if it has a surplus, or could only come back beside a stranger" {
  expect restored("AB.AABB", "AB.AAAA", [6, 0]) is none
  expect restored("ABC.AABBC", "ABC.AAAAB", [4, 2, 2]) is none
}
