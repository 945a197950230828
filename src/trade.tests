import ./plain
import ./sketch

fn balanced_areas(before: Grid, quotas: [Int]) -> List<Int> {
  after = balance(before, [0] + quotas)
  expect plain.keeps_the_rules(before, after)
  copy after.count_areas(quotas.size)[1..]
}

test "a map that's already right is left alone" {
  grid = sketch.parse("AABAB ABBAB AAAAB")
  expect balance(grid, [0, 9, 6]) == grid
}

test "an island's districts share its surplus or its shortfall in proportion" {
  expect balanced_areas(sketch.parse("AAAAAB.CCD AAAAAB.CCD"), [2, 4, 4, 8]) == [4, 8, 2, 4]
}

test "a district with no people keeps one pixel" {
  expect balanced_areas(sketch.parse("AAAB AAAB AAAB"), [0, 12]) == [1, 11]
}
