test "a district is off scale only beyond both a tenth and a pixel" {
  expect not is_off(110, 100) and is_off(111, 100)
  expect not is_off(90, 100) and is_off(89, 100)
  expect not is_off(1, 0) and is_off(2, 0)
  expect not is_off(2, 3) and is_off(1, 3)
}

test "the square stands for a round number of people" {
  expect square(1_000_000, 5000) == Square { people: 20_000, side: 10.0 }
  expect square(999_999, 5000).people == 10_000
  expect square(330_000_000, 5000).people == 5_000_000
  expect square(4, 100) == Square { people: 1, side: 5.0 }
  expect square(i128(65_535) * 1_000_000_000_000_000, 1 << 30).people == 1_000_000_000_000_000_000
}
