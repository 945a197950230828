test "exact shares are kept" { expect apportion(10, [100, 300, 600]) == [1, 3, 6] }

test "spare pixels go to the largest remainders, and then to the earlier district" {
  expect apportion(10, [14, 47, 39]) == [1, 5, 4]
  expect apportion(5, [1, 1, 1]) == [2, 2, 1]
}

test "a district with no people has no quota" { expect apportion(3, [0, 1, 0, 1]) == [0, 2, 0, 1] }

test "huge populations don't overflow" {
  expect apportion(1 << 30, [1 << 56, 1 << 56, 1]) == [1 << 29, 1 << 29, 0]
}

test "more people never means a smaller quota" (land: u16, others: List<u16>) {
  populations: List<Size> = [1] + others.map(population => Size(population))
  quotas = apportion(land, populations)
  expect quotas.sum() == land
  for i, more in populations {
    for j, fewer in populations {
      if more > fewer { expect quotas[i] >= quotas[j] }
    }
  }
}
