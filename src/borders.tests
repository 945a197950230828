import ./sketch

test "a border's length is the number of sides that are shared" {
  expect measure(sketch.parse("AAB ABB CC."))
    == Map.of_pairs([(Pair.of(1, 2), 3), (Pair.of(1, 3), 1), (Pair.of(3, 2), 1)])
}

test "districts don't touch at a corner, across water or around the edge" {
  expect measure(sketch.parse("A.B .C. D.E")).is_empty()
}
