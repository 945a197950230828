import ./plain
import ./sketch

fn drifted(before: Grid, goals: [Int], rounds: Int) -> Board {
  var board = Board.new(before, goals.size)
  var drift = Drift.new(board)
  for _ in 0..rounds { _ = drift.run_round(edit board, [0] + goals) }
  expect plain.keeps_the_rules(before, board.grid)
  board
}

test "a straight border moves with the current, and stays straight" {
  // The current is 6 pixels a round at the border, and has slowed to 5 where the border ends up.
  board = drifted(sketch.enlarged("AAAABBBB", 10), [500, 300], 1)
  expect sketch.show(board.grid).words().all(row => row == "A".repeat(45) + "B".repeat(35))
}

test "a thin district is carried along in front of a growing one" {
  row = "A".repeat(30) + "BB" + "C".repeat(48) + " "
  board = drifted(sketch.parse(row.repeat(10)), [600, 20, 180], 8)
  expect (board.areas[1] - 600).abs() <= 10 and board.areas[2] <= 30
}

test "an enclave moves with the district that it's in" {
  board = drifted(sketch.enlarged("AABBBBBBBB AABBCBBBBB AABBBBBBBB", 8), [1000, 856, 64], 8)
  expect sketch.show(board.grid).words().all(row => (row.find('C') else 80) > 48)
  expect (board.areas[3] - 64).abs() <= 8
}

test "smoothing removes a spur, but not a corner of a tiny district" {
  var board = Board.new(sketch.parse("AAAAA AAAAA BBABB BBBBB BBBCC BBBCC"), 3)
  var moves = List<Move>()
  for pixel, label in copy board.grid.labels {
    if label != water { smooth_from(edit board, pixel, [0, 5, 5, 20], edit moves) }
  }

  expect sketch.show(board.grid) == "AAAAA AAAAA BBBBB BBBBB BBBCC BBBCC"
}

test "a corner where four districts meet drifts too, and trails no threads" {
  board = drifted(sketch.enlarged("AB CD", 30), [2025, 675, 675, 225], 8)

  // The borders start out 120 long. Rounding moves a straight one by a whole pixel at a time, so on
  // average they're only within half a pixel of their places.
  expect board.distance_from([0, 2025, 675, 675, 225]) <= 120
  expect board.border_lengths.values().sum() < 135
}

test "a knot of districts of one pixel only opens if borders may shove" {
  var before = sketch.enlarged("J", 40)
  for i in 0..9 {
    before.labels[before.pixel_at(19 + i % 3, 19 + i / 3)] = Label(1 + i)
  }

  may_shove = each(false, true)
  var board = Board.new(before, 10)
  var drift = Drift.new(board, may_shove)
  for _ in 0..30 {
    _ = drift.run_round(edit board, [0] + List.filled(9, 50) + [1150])
  }

  expect plain.keeps_the_rules(before, board.grid)
  expect if may_shove { board.areas[5] >= 40 } else { board.areas[5] == 1 }
}
