// Who gets the land when there are islands or empty districts.
import server/scenarios
import ../features { band, rectangles, strip }
import ../figures { square }
import ../main { draw, land_size }

test "islands can't trade, and the table says what's left" with scenarios {
  map = draw([strip("Skerry", 15_000, 0, 5), strip("Main", 5000, 8, 23)])
  expect map.rows.map(row => (row.surplus, row.shortfall)) == [(0, 100), (100, 0)]
}

test "neighbors that share an island come out exact" with scenarios {
  a = rectangles("A", 760_000, [[0.0, 0.0, 20.0, 100.0]])
  b = rectangles("B", 180_000, [[20.0, 0.0, 25.0, 100.0], [95.0, 0.0, 130.0, 50.0]])
  c = rectangles("C", 60_000, [[25.0, 0.0, 80.0, 100.0], [90.0, 0.0, 95.0, 50.0]])
  expect draw([a, b, c]).lines == [
    `A,760000,7600,7600,0,0,"#e0a081","#804041"`,
    `B,180000,1800,1800,0,0,"#80c1c0","#206180"`,
    `C,60000,600,600,0,0,"#e0c181","#806141"`,
  ]
}

test "so do neighbors that have half of an island each" with scenarios {
  a = rectangles("A", 700_000, [[0.0, 0.0, 40.0, 100.0]])
  b = rectangles("B", 150_000, [[40.0, 0.0, 45.0, 100.0], [110.0, 0.0, 130.0, 50.0]])
  c = rectangles("C", 150_000, [[45.0, 0.0, 80.0, 100.0], [90.0, 0.0, 110.0, 50.0]])
  expect draw([a, b, c]).lines == [
    `A,700000,7000,7000,0,0,"#e0a081","#804041"`,
    `B,150000,1500,1500,0,0,"#80c1c0","#206180"`,
    `C,150000,1500,1500,0,0,"#e0c181","#806141"`,
  ]
}

test "an empty district inside another keeps one pixel" with scenarios {
  country = rectangles("Country", 1_000_000, [[0.0, 0.0, 100.0, 100.0]], [square(40.0, 40.0, 20.0)])
  map = draw([country, rectangles("Park", 0, [[40.0, 40.0, 60.0, 60.0]])])
  expect land_size(map) == (100, 100)
  expect map.lines
    == [`Country,1000000,10000,9999,0,1,"#e0a081","#804041"`, `Park,0,0,1,1,0,"#80c1c0","#206180"`]
}

test "a small town pays only its part of its empty neighbor's surplus" with scenarios {
  map = draw([
    rectangles("West", 490_000, [[0.0, 0.0, 70.0, 100.0]]),
    rectangles("Park", 0, [[70.0, 0.0, 80.0, 100.0]]),
    rectangles("East", 490_000, [[80.0, 0.0, 100.0, 90.0]]),
    rectangles("Town", 20_000, [[80.0, 90.0, 100.0, 100.0]]),
  ])

  rows = map.rows
  expect rows.map(row => row.quota) == [4900, 0, 4900, 200]
  expect rows[3].pixels == 198
  expect rows[1].pixels <= 110 and (rows[0].pixels - rows[2].pixels).abs() <= 1
}

// This misses rule 9 of NOTES.md, and mustn't get worse. There's a map with the same contacts in
// which A has 96 pixels, E and F being lines beside it.
test "known fault: one district may pay all of its empty neighbors' surplus" with scenarios {
  map = draw([
    band("A", 10_000, 35, 100),
    rectangles("B", 10_000, [[0.0, 35.0, 15.0, 100.0]]),
    rectangles("C", 6000, [[0.0, 0.0, 15.0, 30.0]]),
    rectangles("D", 50_000, [[0.0, 30.0, 15.0, 35.0]]),
    band("E", 0, 15, 30),
    band("F", 0, 30, 35),
  ])

  expect map.rows.map(row => (row.quota, row.pixels))
    == [(103, 60), (103, 104), (62, 63), (516, 515), (0, 24), (0, 18)]
}
