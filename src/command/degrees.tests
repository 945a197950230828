// Longitudes and latitudes, under --degrees.
import server/scenarios
import ../features { collection, rectangles, strip }
import ../grid { water }
import ../main { draw, expect_refusal, land_size }

test "--degrees narrows a map that's far from the equator" with scenarios {
  grid = draw([rectangles("A", 40_000, [[0.0, 55.0, 20.0, 65.0]])], "--degrees").grid
  rows = grid.labels.chunks(grid.width).list()
  expect rows.count(row => row.any(label => label != water)) == 20
  expect rows[10].count(label => label != water) == 20
}

test "--degrees keeps a country whole across the 180th meridian" with scenarios {
  map = draw([strip("West", 10_000, 170, 180), strip("East", 30_000, -180, -170)], "--degrees")
  expect map.rows.map(row => (row.surplus, row.shortfall)) == [(0, 0), (0, 0)]
  expect map.grid.columns() == 29
}

test "--degrees both joins and narrows a northern country at the 180th meridian" with scenarios {
  cape = rectangles("Cape", 700_000, [[170.0, 55.0, 180.0, 65.0]])
  sound = rectangles("Sound", 300_000, [[-180.0, 55.0, -170.0, 65.0]])
  map = draw([cape, sound], "--degrees")
  expect land_size(map) == (100, 100)
  expect map.lines == [
    `Cape,700000,7000,7000,0,0,"#e0a081","#804041"`,
    `Sound,300000,3000,3000,0,0,"#80c1c0","#206180"`,
  ]
}

test "--degrees refuses coordinates that can't be degrees" with scenarios {
  districts = collection([
    each(
      rectangles("A", 20_000, [[0.0, 0.0, 20.0, 91.0]]),
      rectangles("Floe", 1000, [[0.0, 80.0, 10.0, 91.0]]),
    ),
  ])

  expect_refusal(districts, "--degrees", 1, "a latitude is beyond a pole: leave out --degrees")
}
