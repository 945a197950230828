// The table, the scale, and how polygons become pixels.
import server/scenarios
import ../features { band, collection, feature, strip }
import ../figures { ring }
import ../main { draw, expect_refusal, land_size, town_and_moor }

test "a pixel stands for a hundred people" with scenarios {
  expect draw(town_and_moor()).lines == [
    `Town,15000,150,150,0,0,"#e0a081","#804041"`,
    `"Moor, North",5000,50,50,0,0,"#80c1c0","#206180"`,
  ]
}

test "a pixel stands for a hundred people where a town is drawn over its county" with scenarios {
  map = draw([strip("County", 500_000, 0, 10), strip("Town", 500_000, 0, 5)])
  expect map.rows.all(row => (row.quota - 5000).abs() <= 100)
}

test "under --no-trade, a town that's drawn over its county has those pixels" with scenarios {
  map = draw([band("Town", 700_000, 0, 50), band("County", 300_000, 0, 100)], "--no-trade")
  expect land_size(map) == (100, 100)
  expect map.lines == [
    `Town,700000,7000,5000,0,2000,"#e0a081","#804041"`,
    `County,300000,3000,5000,2000,0,"#80c1c0","#206180"`,
  ]
}

test "a pixel that's left over from rounding goes to the earlier district in a tie" with scenarios {
  features = [
    band("West", 100_000, 0, 20),
    band("Middle", 100_000, 20, 50),
    band("East", 100_000, 50, 100),
  ]
  map = draw(features, "--people-per-pixel 30")
  expect land_size(map) == (100, 100)
  expect map.lines == [
    `West,100000,3334,3334,0,0,"#e0a081","#804041"`,
    `Middle,100000,3333,3333,0,0,"#80c1c0","#206180"`,
    `East,100000,3333,3333,0,0,"#e0c181","#806141"`,
  ]
}

test "--no-trade shows the real shapes" with scenarios {
  expect draw(town_and_moor(), "--no-trade").lines == [
    `Town,15000,150,50,0,100,"#e0a081","#804041"`,
    `"Moor, North",5000,50,150,100,0,"#80c1c0","#206180"`,
  ]
}

test "a corner on a neighbor's slanting side leaves no water" with scenarios {
  (side, x, y) = each((100.0, 81.0, 19.0), (1.0, 0.934, 0.066))
  features = [
    feature("A", 500_000, ring([(0.0, side), (side, 0.0), (0.0, 0.0)])),
    feature("B", 250_000, ring([(0.0, side), (x, y), (x, side)])),
    feature("C", 250_000, ring([(x, y), (side, 0.0), (side, side), (x, side)])),
  ]

  expect draw(features).lines == [
    `A,500000,5000,5000,0,0,"#e0a081","#804041"`,
    `B,250000,2500,2500,0,0,"#80c1c0","#206180"`,
    `C,250000,2500,2500,0,0,"#e0c181","#806141"`,
  ]
}

test "a map with fewer pixels than districts is refused" with scenarios {
  message = "there are too few pixels for the districts: lower --people-per-pixel"
  expect_refusal(collection(town_and_moor()), "--people-per-pixel 100000", 1, message)
}
