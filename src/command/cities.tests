// The wards of a crowded city, which start at a pixel or less.
import server/scenarios
import ../district { Ring }
import ../features { Feature, feature }
import ../figures { parse_ring, square }
import ../grid { Label }
import ../main { draw }
import ../plain

// Each ward is a population and a ring.
fn with_city(take country: Feature, wards: [(Int, Ring)]) -> List<Feature> {
  [country] + List.filled_by(wards.size, i => feature("Ward {i + 1}", wards[i].0, wards[i].1))
}

fn square_wards(x: F64, y: F64, side: F64, populations: [Int]) -> List<(Int, Ring)> {
  across = populations.size.isqrt()
  List.filled_by(populations.size, i => {
    (populations[i], square(x + side * F64(i % across), y + side * F64(i / across), side))
  })
}

fn inland_city(country_population: Int, width: F64, wards: [(Int, Ring)]) -> List<Feature> {
  site = square(48.0, 48.0, width)
  with_city(feature("Country", country_population, square(0.0, 0.0, 100.0), [site]), wards)
}

fn nine_wards() -> List<Feature> {
  inland_city(820_000, 3.0, square_wards(48.0, 48.0, 1.0, List.filled(9, 20_000)))
}

// Checks that each district ends in one piece, with a pixel for every hundred people.
fn expect_exact(features: [Feature]) {
  map = draw(features)
  expect map.rows.map(row => (row.quota, row.pixels))
    == features.map(district => (district.population / 100, district.population / 100))
  for i in 0..features.size { expect plain.pieces(map.grid, Label(i + 1)) == 1 }
}

test "a city of 3 by 3 wards of one pixel comes out exact" with scenarios {
  expect_exact(nine_wards())
}

test "a city of 5 by 5 wards of one pixel comes out exact" with scenarios {
  expect_exact(inland_city(500_000, 5.0, square_wards(48.0, 48.0, 1.0, List.filled(25, 20_000))))
}

test "a city of 16 wards within one pixel comes out exact" with scenarios {
  populations = List.filled_by(16, i => 10_000 + 2000 * i)
  expect_exact(inland_city(600_000, 1.0, square_wards(48.0, 48.0, 0.25, populations)))
}

test "a city of 10 by 10 small tracts comes out exact" with scenarios {
  country = feature("Country", 760_000, square(0.0, 0.0, 100.0), [square(45.0, 45.0, 10.0)])
  tracts = square_wards(45.0, 45.0, 1.0, List.filled(100, 2400))
  expect_exact(with_city(country, tracts))
}

test "a city on the coast comes out exact" with scenarios {
  coast = parse_ring("0,0 48,0 48,4 52,4 52,0 100,0 100,100 0,100")
  wards = square_wards(48.0, 0.0, 1.0, List.filled(16, 20_000))
  expect_exact(with_city(feature("Country", 680_000, coast), wards))
}

test "a city of irregular wards comes out exact" with scenarios {
  wards: List<(Int, Str)> = [
    (20300, "51.202,51.02 50.038,51.774 49.626,50.965 50.998,50.318"),
    (34800, "52,51.447 52,52 50.972,52 51.301,51.094"),
    (20500, "51.301,51.094 50.972,52 50.035,52 50.038,51.774 51.202,51.02"),
    (39500, "48.701,50.717 48,50.67 48,49.37 48.939,49.31 49.198,49.83 49.052,50.522"),
    (
      19200,
      "52,49.5 52,51.447 51.301,51.094 51.202,51.02 50.998,50.318 51.109,49.729 51.67,49.526",
    ),
    (37300, "51.272,48 52,48 52,49.5 51.67,49.526 51.592,49.3"),
    (19200, "49.025,48 49.57,48 50.608,49.285 50.669,49.494 49.198,49.83 48.939,49.31"),
    (22400, "50.998,50.318 49.626,50.965 49.052,50.522 49.198,49.83 50.669,49.494 51.109,49.729"),
    (23000, "48,48 49.025,48 48.939,49.31 48,49.37"),
    (39600, "50.035,52 48.494,52 48.701,50.717 49.052,50.522 49.626,50.965 50.038,51.774"),
    (20000, "50.852,48.185 51.592,49.3 51.67,49.526 51.109,49.729 50.669,49.494 50.608,49.285"),
    (28800, "50.865,48 51.272,48 51.592,49.3 50.852,48.185"),
    (37400, "49.57,48 50.865,48 50.852,48.185 50.608,49.285"),
    (32300, "48.701,50.717 48.494,52 48,52 48,50.67"),
  ]

  expect_exact(
    inland_city(605_700, 4.0, wards.map(((people, corners)) => (people, parse_ring(corners))))
  )
}

test "--no-trade leaves a city's wards at one pixel" with scenarios {
  expect draw(nine_wards(), "--no-trade").lines == [
    `Country,820000,8200,9991,1791,0,"#e0a081","#804041"`,
    `Ward 1,20000,200,1,0,199,"#80c1c0","#206180"`,
    `Ward 2,20000,200,1,0,199,"#e0c181","#806141"`,
    `Ward 3,20000,200,1,0,199,"#a1a0c0","#414080"`,
    `Ward 4,20000,200,1,0,199,"#a1c081","#416041"`,
    `Ward 5,20000,200,1,0,199,"#e1a1c0","#814180"`,
    `Ward 6,20000,200,1,0,199,"#c1e181","#618141"`,
    `Ward 7,20000,200,1,0,199,"#80a0c2","#204082"`,
    `Ward 8,20000,200,1,0,199,"#80c0c3","#206083"`,
    `Ward 9,20000,200,1,0,199,"#e0c182","#806142"`,
  ]
}

test "a city that's alone on an island can't grow" with scenarios {
  coast = parse_ring("0,0 97,0 97,3 100,3 100,100 0,100")
  wards = square_wards(102.0, 48.0, 1.0, List.filled(9, 20_000))
  features = with_city(feature("Country", 820_000, coast), wards)
  map = draw(features)
  expect map.grid == draw(features, "--no-trade").grid
  expect map.lines == [
    `Country,820000,8200,9991,1791,0,"#e0a081","#804041"`,
    `Ward 1,20000,200,1,0,199,"#80c1c0","#206180"`,
    `Ward 2,20000,200,1,0,199,"#e0c181","#806141"`,
    `Ward 3,20000,200,1,0,199,"#a1a0c0","#414080"`,
    `Ward 4,20000,200,1,0,199,"#a1c081","#416041"`,
    `Ward 5,20000,200,1,0,199,"#e1a1c0","#814180"`,
    `Ward 6,20000,200,1,0,199,"#c1e181","#618141"`,
    `Ward 7,20000,200,1,0,199,"#80a0c2","#204082"`,
    `Ward 8,20000,200,1,0,199,"#e0a083","#804043"`,
    `Ward 9,20000,200,1,0,199,"#80c1c2","#206182"`,
  ]
}
