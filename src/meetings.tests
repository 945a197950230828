import ./district { Ring }
import ./figures { ring, shaped, square }

fn meet(a: District, b: District) -> Bool {
  not find_chains([a, b], each([0, 0, 1], [0, 1, 0]), 0.01)[0].plots.is_empty()
}

test "districts meet at a side, at a corner or across the gap, and no further" {
  unit = shaped(square(0.0, 0.0, 1.0))
  for (x, y) in [(1.0, 0.5), (1.0, 1.0), (1.009, 0.5), (0.5, -1.009), (1.007, 1.007)] {
    expect meet(unit, shaped(square(x, y, 1.0)))
  }

  for (x, y) in [(1.011, 0.5), (1.008, 1.008)] { expect not meet(unit, shaped(square(x, y, 1.0))) }
}

test "a district meets one that it's inside, unless it's in a hole" {
  county = shaped(square(0.0, 0.0, 9.0), [square(4.0, 4.0, 3.0)])
  expect meet(county, shaped(square(7.5, 5.0, 1.0)))
  expect meet(county, shaped(square(4.0, 5.0, 1.0)))
  expect not meet(county, shaped(square(5.0, 5.0, 1.0)))
}

test "districts that cross meet, though no corner is near" {
  expect meet(
    shaped(ring([(0.0, 0.0), (9.0, 9.0), (9.0, 8.0)])),
    shaped(ring([(0.0, 9.0), (9.0, 0.0), (8.0, 0.0)])),
  )
}

fn circle(x: F64, y: F64, radius: F64) -> Ring {
  List.filled_by(360, i => {
    angle = F64(i).to_radians()
    Point { x: x + radius * angle.cos(), y: y + radius * angle.sin() }
  })
}

type Offset = Int where -12 <= it <= 12
type Radius = Int where 1 <= it <= 8

test "circles meet just when their centers are near enough" (
  x: Offset,
  y: Offset,
  a: Radius,
  b: Radius,
) {
  expect meet(shaped(circle(0.0, 0.0, F64(a))), shaped(circle(F64(x), F64(y), F64(b))))
    == (x * x + y * y <= (a + b) * (a + b))
}

test "a chain runs through districts that have no pixel, and stops at one that has" {
  districts = [2.0, 0.0, 1.0, 3.0, 4.0, 6.0].map(x => shaped(square(x, 0.0, 1.0)))
  plots = Set.of([Plot { district: 4, polygon: 0 }])
  expect find_chains(districts, [0, 0, 0, 0, 1, 0, 0], 0.01)
    == [Chain { links: [1, 2, 3], plots }, Chain { links: [5], plots }, Chain { links: [6] }]
}
