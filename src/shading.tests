import ./district

type Few = Int where -3 <= it <= 6

fn districts_with(rows: [(Size, Value?)]) -> List<District> {
  rows.map(((population, value)) => District { name: "", population, polygons: [], value })
}

fn key(shading: Shading) -> List<(Range, i128)> {
  shading.classes.map(class => (class.range, class.people))
}

test "a value at a break is in the class above it, and a class may be empty" {
  districts = districts_with([(1, -3.5), (2, -2.0), (4, 4.5), (8, none), (16, -0.0)])
  shading = Shading.new("rate", districts, Breaks.parse("-2,0,1,4.5"))
  expect shading.class_of == [0, 1, 4, 5, 2]
  expect key(shading) == [
    (:under(-2.0), 1),
    (:between(-2.0, 0.0), 2),
    (:between(0.0, 1.0), 16),
    (:between(1.0, 4.5), 0),
    (:at_least(4.5), 4),
    (:no_data, 8),
  ]
}

test "equal values make one class, and there's no data even where nobody lives" {
  shading = Shading.new("rate", districts_with([(0, none), (3, 6.0), (4, 6.0)]), none)
  expect key(shading) == [(:only(6.0), 7), (:no_data, 0)]
}

test "a property needs a value somewhere" {
  expect Shading.new("rate", districts_with([(1, none)]), Breaks.parse("1")) fails NoValues { .. }
}

test "the classes are of one hue, and each is plainly darker than the last" {
  count = each(1..=9)
  shades = List.filled_by(count, i => blue(i, count).be_bytes())
  for i, [_, red, green, blue] in shades {
    expect red < green and green - red == blue - green
    if i > 0 { expect shades[i - 1][2] - green >= 18 }
  }
}

test "just one class holds each district, and has its people" (
  rows: List<(u8, Few?)>,
  first: Few,
  given: List<Few>,
) {
  values = [(u8(1), some(first))] + rows
  districts = districts_with(values.map(row => (Size(row.0), row.1.map(n => Value(F64(n))))))
  breaks = Breaks.parse(Set.of(given).keys().sorted().map(n => "{n}").join(","))
  shading = Shading.new("rate", districts, breaks)
  for at, class in shading.classes {
    for i, district in districts {
      expect class.range.holds(district.value) == (shading.class_of[i] == at)
    }

    expect class.people
      == districts.filter(each => class.range.holds(each.value)).sum(each => i128(each.population))
  }
}
