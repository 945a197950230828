type Few = Int where 0 <= it <= 6

fn parsed(text: Str) -> List<Value>? { Breaks.parse(text).map(breaks => copy breaks.values) }

test "breaks are one to eight strictly rising numbers" {
  expect parsed("-2,0,4.5") == [-2.0, 0.0, 4.5]
  expect parsed("1e3") == [1000.0]
  expect parsed("1, 2") == [1.0, 2.0]
  expect parsed("1,2,3,4,5,6,7,8") is not none
  for text in ["", "1,", ",1", "2,4,4", "2,1", "-0,0", "nan", "1,inf", "1e999", "a", "1;2"] {
    expect parsed(text) is none
  }

  expect parsed("1,2,3,4,5,6,7,8,9") is none
}

fn by_people(rows: [(Size, Value?)]) -> List<Value> {
  districts =
    rows.map(((population, value)) => { District { name: "", population, polygons: [], value } })

  Breaks.by_people(districts).values
}

test "a tie goes to the lower value" {
  expect by_people([(10, 1.0), (20, 2.0), (10, 3.0), (20, 4.0), (40, 5.0)]) == [2.0, 4.0, 5.0]
}

test "there's no break unless two values differ" {
  expect by_people([]) == []
  expect by_people([(5, 6.0), (9, none), (1, 6.0)]) == []
  expect by_people([(5, -0.0), (5, 0.0)]) == []
}

test "if nobody lives where there's a value, every break ties" {
  expect by_people([(0, 3.0), (0, 1.0), (0, 2.0), (9, none)]) == [2.0]
}

test "there may be more people than an Int holds" {
  rows = List.filled_by(10_000, i => (Size(1_000_000_000_000_000), Value.of(F64(i))))
  expect by_people(rows) == [2000.0, 4000.0, 6000.0, 8000.0]
}

test "the breaks are those that the rule's own words give" (rows: List<(Few, Few?)>) {
  below = List.filled_by(8, limit => {
    rows.filter(row => row.1 is some(value) and value < limit).sum(row => Int(row.0))
  })

  present = Set.of(rows.filter_map(row => row.1)).keys().sorted()
  var expected = List<Value>()
  for fifths in 1..=4 {
    if present.size < 2 { break }
    best = present[1..].map(value => ((5 * below[value] - fifths * below[7]).abs(), value)).sorted()
    expected.push_unique(F64(best[0].1))
  }

  expect by_people(rows.map(row => (Size(row.0), row.1.map(value => Value(F64(value))))))
    == expected
}
