// The values at which one class ends and the next begins.
import ./district { District, Value }

pub const max_breaks = 8

pub type Breaks { pub readonly values: List<Value> }
  claim @values.size <= max_breaks and are_rising(@values)

spec fn are_rising(values: [Value]) -> Bool {
  every later in 0..values.size {
    every earlier in 0..later { values[earlier] < values[later] }
  }
}

// Reads one to eight rising numbers, such as "-2,0,4.5".
pub fn Breaks.parse(text: Str) -> Breaks? {
  var values = List<Value>()
  for word in text.split(',') {
    value = try Value.of(try word.trim().to_float())
    if values.size == max_breaks or values.any(earlier => earlier >= value) { return none }
    values.push(value)
  }

  Breaks { values }
}

// A value that could be a break, and the people in the districts below it.
type Candidate { value: Value, people_below: i128 }

// Returns the breaks that come nearest to putting a fifth of the people in each class. There are
// none if all the values are equal.
pub fn Breaks.by_people(districts: [District]) -> Breaks {
  claim if result.values.size == 0 {
    every a in districts {
      every b in districts { a.value is none or b.value is none or a.value == b.value }
    }
  }

  ranked = districts
    .filter_map(district => district.value.map(value => (value, district.population)))
    .sorted_by(((value, _)) => value)
  var candidates = List<Candidate>(), people: i128 = 0
  for i, (value, population) in ranked {
    invariant candidates.size > 0 or every earlier in ranked[..i] { earlier.0 == ranked[0].0 }

    if i > 0 and ranked[i - 1].0 < value {
      candidates.push(Candidate { value, people_below: people })
    }

    people += population
  }

  var values = List<Value>()
  for fifths in 1..5 {
    // In a tie this takes the first, which is the lower.
    nearest = candidates.min_by(each => (5 * each.people_below - fifths * people).abs()) else break
    if values.all(earlier => earlier < nearest.value) { values.push(nearest.value) }
  }

  Breaks { values }
}
