// Sorts the districts into classes by their values, and gives each class a color.
import ./breaks { Breaks, max_breaks }
import ./district { District, Value }
import ./png { Color }

// What the key says of a class. A range includes its lower end, and not its upper one.
pub type Range = only(Value) | under(Value) | between(Value, Value) | at_least(Value) | no_data

pub fn Range.holds(self, value: Value?) -> Bool {
  number = value else return self is :no_data
  match self {
    :only(single) => number == single
    :under(high) => number < high
    :between(low, high) => low <= number < high
    :at_least(low) => low <= number
    :no_data => false
  }
}

pub data Class { range: Range, color: Color, people: i128 }

// The classes run from low to high, and then "no data" if any district has none. `class_of` gives
// each district's position among them.
pub type Shading {
  pub readonly property: Text,
  pub readonly classes: List<Class>,
  pub readonly class_of: List<Size>,
}

// Rule 11 of NOTES.md: just one class's range holds each district's value, and the district is in
// that class. No two classes have one color, and each has the people that its range holds.
pub spec fn Shading.is_true_of(self, districts: [District]) -> Bool {
  @class_of.size == districts.size
    and (every at in @class_of { at < @classes.size })
    and (every i, district in districts {
      every at, class in @classes { class.range.holds(district.value) == (at == @class_of[i]) }
    })
    and (every later in 0..@classes.size {
      every earlier in 0..later { @classes[earlier].color != @classes[later].color }
    })
    and (every class in @classes { class.people == people_in(class.range, districts) })
    and @classes.sum(class => class.people) == districts.sum(district => district.population)
}

spec fn people_in(range: Range, districts: [District]) -> Int {
  districts.sum(district => if range.holds(district.value) { district.population } else { 0 })
}

pub type NoValues { pub property: Text }

const no_data_color: Color = 0xbebebe

// With no breaks given, the classes hold about equal numbers of people.
pub fn Shading.new(property: Str, districts: [District], given: Breaks?) -> Shading {
  require if given is some(chosen) { chosen.values.size > 0 }
  claim fails == districts.all(district => district.value is none)
  claim if succeeds { result.is_true_of(districts) }

  some_value = districts.filter_map(district => district.value).first()
    else fail NoValues { property }
  breaks = given else Breaks.by_people(districts)
  count = breaks.values.size + 1
  var classes = List.filled_by(count, i => {
    Class { range: range(breaks, i, some_value), color: blue(i, count), people: 0 }
  })

  if districts.any(district => district.value is none) {
    classes.push(Class { range: :no_data, color: no_data_color, people: 0 })
  }

  class_of = districts.map(district => position(breaks, district.value))
  spec unpeopled = classes
  for i, district in districts {
    invariant every at, class in classes {
      class.range == unpeopled[at].range
        and class.color == unpeopled[at].color
        and class.people == people_in(unpeopled[at].range, districts[..i])
    }

    invariant classes.sum(class => class.people) == districts[..i].sum(each => each.population)

    classes[class_of[i]].people += district.population
  }

  Shading { property, classes, class_of }
}

// Returns a district's class as the table gives it: counted from 1, and empty for no data.
pub fn Shading.cell(self, district: Int) -> Text {
  at = @class_of[district]
  if @classes[at].range is :no_data { "" } else { "{at + 1}" }
}

fn position(breaks: Breaks, value: Value?) -> Size {
  claim (value is none) == (result == breaks.values.size + 1) and result <= breaks.values.size + 1
  claim if value is some(number) {
    every at, each in breaks.values { (each <= number) == (at < result) }
  }

  number = value else return breaks.values.size + 1
  breaks.values.count(each => each <= number)
}

// There are no breaks only if every district that has a value has the same one.
fn range(breaks: Breaks, position: Int, some_value: Value) -> Range {
  match (breaks.values.get(position - 1), breaks.values.get(position)) {
    (none, none) => :only(some_value)
    (none, some(high)) => :under(high)
    (some(low), some(high)) => :between(low, high)
    (some(low), none) => :at_least(low)
  }
}

// Green stays halfway between red and blue, so the hue doesn't change. A lone class is a mid blue.
fn blue(position: Int, count: Int) -> Color {
  require 0 <= position < count <= max_breaks + 1

  step = if count == 1 { 8 } else { 24 * position / (count - 1) }
  Color(0xd2e6fa - step * 0x080604)
}
