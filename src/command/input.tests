// Reading the districts, and refusing those that can't be drawn.
import csv
import tasks
import server/scenarios { run_command }
import ../cartogram { Cartogram }
import ../features { band, collection, strip }
import ../geojson
import ../main { Row, draw, expect_refusal, land_size, town_and_moor, with_input }

test "the scale and the properties can be chosen" with scenarios {
  with_input(collection(town_and_moor(), name: "id", population: "adults"), () => {
    run = run_command("in out --people-per-pixel 25 --name id --population adults")
    expect csv.decode<Row>(run.stdout, ',').map(row => row.quota) == [600, 200]
  })
}

test "a name may be a number and a population a float, and other properties are ignored"
    with scenarios {
  first = band("unused", 1, 0, 20).with_property("code", "1207").with_property("adults", "150000.0")
  second = band("unused", 1, 20, 100)
    .with_property("code", `"Moor, North"`)
    .with_property("adults", "100000.0")
  map = draw([first, second], "--name code --population adults --people-per-pixel 25")
  expect land_size(map) == (100, 100)
  expect map.lines == [
    `1207,150000,6000,6000,0,0,"#e0a081","#804041"`,
    `"Moor, North",100000,4000,4000,0,0,"#80c1c0","#206180"`,
  ]
}

test "a population that isn't whole is refused" with scenarios {
  middle = band("Middle", 0, 20, 50).with_property("population", "1200.5")
  message = `"features[1].properties.population": must be a whole number from 0 to 10^15`
  expect_refusal(collection([band("West", 100_000, 0, 20), middle]), "", 1, message)
}

test "a name can't run as a formula in a spreadsheet" with scenarios {
  expect draw([strip("=1+1", 10_000, 0, 10)]).lines[0].contains("'=1+1")
}

test "districts that can't be drawn are refused, and nothing is saved" with scenarios {
  (districts, message) = each(
    ("[]", "must be an object"),
    (collection([]), "nobody lives in any district"),
    (collection([strip("A", 0, 0, 1)]), "nobody lives in any district"),
    (collection([strip("A", 1, 0, 0)]), `"features[0].geometry": has no area`),
    (
      collection([strip("A", 1_000_000_000_000, 0, 1)]),
      "the picture would have over 2^30 pixels: raise --people-per-pixel",
    ),
  )

  expect_refusal(districts, "", 1, message)
}

// Changes one byte of a valid input, or truncates the input there.
test "damaged input doesn't crash or hang the program" (position: u16, new_byte: u8?) {
  var input = copy collection(town_and_moor()).bytes
  index = Int(position) % input.size
  if new_byte is some(byte) { input[index] = byte } else { input.truncate(index) }
  _ = tasks.isolated(limits: tasks.Limits { cpu: :total(10s), memory: 1 << 28 }, () => {
    districts = geojson.read_districts(input, geojson.Fields {}) catch _ { return 0 }
    var map = Cartogram.new(districts, 100.0) catch _ { return 0 }
    map.balance()
    map.csv(districts).size
  })
}
