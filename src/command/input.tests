// Reading the districts, and refusing those that can't be drawn.
import csv
import tasks
import server/scenarios { run_command }
import ../cartogram { Cartogram }
import ../features { collection, strip }
import ../geojson
import ../main { Row, draw, expect_refusal, town_and_moor, with_input }

test "the scale and the properties can be chosen" with scenarios {
  with_input(collection(town_and_moor(), name: "id", population: "adults"), () => {
    run = run_command("in out --people-per-pixel 25 --name id --population adults")
    expect csv.decode<Row>(run.stdout, ',').map(row => row.quota) == [600, 200]
  })
}

test "a name can't run as a formula in a spreadsheet" with scenarios {
  expect draw([strip("=1+1", 10_000, 0, 10)]).lines[0].contains("'=1+1")
}

test "districts that can't be drawn are refused, and nothing is saved" with scenarios {
  (districts, message) = each(
    ("[]", "must be an object"),
    (collection([]), "nobody lives in any district"),
    (collection([strip("A", 0, 0, 1)]), "nobody lives in any district"),
    (collection([strip("A", 1, 0, 0)]), `"features[0].geometry": has no area`),
    (
      collection([strip("A", 1_000_000_000_000, 0, 1)]),
      "the picture would have over 2^30 pixels: raise --people-per-pixel",
    ),
  )

  expect_refusal(districts, "", 1, message)
}

// Changes one byte of a valid input, or truncates the input there.
test "damaged input doesn't crash or hang the program" (position: u16, new_byte: u8?) {
  var input = copy collection(town_and_moor()).bytes
  index = Int(position) % input.size
  if new_byte is some(byte) { input[index] = byte } else { input.truncate(index) }
  _ = tasks.isolated(limits: tasks.Limits { cpu: :total(10s), memory: 1 << 28 }, () => {
    districts = geojson.read_districts(input, geojson.Fields {}) catch _ { return 0 }
    var map = Cartogram.new(districts, 100.0) catch _ { return 0 }
    map.balance()
    map.csv(districts).size
  })
}
