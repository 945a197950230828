// These tests run the real main on a simulated machine.
import csv
import tasks
import server/scenarios { CommandResult, check_all_or_nothing, read_file_bytes, run_command }
import ./png_reader

// A district that's a rectangle from `west` to `east`, and 10 units high.
fn strip(name: Str, population: Int, west: Int, east: Int) -> Text {
  ring = "[[{west},0],[{east},0],[{east},10],[{west},10],[{west},0]]"
  properties = "\{\"name\":{json.quote(name)},\"population\":{population}}"
  "\{\"properties\":{properties},\"geometry\":\{\"type\":\"Polygon\",\"coordinates\":[{ring}]}}"
}

fn collection(features: [Text]) -> Text { `{"features":[` + features.join(",") + "]}" }

fn town_and_moor() -> Text {
  collection([strip("Town", 15_000, 0, 5), strip("Moor, North", 5000, 5, 20)])
}

// Runs a test's commands on a machine where the file "in" holds the districts.
fn with_input(districts: Str, scene: fn()) {
  scenarios.run(main, autostart: false, files: [("in", districts)], scene)
}

fn refusal(exit_code: u8, message: Str) -> CommandResult {
  CommandResult { exit_code, stderr: "cartogram: {message}\n" }
}

data Row { quota: Int, pixels: Int, surplus: Int, shortfall: Int, fill: Text, outline: Text }
Row is csv.Csv

// Checks a table against the picture in the file "out".
fn expect_table_matches_picture(printed: Str) {
  var counts = Map<Text, Int>()
  for row in png_reader.decode(read_file_bytes("out") else panic("no picture was saved")) {
    for color in row {
      if color != 0xffffff { counts.increment("#{Int(color).hex(6)}") }
    }
  }

  rows = csv.decode<Row>(printed, ',')
  expect rows.sum(row => row.quota) == counts.values().sum()
  for row in rows {
    expect row.pixels == (counts.get(row.fill) else 0) + (counts.get(row.outline) else 0)
    expect row.pixels == row.quota + row.surplus - row.shortfall
    expect min(row.surplus, row.shortfall) == 0
  }
}

test "a pixel stands for a hundred people" with scenarios {
  with_input(town_and_moor(), () => {
    run = run_command("in out")
    expect run.stdout.lines() == [
      "district,population,quota,pixels,surplus,shortfall,fill,outline",
      `Town,15000,150,150,0,0,"#e0a081","#804041"`,
      `"Moor, North",5000,50,50,0,0,"#80c1c0","#206180"`,
    ]

    expect_table_matches_picture(run.stdout)
  })
}

test "islands can't trade, and the table says what's left" with scenarios {
  with_input(collection([strip("Skerry", 15_000, 0, 5), strip("Main", 5000, 8, 23)]), () => {
    run = run_command("in out")
    rows = csv.decode<Row>(run.stdout, ',')
    expect rows.map(row => (row.surplus, row.shortfall)) == [(0, 100), (100, 0)]
    expect run.exit_code == 0
    expect_table_matches_picture(run.stdout)
  })
}

test "--no-trade shows the real shapes" with scenarios {
  with_input(town_and_moor(), () => {
    run = run_command("in out --no-trade")
    expect run.stdout.lines() == [
      "district,population,quota,pixels,surplus,shortfall,fill,outline",
      `Town,15000,150,50,0,100,"#e0a081","#804041"`,
      `"Moor, North",5000,50,150,100,0,"#80c1c0","#206180"`,
    ]

    expect_table_matches_picture(run.stdout)
  })
}

test "the scale and the properties can be chosen" with scenarios {
  with_input(town_and_moor().replace("name", "id").replace("population", "adults"), () => {
    run = run_command("in out --people-per-pixel 25 --name id --population adults")
    expect csv.decode<Row>(run.stdout, ',').map(row => row.quota) == [600, 200]
  })
}

test "--degrees narrows a map that's far from the equator" with scenarios {
  northern = collection([strip("A", 40_000, 0, 20)]).replace(",10]", ",65]").replace(",0]", ",55]")
  with_input(northern, () => {
    expect run_command("in out --degrees").exit_code == 0
    rows = png_reader.decode(read_file_bytes("out") else panic("no picture was saved"))
    expect rows.count(row => row.any(color => color != 0xffffff)) == 20
    expect rows[10].count(color => color != 0xffffff) == 20
  })
}

test "--degrees refuses coordinates that can't be degrees" with scenarios {
  with_input(town_and_moor().replace(",10]", ",91]"), () => {
    expect run_command("in out --degrees")
      == refusal(1, "a latitude is beyond a pole: leave out --degrees")
  })
}

test "a name can't run as a formula in a spreadsheet" with scenarios {
  with_input(collection([strip("=1+1", 10_000, 0, 10)]), () => {
    expect run_command("in out").stdout.contains("'=1+1")
  })
}

test "districts that can't be drawn are refused, and nothing is saved" with scenarios {
  (districts, message) = each(
    ("[]", "must be an object"),
    (collection([]), "nobody lives in any district"),
    (collection([strip("A", 0, 0, 1)]), "nobody lives in any district"),
    (collection([strip("A", 1, 0, 0)]), `"features[0].geometry": has no area`),
    (
      collection([strip("A", 1_000_000_000_000, 0, 1)]),
      "the picture would have over 2^30 pixels: raise --people-per-pixel",
    ),
  )

  with_input(districts, () => {
    expect run_command("in out") == refusal(1, message)
    expect read_file_bytes("out") is none
  })
}

test "a map with fewer pixels than districts is refused" with scenarios {
  with_input(town_and_moor(), () => {
    expect run_command("in out --people-per-pixel 100000")
      == refusal(1, "there are too few pixels for the districts: lower --people-per-pixel")
  })
}

test "a wrong command line is refused" with scenarios {
  with_input(town_and_moor(), () => {
    expect run_command("x out") == refusal(2, `"x": no such file or folder`)
    expect run_command("in x/out") == refusal(2, `"x/out": no such file or folder`)
    expect run_command("in in") == refusal(2, "the picture would overwrite the districts")
    for scale in ["0", "-1", "inf", "nan", "many"] {
      expect run_command("in out --people-per-pixel={scale}").exit_code == 2
    }
  })
}

test "whatever fails, the picture is saved whole or not at all" with scenarios {
  with_input(town_and_moor(), () => check_all_or_nothing("in out"))
}

// Changes one byte of a valid input, or truncates the input there.
test "damaged input doesn't crash or hang the program" (position: u16, new_byte: u8?) {
  var input = copy town_and_moor().bytes
  index = Int(position) % input.size
  if new_byte is some(byte) { input[index] = byte } else { input.truncate(index) }
  _ = tasks.isolated(limits: tasks.Limits { cpu: :total(10s), memory: 1 << 28 }, () => {
    districts = geojson.read_districts(input, geojson.Fields {}) catch _ { return 0 }
    var map = Cartogram.new(districts, 100.0) catch _ { return 0 }
    map.balance()
    map.csv(districts).size
  })
}
