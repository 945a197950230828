// These tests run the real main on a simulated machine.
import csv
import tasks
import server/scenarios { CommandResult, check_all_or_nothing, read_file_bytes, run_command }
import ./district { Ring }
import ./features { Feature, band, collection, feature, rectangles, strip }
import ./figures { parse_ring, ring, square }
import ./grid { Grid, Label, water }
import ./plain
import ./png_reader
import ./svg_reader

fn town_and_moor() -> List<Feature> {
  [strip("Town", 15_000, 0, 5), strip("Moor, North", 5000, 5, 20)]
}

// Runs a test's commands on a machine where the file "in" holds the districts.
fn with_input(districts: Str, scene: fn()) {
  scenarios.run(main, autostart: false, files: [("in", districts)], scene)
}

fn refusal(exit_code: u8, message: Str) -> CommandResult {
  CommandResult { exit_code, stderr: "cartogram: {message}\n" }
}

fn expect_refusal(districts: Str, options: Str, exit_code: u8, message: Str) {
  with_input(districts, () => {
    expect run_command("in out {options}") == refusal(exit_code, message)
    expect read_file_bytes("out") is none and read_file_bytes("sheet") is none
    expect scenarios.read_file("in") == districts
  })
}

data Row { quota: Int, pixels: Int, surplus: Int, shortfall: Int, fill: Text, outline: Text }
Row is csv.Csv

const header = "district,population,quota,pixels,surplus,shortfall,fill,outline"

// What one run printed and saved.
data Drawing {
  features: List<Feature>,
  is_traded: Bool,

  // The table after its header, as it's printed and as it's read.
  lines: List<Text>,
  rows: List<Row>,

  // The picture, as it's saved and as it's read.
  png: List<u8>,
  grid: Grid,

  // This is the file "sheet", if the options saved one.
  sheet: Text?,
}

// Runs the command, and checks what has to hold of every map: that the table matches the picture,
// and that any trading has kept the rules and the colors.
fn draw(features: [Feature], options: Str = "") -> Drawing {
  var printed = "", png = List<u8>(), sheet: Text? = none
  with_input(collection(features), () => {
    run = run_command("in out {options}")
    expect run.exit_code == 0
    printed = run.stdout
    png = read_file_bytes("out") else panic("no picture was saved")
    sheet = scenarios.read_file("sheet")
  })

  (lines, rows) = (printed.lines().map(line => Text(line)), csv.decode<Row>(printed, ','))
  expect lines[0] == if options.contains("--shade") { header + ",class" } else { header }
  (grid, is_traded) = (read_picture(png, rows), not options.contains("--no-trade"))
  expect_table_matches_picture(rows, grid)
  if is_traded {
    real = draw(features, "{options} --no-trade")
    expect plain.keeps_the_rules(real.grid, grid)
    expect rows.map(row => (row.fill, row.outline)) == real.rows.map(row => (row.fill, row.outline))
  }

  Drawing { features, is_traded, lines: lines[1..], rows, png, grid, sheet }
}

// Each district's label is the number of the row that has its colors.
fn read_picture(png: [u8], rows: [Row]) -> Grid {
  var labels = Map<Text, Label>()
  labels["#ffffff"] = water
  for i, row in rows {
    for color in [row.fill, row.outline] { labels[color] = Label(i + 1) }
  }

  colors = png_reader.decode(png)
  pixels = colors.flat_map(line => line.map(color => {
    labels.get("#{Int(color).hex(6)}") else panic("a color isn't in the table")
  }))

  Grid { width: colors[0].size, height: colors.size, labels: pixels }
}

fn expect_table_matches_picture(rows: [Row], grid: Grid) {
  var counts = List.filled(rows.size + 1, 0)
  for label in grid.labels { counts[label] += 1 }
  expect rows.sum(row => row.quota) == counts[1..].sum()
  for i, row in rows {
    expect row.pixels == counts[i + 1]
    expect row.pixels == row.quota + row.surplus - row.shortfall
    expect min(row.surplus, row.shortfall) == 0
  }
}

test "a pixel stands for a hundred people" with scenarios {
  expect draw(town_and_moor()).lines == [
    `Town,15000,150,150,0,0,"#e0a081","#804041"`,
    `"Moor, North",5000,50,50,0,0,"#80c1c0","#206180"`,
  ]
}

test "a pixel stands for a hundred people where a town is drawn over its county" with scenarios {
  map = draw([strip("County", 500_000, 0, 10), strip("Town", 500_000, 0, 5)])
  expect map.rows.all(row => (row.quota - 5000).abs() <= 100)
}

test "islands can't trade, and the table says what's left" with scenarios {
  map = draw([strip("Skerry", 15_000, 0, 5), strip("Main", 5000, 8, 23)])
  expect map.rows.map(row => (row.surplus, row.shortfall)) == [(0, 100), (100, 0)]
}

test "--no-trade shows the real shapes" with scenarios {
  expect draw(town_and_moor(), "--no-trade").lines == [
    `Town,15000,150,50,0,100,"#e0a081","#804041"`,
    `"Moor, North",5000,50,150,100,0,"#80c1c0","#206180"`,
  ]
}

test "the scale and the properties can be chosen" with scenarios {
  with_input(collection(town_and_moor(), name: "id", population: "adults"), () => {
    run = run_command("in out --people-per-pixel 25 --name id --population adults")
    expect csv.decode<Row>(run.stdout, ',').map(row => row.quota) == [600, 200]
  })
}

test "--degrees narrows a map that's far from the equator" with scenarios {
  grid = draw([rectangles("A", 40_000, [[0.0, 55.0, 20.0, 65.0]])], "--degrees").grid
  rows = grid.labels.chunks(grid.width).list()
  expect rows.count(row => row.any(label => label != water)) == 20
  expect rows[10].count(label => label != water) == 20
}

test "--degrees keeps a country whole across the 180th meridian" with scenarios {
  map = draw([strip("West", 10_000, 170, 180), strip("East", 30_000, -180, -170)], "--degrees")
  expect map.rows.map(row => (row.surplus, row.shortfall)) == [(0, 0), (0, 0)]
  expect map.grid.columns() == 29
}

test "--degrees refuses coordinates that can't be degrees" with scenarios {
  districts = collection([rectangles("A", 20_000, [[0.0, 0.0, 20.0, 91.0]])])
  expect_refusal(districts, "--degrees", 1, "a latitude is beyond a pole: leave out --degrees")
}

test "a name can't run as a formula in a spreadsheet" with scenarios {
  expect draw([strip("=1+1", 10_000, 0, 10)]).lines[0].contains("'=1+1")
}

test "districts that can't be drawn are refused, and nothing is saved" with scenarios {
  (districts, message) = each(
    ("[]", "must be an object"),
    (collection([]), "nobody lives in any district"),
    (collection([strip("A", 0, 0, 1)]), "nobody lives in any district"),
    (collection([strip("A", 1, 0, 0)]), `"features[0].geometry": has no area`),
    (
      collection([strip("A", 1_000_000_000_000, 0, 1)]),
      "the picture would have over 2^30 pixels: raise --people-per-pixel",
    ),
  )

  expect_refusal(districts, "", 1, message)
}

test "a map with fewer pixels than districts is refused" with scenarios {
  message = "there are too few pixels for the districts: lower --people-per-pixel"
  expect_refusal(collection(town_and_moor()), "--people-per-pixel 100000", 1, message)
}

test "a wrong command line is refused" with scenarios {
  with_input(collection(town_and_moor()), () => {
    expect run_command("x out") == refusal(2, `"x": no such file or folder`)
    expect run_command("in x/out") == refusal(2, `"x/out": no such file or folder`)
    expect run_command("in in") == refusal(2, "the picture would overwrite the districts")
    for scale in ["0", "-1", "inf", "nan", "many"] {
      expect run_command("in out --people-per-pixel={scale}").exit_code == 2
    }
  })
}

test "whatever fails, the picture is saved whole or not at all" with scenarios {
  with_input(collection(town_and_moor()), () => check_all_or_nothing("in out"))
}

// Changes one byte of a valid input, or truncates the input there.
test "damaged input doesn't crash or hang the program" (position: u16, new_byte: u8?) {
  var input = copy collection(town_and_moor()).bytes
  index = Int(position) % input.size
  if new_byte is some(byte) { input[index] = byte } else { input.truncate(index) }
  _ = tasks.isolated(limits: tasks.Limits { cpu: :total(10s), memory: 1 << 28 }, () => {
    districts = geojson.read_districts(input, geojson.Fields {}) catch _ { return 0 }
    var map = Cartogram.new(districts, 100.0) catch _ { return 0 }
    map.balance()
    map.csv(districts).size
  })
}

// Each ward is a population and a ring.
fn with_city(take country: Feature, wards: [(Int, Ring)]) -> List<Feature> {
  [country] + List.filled_by(wards.size, i => feature("Ward {i + 1}", wards[i].0, wards[i].1))
}

fn square_wards(x: F64, y: F64, side: F64, populations: [Int]) -> List<(Int, Ring)> {
  across = populations.size.isqrt()
  List.filled_by(populations.size, i => {
    (populations[i], square(x + side * F64(i % across), y + side * F64(i / across), side))
  })
}

fn inland_city(country_population: Int, width: F64, wards: [(Int, Ring)]) -> List<Feature> {
  site = square(48.0, 48.0, width)
  with_city(feature("Country", country_population, square(0.0, 0.0, 100.0), [site]), wards)
}

fn nine_wards() -> List<Feature> {
  inland_city(820_000, 3.0, square_wards(48.0, 48.0, 1.0, List.filled(9, 20_000)))
}

// Checks that each district ends in one piece, with a pixel for every hundred people.
fn expect_exact(features: [Feature]) {
  map = draw(features)
  expect map.rows.map(row => (row.quota, row.pixels))
    == features.map(district => (district.population / 100, district.population / 100))
  for i in 0..features.size { expect plain.pieces(map.grid, Label(i + 1)) == 1 }
}

test "a city of 3 by 3 wards of one pixel comes out exact" with scenarios {
  expect_exact(nine_wards())
}

test "a city of 5 by 5 wards of one pixel comes out exact" with scenarios {
  expect_exact(inland_city(500_000, 5.0, square_wards(48.0, 48.0, 1.0, List.filled(25, 20_000))))
}

test "a city of 16 wards within one pixel comes out exact" with scenarios {
  populations = List.filled_by(16, i => 10_000 + 2000 * i)
  expect_exact(inland_city(600_000, 1.0, square_wards(48.0, 48.0, 0.25, populations)))
}

test "a city of 10 by 10 small tracts comes out exact" with scenarios {
  country = feature("Country", 760_000, square(0.0, 0.0, 100.0), [square(45.0, 45.0, 10.0)])
  tracts = square_wards(45.0, 45.0, 1.0, List.filled(100, 2400))
  expect_exact(with_city(country, tracts))
}

test "a city on the coast comes out exact" with scenarios {
  coast = parse_ring("0,0 48,0 48,4 52,4 52,0 100,0 100,100 0,100")
  wards = square_wards(48.0, 0.0, 1.0, List.filled(16, 20_000))
  expect_exact(with_city(feature("Country", 680_000, coast), wards))
}

test "a city of irregular wards comes out exact" with scenarios {
  wards: List<(Int, Str)> = [
    (20300, "51.202,51.02 50.038,51.774 49.626,50.965 50.998,50.318"),
    (34800, "52,51.447 52,52 50.972,52 51.301,51.094"),
    (20500, "51.301,51.094 50.972,52 50.035,52 50.038,51.774 51.202,51.02"),
    (39500, "48.701,50.717 48,50.67 48,49.37 48.939,49.31 49.198,49.83 49.052,50.522"),
    (
      19200,
      "52,49.5 52,51.447 51.301,51.094 51.202,51.02 50.998,50.318 51.109,49.729 51.67,49.526",
    ),
    (37300, "51.272,48 52,48 52,49.5 51.67,49.526 51.592,49.3"),
    (19200, "49.025,48 49.57,48 50.608,49.285 50.669,49.494 49.198,49.83 48.939,49.31"),
    (22400, "50.998,50.318 49.626,50.965 49.052,50.522 49.198,49.83 50.669,49.494 51.109,49.729"),
    (23000, "48,48 49.025,48 48.939,49.31 48,49.37"),
    (39600, "50.035,52 48.494,52 48.701,50.717 49.052,50.522 49.626,50.965 50.038,51.774"),
    (20000, "50.852,48.185 51.592,49.3 51.67,49.526 51.109,49.729 50.669,49.494 50.608,49.285"),
    (28800, "50.865,48 51.272,48 51.592,49.3 50.852,48.185"),
    (37400, "49.57,48 50.865,48 50.852,48.185 50.608,49.285"),
    (32300, "48.701,50.717 48.494,52 48,52 48,50.67"),
  ]

  expect_exact(
    inland_city(605_700, 4.0, wards.map(((people, corners)) => (people, parse_ring(corners))))
  )
}

test "--no-trade leaves a city's wards at one pixel" with scenarios {
  expect draw(nine_wards(), "--no-trade").lines == [
    `Country,820000,8200,9991,1791,0,"#e0a081","#804041"`,
    `Ward 1,20000,200,1,0,199,"#80c1c0","#206180"`,
    `Ward 2,20000,200,1,0,199,"#e0c181","#806141"`,
    `Ward 3,20000,200,1,0,199,"#a1a0c0","#414080"`,
    `Ward 4,20000,200,1,0,199,"#a1c081","#416041"`,
    `Ward 5,20000,200,1,0,199,"#e1a1c0","#814180"`,
    `Ward 6,20000,200,1,0,199,"#c1e181","#618141"`,
    `Ward 7,20000,200,1,0,199,"#80a0c2","#204082"`,
    `Ward 8,20000,200,1,0,199,"#80c0c3","#206083"`,
    `Ward 9,20000,200,1,0,199,"#e0c182","#806142"`,
  ]
}

test "a city that's alone on an island can't grow" with scenarios {
  coast = parse_ring("0,0 97,0 97,3 100,3 100,100 0,100")
  wards = square_wards(102.0, 48.0, 1.0, List.filled(9, 20_000))
  features = with_city(feature("Country", 820_000, coast), wards)
  map = draw(features)
  expect map.grid == draw(features, "--no-trade").grid
  expect map.lines == [
    `Country,820000,8200,9991,1791,0,"#e0a081","#804041"`,
    `Ward 1,20000,200,1,0,199,"#80c1c0","#206180"`,
    `Ward 2,20000,200,1,0,199,"#e0c181","#806141"`,
    `Ward 3,20000,200,1,0,199,"#a1a0c0","#414080"`,
    `Ward 4,20000,200,1,0,199,"#a1c081","#416041"`,
    `Ward 5,20000,200,1,0,199,"#e1a1c0","#814180"`,
    `Ward 6,20000,200,1,0,199,"#c1e181","#618141"`,
    `Ward 7,20000,200,1,0,199,"#80a0c2","#204082"`,
    `Ward 8,20000,200,1,0,199,"#e0a083","#804043"`,
    `Ward 9,20000,200,1,0,199,"#80c1c2","#206182"`,
  ]
}

test "a harbor that covers no pixel's center is put on its coast" with scenarios {
  country = rectangles("Country", 980_000, [[0.0, 0.0, 100.0, 100.0]])
  expect draw([country, rectangles("Harbor", 20_000, [[100.0, 50.1, 104.0, 50.3]])]).lines == [
    `Country,980000,9801,9801,0,0,"#e0a081","#804041"`,
    `Harbor,20000,200,200,0,0,"#80c1c0","#206180"`,
  ]
}

test "a pier reaches the coast through another that comes later in the input" with scenarios {
  outer = rectangles("Outer Pier", 20_000, [[106.0, 50.1, 112.0, 50.2]])
  inner = rectangles("Inner Pier", 20_000, [[100.0, 50.1, 106.0, 50.2]])
  expect draw([outer, inner, rectangles("Country", 960_000, [[0.0, 0.0, 100.0, 100.0]])]).lines == [
    `Outer Pier,20000,200,200,0,0,"#e0a081","#804041"`,
    `Inner Pier,20000,200,200,0,0,"#80c1c0","#206180"`,
    `Country,960000,9602,9602,0,0,"#e0c181","#806141"`,
  ]
}

test "a quay is put on the island that it borders, though the mainland is nearer" with scenarios {
  mainland = rectangles("Mainland", 900_000, [[0.0, 0.0, 90.0, 100.0]])
  isle = rectangles("Isle", 80_000, [[100.0, 0.0, 110.0, 100.0]])
  quay = parse_ring("91,50.15 92,50.1 100,50.1 100,50.3 92,50.3 91,50.25 91,50.15")
  expect draw([mainland, isle, feature("Quay", 20_000, quay)]).lines == [
    `Mainland,900000,9001,9000,0,1,"#e0a081","#804041"`,
    `Isle,80000,800,801,1,0,"#80c1c0","#206180"`,
    `Quay,20000,200,200,0,0,"#e0c181","#806141"`,
  ]
}

test "a real islet stays an islet" with scenarios {
  country = rectangles("Country", 980_000, [[0.0, 0.0, 100.0, 100.0]])
  expect draw([country, rectangles("Skerry", 20_000, [[102.0, 50.1, 104.0, 50.3]])]).lines == [
    `Country,980000,9801,10000,199,0,"#e0a081","#804041"`,
    `Skerry,20000,200,1,0,199,"#80c1c0","#206180"`,
  ]
}

test "a small town pays only its part of its empty neighbor's surplus" with scenarios {
  map = draw([
    rectangles("West", 490_000, [[0.0, 0.0, 70.0, 100.0]]),
    rectangles("Park", 0, [[70.0, 0.0, 80.0, 100.0]]),
    rectangles("East", 490_000, [[80.0, 0.0, 100.0, 90.0]]),
    rectangles("Town", 20_000, [[80.0, 90.0, 100.0, 100.0]]),
  ])

  rows = map.rows
  expect rows.map(row => row.quota) == [4900, 0, 4900, 200]
  expect rows[3].pixels == 198
  expect rows[1].pixels <= 110 and (rows[0].pixels - rows[2].pixels).abs() <= 1
}

test "neighbors that share an island come out exact" with scenarios {
  a = rectangles("A", 760_000, [[0.0, 0.0, 20.0, 100.0]])
  b = rectangles("B", 180_000, [[20.0, 0.0, 25.0, 100.0], [95.0, 0.0, 130.0, 50.0]])
  c = rectangles("C", 60_000, [[25.0, 0.0, 80.0, 100.0], [90.0, 0.0, 95.0, 50.0]])
  expect draw([a, b, c]).lines == [
    `A,760000,7600,7600,0,0,"#e0a081","#804041"`,
    `B,180000,1800,1800,0,0,"#80c1c0","#206180"`,
    `C,60000,600,600,0,0,"#e0c181","#806141"`,
  ]
}

test "so do neighbors that have half of an island each" with scenarios {
  a = rectangles("A", 700_000, [[0.0, 0.0, 40.0, 100.0]])
  b = rectangles("B", 150_000, [[40.0, 0.0, 45.0, 100.0], [110.0, 0.0, 130.0, 50.0]])
  c = rectangles("C", 150_000, [[45.0, 0.0, 80.0, 100.0], [90.0, 0.0, 110.0, 50.0]])
  expect draw([a, b, c]).lines == [
    `A,700000,7000,7000,0,0,"#e0a081","#804041"`,
    `B,150000,1500,1500,0,0,"#80c1c0","#206180"`,
    `C,150000,1500,1500,0,0,"#e0c181","#806141"`,
  ]
}

// Checks that the picture is the one that's saved without a sheet, and returns the sheet.
fn sheet_of(map: Drawing) -> Text {
  expect map.png == draw(map.features, if map.is_traded { "" } else { "--no-trade" }).png
  map.sheet else panic("no sheet was saved")
}

test "a sheet has a path for each district, with its pieces and holes" with scenarios {
  ayr = rectangles(
    "Ayr & <Bute>",
    700_000,
    [[0.0, 0.0, 90.0, 100.0], [95.0, 0.0, 105.0, 100.0]],
    holes: [square(40.0, 40.0, 10.0)],
  )
  map = draw([ayr, rectangles("Århus", 300_000, [[40.0, 40.0, 50.0, 50.0]])], "--sheet sheet")
  expect map.lines == [
    `Ayr & <Bute>,700000,7000,7000,0,0,"#e0a081","#804041"`,
    `Århus,300000,3000,3000,0,0,"#80c1c0","#206180"`,
  ]

  sheet = sheet_of(map)
  expect svg_reader.elements(sheet, "districts", "path").map(path => path.at("d").count("M"))
    == [3, 1]
  expect svg_reader.fills(sheet, "districts", "path") == ["#e0a081", "#80c1c0"]
  expect svg_reader.tooltips(sheet)
    == ["Ayr &amp; &lt;Bute&gt;: 700,000 people", "Århus: 300,000 people"]
  expect svg_reader.texts(sheet, "labels") == ["Ayr &amp; &lt;Bute&gt;", "Århus"]
}

test "a sheet that's another file, or can't be saved, is refused" with scenarios {
  (path, message) = each(
    ("in", "--sheet would overwrite the districts"),
    ("out", "--sheet would overwrite the picture"),
    ("./out", "--sheet would overwrite the picture"),
    ("x/sheet", `"x/sheet": no such file or folder`),
  )

  expect_refusal(collection(town_and_moor()), "--sheet {path}", 2, message)
}

// Each row is a name, a population, the west and east of a band 100 units high, and the JSON of a
// rate, or "" to leave that out.
fn bands(rows: [(Str, Int, Int, Int, Str)]) -> List<Feature> {
  rows.map(((name, population, west, east, rate)) => {
    district = band(name, population, west, east)
    if rate == "" { district } else { district.with_property("rate", rate) }
  })
}

test "given breaks sort the districts into classes" with scenarios {
  features = bands([
    ("Fell", 100_000, 0, 20, "-3.5"),
    ("Moor", 150_000, 20, 30, "-2"),
    ("Vale", 250_000, 30, 50, "4.49"),
    ("Port", 200_000, 50, 60, "4.5"),
    ("Fen", 200_000, 60, 80, "null"),
    ("Wold", 100_000, 80, 100, ""),
  ])

  map = draw(features, "--sheet sheet --shade rate --breaks -2,0,4.5")
  expect map.lines == [
    `Fell,100000,1000,1000,0,0,"#e0a081","#804041",1`,
    `Moor,150000,1500,1500,0,0,"#80c1c0","#206180",2`,
    `Vale,250000,2500,2500,0,0,"#e0c181","#806141",3`,
    `Port,200000,2000,2000,0,0,"#a1a0c0","#414080",4`,
    `Fen,200000,2000,2000,0,0,"#a1c081","#416041",`,
    `Wold,100000,1000,1000,0,0,"#e1a1c0","#814180",`,
  ]

  sheet = sheet_of(map)
  expect svg_reader.fills(sheet, "districts", "path")
    == ["#d2e6fa", "#92b6da", "#5286ba", "#12569a", "#bebebe", "#bebebe"]
  expect svg_reader.tooltips(sheet)[2] == "Vale: 250,000 people, rate: 4.49"
  expect svg_reader.tooltips(sheet)[4] == "Fen: 200,000 people, rate: no data"
  expect svg_reader.fills(sheet, "labels", "text")
    == ["#000000", "#000000", "#000000", "#ffffff", "#000000", "#000000"]
  expect svg_reader.fills(sheet, "key", "rect")
    == ["#d2e6fa", "#92b6da", "#5286ba", "#12569a", "#bebebe", "none"]
  expect svg_reader.texts(sheet, "key") == [
    "rate",
    "under -2: 100,000 people",
    "-2 to under 0: 150,000 people",
    "0 to under 4.5: 250,000 people",
    "4.5 or more: 200,000 people",
    "no data: 300,000 people",
    "the area of 20,000 people",
  ]
}

test "without breaks, classes hold about equal numbers of people" with scenarios {
  features = bands([
    ("A", 250_000, 0, 20, "10"),
    ("B", 60_000, 20, 30, "3.25"),
    ("C", 120_000, 30, 40, "1.5"),
    ("D", 200_000, 40, 60, "null"),
    ("E", 180_000, 60, 70, "12"),
    ("F", 80_000, 70, 80, "2"),
    ("G", 40_000, 80, 90, "7"),
    ("H", 70_000, 90, 100, "3.25"),
  ])

  map = draw(features, "--sheet sheet --shade rate")
  expect map.lines == [
    `A,250000,2500,2500,0,0,"#e0a081","#804041",4`,
    `B,60000,600,600,0,0,"#80c1c0","#206180",2`,
    `C,120000,1200,1200,0,0,"#e0c181","#806141",1`,
    `D,200000,2000,2000,0,0,"#a1a0c0","#414080",`,
    `E,180000,1800,1800,0,0,"#a1c081","#416041",5`,
    `F,80000,800,800,0,0,"#e1a1c0","#814180",2`,
    `G,40000,400,400,0,0,"#c1e181","#618141",3`,
    `H,70000,700,700,0,0,"#80a0c2","#204082",2`,
  ]

  _ = sheet_of(map)
}

test "a city with most of the people leaves two classes, under --no-trade" with scenarios {
  features = bands([
    ("Fell", 50_000, 0, 25, "1"),
    ("Moor", 50_000, 25, 50, "2"),
    ("Vale", 50_000, 50, 75, "3"),
    ("City", 850_000, 75, 100, "4"),
  ])

  map = draw(features, "--sheet sheet --shade rate --no-trade")
  expect map.lines == [
    `Fell,50000,500,2500,2000,0,"#e0a081","#804041",1`,
    `Moor,50000,500,2500,2000,0,"#80c1c0","#206180",1`,
    `Vale,50000,500,2500,2000,0,"#e0c181","#806141",1`,
    `City,850000,8500,2500,0,6000,"#a1a0c0","#414080",2`,
  ]

  sheet = sheet_of(map)
  expect not sheet.contains("url(#hatch)")
  expect svg_reader.texts(sheet, "key")
    == ["rate", "under 4: 150,000 people", "4 or more: 850,000 people"]
}

test "a crowded isle is hatched, and equal values are one class" with scenarios {
  map = draw(
    bands([("Mainland", 850_000, 0, 90, "6"), ("Isle", 150_000, 100, 110, "6.0")]),
    "--sheet sheet --shade rate",
  )
  expect map.lines == [
    `Mainland,850000,8500,9000,500,0,"#e0a081","#804041",1`,
    `Isle,150000,1500,1000,0,500,"#80c1c0","#206180",1`,
  ]

  sheet = sheet_of(map)
  expect svg_reader.elements(sheet, "hatching", "path").map(path => path.at("d"))
    == [svg_reader.elements(sheet, "districts", "path")[1].at("d")]
  expect svg_reader.texts(sheet, "key")
    == ["rate", "exactly 6: 1,000,000 people", "hatched: not to scale", "the area of 20,000 people"]
  expect svg_reader.elements(sheet, "key", "rect")[2].at("width") == "14.14214"
}

fn vale_and_moor(rate: Str) -> Text {
  collection(bands([("Vale", 600_000, 0, 50, "3"), ("Moor", 400_000, 50, 100, rate)]))
}

test "the table has a last column only under --shade, and no other value is read" with scenarios {
  with_input(vale_and_moor(`"high"`), () => {
    expect run_command("in out --sheet sheet").stdout.lines()[0] == header
    expect run_command("in out --sheet sheet --shade population").stdout.lines()[0]
      == header + ",class"
  })
}

test "values that can't be shaded are refused" with scenarios {
  (rate, property, message) = each(
    (`"4.5"`, "rate", "the rate of Moor has to be a number or null"),
    ("5", "rat", "no district has a value for rat"),
  )

  expect_refusal(vale_and_moor(rate), "--sheet sheet --shade {property}", 1, message)
}

test "options that don't go together are refused, and so are bad breaks" with scenarios {
  (options, message) = each(
    ("--shade rate", "--shade needs --sheet"),
    ("--breaks 1", "--breaks needs --shade"),
    ("--sheet sheet --breaks 1", "--breaks needs --shade"),
    (
      "--sheet sheet --shade rate --breaks 2,4,4",
      "--breaks has to be one to eight strictly rising numbers, such as -2,0,4.5",
    ),
  )

  expect_refusal(vale_and_moor("5"), options, 2, message)
}

test "a name that doesn't fit is listed by number, and a note counts the rest" with scenarios {
  districts = bands([
    ("Moor", 970_000, 0, 97, ""),
    ("Long Thin Valley", 20_000, 97, 99, ""),
    ("Ditch", 10_000, 99, 100, ""),
  ])

  rock = rectangles("Rock", 100, [[102.0, 0.0, 103.0, 1.0]])
  sheet = sheet_of(draw(districts + [rock], "--sheet sheet --no-trade"))
  labels = svg_reader.elements(sheet, "labels", "text")
  expect labels.map(label => "{label.text} {label.at("font-style")}")
    == ["Moor normal", "2 italic", "3 italic"]
  expect svg_reader.texts(sheet, "key") == [
    "1 district has no room for a label.",
    "Numbers in italics:",
    "2 Long Thin Valley",
    "3 Ditch",
  ]
}

// Vale has skerries of 1 and 4 pixels, and Moor has two of 9 and 10.
fn skerries() -> List<Feature> {
  [
    rectangles("Vale", 601_440, [
      [0.0, 0.0, 50.0, 100.0],
      [-4.0, 10.0, -3.0, 11.0],
      [-6.0, 50.0, -4.0, 52.0],
    ]),
    rectangles("Moor", 400_960, [
      [50.0, 0.0, 100.0, 100.0],
      [103.0, 10.0, 106.0, 13.0],
      [103.0, 50.0, 105.0, 55.0],
    ]),
  ]
}

// Checks that a picture has the size that it has without any option, and no new land. Returns how
// many pixels of land it has lost.
fn count_cleared(map: Drawing) -> Int {
  (before, after) = (draw(map.features, "--no-trade").grid, map.grid)
  expect (after.width, after.height) == (before.width, before.height)

  var lost = 0
  for pixel, label in before.labels {
    if label == water { expect after.labels[pixel] == water }
    if label != water and after.labels[pixel] == water { lost += 1 }
  }

  lost
}

test "--min-island clears the smaller islands before the quotas are worked out" with scenarios {
  map = draw(skerries(), "--min-island 10 --no-trade")
  expect count_cleared(map) == 14
  expect map.lines == [
    `Vale,601440,6006,5000,0,1006,"#e0a081","#804041"`,
    `Moor,400960,4004,5010,1006,0,"#80c1c0","#206180"`,
  ]
}

test "the land that's left is traded" with scenarios {
  map = draw(skerries(), "--min-island 10")
  expect count_cleared(map) == 14
  expect map.lines == [
    `Vale,601440,6006,6006,0,0,"#e0a081","#804041"`,
    `Moor,400960,4004,4004,0,0,"#80c1c0","#206180"`,
  ]
}

test "--min-island 1 clears nothing" with scenarios {
  map = draw(skerries(), "--min-island 1 --no-trade")
  expect count_cleared(map) == 0
  expect map.lines == [
    `Vale,601440,6014,5005,0,1009,"#e0a081","#804041"`,
    `Moor,400960,4010,5019,1009,0,"#80c1c0","#206180"`,
  ]
}

test "a shared island is measured whole, and an exclave isn't an island" with scenarios {
  vale = rectangles("Vale", 501_000, [
    [0.0, 0.0, 50.0, 100.0],
    [103.0, 10.0, 105.0, 13.0],
    [103.0, 50.0, 105.0, 52.0],
    [70.0, 70.0, 72.0, 72.0],
  ])
  moor = rectangles(
    "Moor",
    501_000,
    [[50.0, 0.0, 100.0, 100.0], [105.0, 10.0, 107.0, 13.0], [105.0, 50.0, 107.0, 52.0]],
    holes: [square(70.0, 70.0, 2.0)],
  )
  map = draw([vale, moor], "--min-island 10 --no-trade")
  expect count_cleared(map) == 8
  expect map.lines == [
    `Vale,501000,5006,5010,4,0,"#e0a081","#804041"`,
    `Moor,501000,5006,5002,0,4,"#80c1c0","#206180"`,
  ]
}

test "islands in a lake or at a corner are cleared, and a pier isn't" with scenarios {
  vale = rectangles(
    "Vale",
    500_000,
    [[0.0, 0.0, 50.0, 100.0], [23.0, 23.0, 26.0, 26.0], [-2.0, 40.0, 0.0, 41.0]],
    holes: [square(20.0, 20.0, 10.0)],
  )
  moor = rectangles("Moor", 492_700, [
    [50.0, 0.0, 100.0, 100.0],
    [103.0, 10.0, 105.0, 13.0],
    [105.0, 13.0, 107.0, 16.0],
    [100.0, 100.0, 102.0, 102.0],
  ])
  map = draw([vale, moor], "--min-island 10 --no-trade")
  expect count_cleared(map) == 25
  expect map.lines == [
    `Vale,500000,4987,4902,0,85,"#e0a081","#804041"`,
    `Moor,492700,4915,5000,85,0,"#80c1c0","#206180"`,
  ]
}

test "the sheet goes by the land that's left" with scenarios {
  vale = rectangles("Vale", 700_000, [[0.0, 0.0, 60.0, 80.0]]).with_property("rate", "3")
  moor = rectangles("Moor", 300_000, [
    [60.0, 0.0, 100.0, 80.0],
    [110.0, 0.0, 130.0, 50.0],
    [110.0, 55.0, 150.0, 80.0],
  ]).with_property("rate", "5")
  map = draw([vale, moor], "--min-island 1001 --sheet sheet --shade rate")
  expect map.lines == [
    `Vale,700000,5600,5600,0,0,"#e0a081","#804041",1`,
    `Moor,300000,2400,2400,0,0,"#80c1c0","#206180",2`,
  ]

  sheet = map.sheet else panic("no sheet was saved")
  expect svg_reader.elements(sheet, "districts", "path").map(path => path.at("d").count("M"))
    == [1, 1]
  expect not sheet.contains("url(#hatch)")

  // This is the side of a square of 160 pixels.
  expect svg_reader.elements(sheet, "key", "rect")[2].at("width") == "12.64911"
  expect svg_reader.texts(sheet, "key").last() == "the area of 20,000 people"
}

test "no district is erased, however large --min-island is" with scenarios {
  country = rectangles("Country", 980_000, [[0.0, 0.0, 100.0, 100.0]])
  rocks = rectangles("Rocks", 1000, [[103.0, 10.0, 105.0, 12.0], [103.0, 20.0, 105.0, 23.0]])
  skerry = rectangles("Skerry", 20_000, [[103.0, 50.1, 105.0, 50.2]])
  size = each("10", "010", "10001", "99999999999999999999999")
  map = draw([country, rocks, skerry], "--min-island {size}")
  expect count_cleared(map) == 4
  expect map.lines == [
    `Country,980000,9797,10000,203,0,"#e0a081","#804041"`,
    `Rocks,1000,10,6,0,4,"#80c1c0","#206180"`,
    `Skerry,20000,200,1,0,199,"#e0c181","#806141"`,
  ]
}

test "--min-island takes only a whole number, 1 or more" with scenarios {
  size = each("0", "00", "-1", "-99999999999999999999999", "2.5", "10.0", "1e3", "ten", `""`)
  message = "--min-island has to be a whole number, 1 or more"
  expect_refusal(collection(skerries()), "--sheet sheet --min-island {size}", 2, message)
}

fn overwrite_refusal(name: Str) -> CommandResult {
  refusal(2, "won't save a map as {name}, since that's a name for districts")
}

test "a second boundary file isn't taken for the picture" with scenarios {
  north = vale_and_moor("")
  south = collection(bands([("Fen", 300_000, 0, 50, ""), ("Wold", 700_000, 50, 100, "")]))
  files = [("north.geojson", north.bytes), ("south.geojson", south.bytes)]
  scenarios.run(main, autostart: false, files: files, () => {
    expect run_command("north.geojson south.geojson") == overwrite_refusal("south.geojson")
    expect run_command("south.geojson map.png").stdout.lines()[1..] == [
      `Fen,300000,3000,3000,0,0,"#e0a081","#804041"`,
      `Wold,700000,7000,7000,0,0,"#80c1c0","#206180"`,
    ]
  })
}

type Stem = Int where 0 <= it <= 4
type Ending = Int where 0 <= it <= 6

// Each bit of `capitals` is for one letter of the name's ending.
test "a map is saved under any name but a boundary file's" (
  stem: Stem,
  ending: Ending,
  capitals: u8,
  is_sheet: Bool,
  exists: Bool,
) with scenarios {
  is_kept = ending < 2
  var name: Text = ["south", "", "a.png", "b.json", "Århus"][stem]
  for i, letter in [
    ".geojson", ".json", "json", ".json.png", ".jsonl", ".svg", ".png",
  ][ending].bytes {
    name.push_char(Char(if (capitals >> (i % 8)) & 1 == 1 { letter.upper_ascii() } else { letter }))
  }

  with_input(collection(town_and_moor()), () => {
    if exists { scenarios.write_file(name, "old") }
    before = read_file_bytes(name)
    run = run_command(if is_sheet { "in out --sheet {name}" } else { "in {name} --sheet sheet" })
    after = read_file_bytes(name)
    if is_kept {
      expect run == overwrite_refusal(name) and after == before
      expect read_file_bytes("out") is none and read_file_bytes("sheet") is none
    } else {
      expect run.exit_code == 0 and after != before
    }
  })
}

test "a corner on a neighbor's slanting side leaves no water" with scenarios {
  (side, x, y) = each((100.0, 81.0, 19.0), (1.0, 0.934, 0.066))
  features = [
    feature("A", 500_000, ring([(0.0, side), (side, 0.0), (0.0, 0.0)])),
    feature("B", 250_000, ring([(0.0, side), (x, y), (x, side)])),
    feature("C", 250_000, ring([(x, y), (side, 0.0), (side, side), (x, side)])),
  ]

  expect draw(features).lines == [
    `A,500000,5000,5000,0,0,"#e0a081","#804041"`,
    `B,250000,2500,2500,0,0,"#80c1c0","#206180"`,
    `C,250000,2500,2500,0,0,"#e0c181","#806141"`,
  ]
}

fn land_and_port() -> List<Feature> {
  [
    rectangles("Land", 200_000, [[0.0, 0.0, 50.0, 50.0]]),
    rectangles("Port", 50_000, [[50.0, 20.0, 50.4, 30.0], [55.4, 25.4, 55.6, 25.6]]),
  ]
}

test "a rock doesn't put a coastal ward out at sea" with scenarios {
  expect draw(land_and_port()).lines == [
    `Land,200000,2002,2002,0,0,"#e0a081","#804041"`,
    `Port,50000,500,500,0,0,"#80c1c0","#206180"`,
  ]

  country = rectangles("Country", 980_000, [[0.0, 0.0, 100.0, 100.0]])
  harbor = rectangles("Harbor", 20_000, [[100.0, 50.1, 100.3, 50.3], [104.0, 50.0, 105.0, 51.0]])
  expect draw([country, harbor]).lines == [
    `Country,980000,9802,9802,0,0,"#e0a081","#804041"`,
    `Harbor,20000,200,200,0,0,"#80c1c0","#206180"`,
  ]
}

test "--min-island clears a coastal ward's rock" with scenarios {
  map = draw(land_and_port(), "--min-island 10")
  expect count_cleared(map) == 1
  expect map.lines == [
    `Land,200000,2001,2001,0,0,"#e0a081","#804041"`,
    `Port,50000,500,500,0,0,"#80c1c0","#206180"`,
  ]
}
