// Runs the real main on a simulated machine, for the tests in command/, which has a file for each
// feature.
import csv
import server/scenarios { CommandResult, read_file_bytes, run_command }
import ./features { Feature, collection, rectangles, strip }
import ./grid { Grid, Label, water }
import ./plain
import ./png_reader

pub fn town_and_moor() -> List<Feature> {
  [strip("Town", 15_000, 0, 5), strip("Moor, North", 5000, 5, 20)]
}

pub fn land_and_port() -> List<Feature> {
  [
    rectangles("Land", 200_000, [[0.0, 0.0, 50.0, 50.0]]),
    rectangles("Port", 50_000, [[50.0, 20.0, 50.4, 30.0], [55.4, 25.4, 55.6, 25.6]]),
  ]
}

// Runs a test's commands on a machine where the file "in" holds the districts.
pub fn with_input(districts: Str, scene: fn()) { with_files([("in", districts.bytes)], scene) }

pub fn with_files(files: [(Str, [u8])], scene: fn()) {
  scenarios.run(main, autostart: false, files: files, scene)
}

pub fn refusal(exit_code: u8, message: Str) -> CommandResult {
  CommandResult { exit_code, stderr: "cartogram: {message}\n" }
}

pub fn expect_refusal(districts: Str, options: Str, exit_code: u8, message: Str) {
  with_input(districts, () => {
    expect run_command("in out {options}") == refusal(exit_code, message)
    expect read_file_bytes("out") is none and read_file_bytes("sheet") is none
    expect scenarios.read_file("in") == districts
  })
}

pub data Row { quota: Int, pixels: Int, surplus: Int, shortfall: Int, fill: Text, outline: Text }
Row is csv.Csv

pub const header = "district,population,quota,pixels,surplus,shortfall,fill,outline"

// What one run printed and saved.
pub data Drawing {
  features: List<Feature>,
  is_traded: Bool,

  // The table after its header, as it's printed and as it's read.
  lines: List<Text>,
  rows: List<Row>,

  // The picture, as it's saved and as it's read.
  png: List<u8>,
  grid: Grid,

  // This is the file "sheet", if the options saved one.
  sheet: Text?,
}

// Runs the command, and checks what has to hold of every map: that the table matches the picture,
// and that any trading has kept the rules and the colors.
pub fn draw(features: [Feature], options: Str = "") -> Drawing {
  var printed = "", png = List<u8>(), sheet: Text? = none
  with_input(collection(features), () => {
    run = run_command("in out {options}")
    expect run.exit_code == 0
    printed = run.stdout
    png = read_file_bytes("out") else panic("no picture was saved")
    sheet = scenarios.read_file("sheet")
  })

  (lines, rows) = (printed.lines().map(line => Text(line)), csv.decode<Row>(printed, ','))
  expect lines[0] == if options.contains("--shade") { header + ",class" } else { header }
  (grid, is_traded) = (read_picture(png, rows), not options.contains("--no-trade"))
  expect_table_matches_picture(rows, grid)
  if is_traded {
    real = draw(features, "{options} --no-trade")
    expect plain.keeps_the_rules(real.grid, grid)
    expect rows.map(row => (row.fill, row.outline)) == real.rows.map(row => (row.fill, row.outline))
  }

  Drawing { features, is_traded, lines: lines[1..], rows, png, grid, sheet }
}

// Checks that every row with land has as much of it. Returns that width, and the number of rows.
pub fn land_size(map: Drawing) -> (Int, Int) {
  rows = map.grid.labels.chunks(map.grid.width).map(row => row.count(label => label != water))
  widths = rows.filter(width => width > 0)
  expect widths.all(width => width == widths[0])
  (widths[0], widths.size)
}

// Each district's label is the number of the row that has its colors.
fn read_picture(png: [u8], rows: [Row]) -> Grid {
  var labels = Map<Text, Label>()
  labels["#ffffff"] = water
  for i, row in rows {
    for color in [row.fill, row.outline] { labels[color] = Label(i + 1) }
  }

  colors = png_reader.decode(png)
  pixels = colors.flat_map(line => line.map(color => {
    labels.get("#{Int(color).hex(6)}") else panic("a color isn't in the table")
  }))

  Grid { width: colors[0].size, height: colors.size, labels: pixels }
}

fn expect_table_matches_picture(rows: [Row], grid: Grid) {
  var counts = List.filled(rows.size + 1, 0)
  for label in grid.labels { counts[label] += 1 }
  expect rows.sum(row => row.quota) == counts[1..].sum()
  for i, row in rows {
    expect row.pixels == counts[i + 1]
    expect row.pixels == row.quota + row.surplus - row.shortfall
    expect min(row.surplus, row.shortfall) == 0
  }
}
