// cartogram DISTRICTS PICTURE
//
// Reads districts from GeoJSON, saves a map in which area stands for people, and prints a table.
import cli
import file_details
import io
import json
import system
import ./breaks { Breaks }
import ./cartogram { Cartogram, PeoplePerPixel }
import ./district
import ./geojson
import ./shading { NoValues, Shading }

// Reads DISTRICTS as GeoJSON, saves PICTURE as a PNG map in which area stands for people, and
// prints each district's surplus or shortfall as CSV.
data Options {
  districts: cli.File,
  picture: cli.File,
  people_per_pixel: PeoplePerPixel = 100.0,  // how many people a pixel stands for
  name: Text = "name",                       // the property that holds a district's name
  population: Text = "population",           // the property that holds its population
  degrees: Bool,                             // the coordinates are longitudes and latitudes
  no_trade: Bool,                            // draw the districts in their real shapes
  min_island: Text?,                         // turn islands of fewer than N pixels into water
  sheet: cli.File?,                          // also save the map as an SVG sheet
  shade: Text?,                              // color the sheet by this property
  breaks: Text?,                             // the classes' breaks, such as -2,0,4.5
}

Options is cli.Cli {
  districts as "DISTRICTS"
  picture as "PICTURE"
  people_per_pixel as "--people-per-pixel N"
  name as "--name PROPERTY"
  population as "--population PROPERTY"
  min_island as "--min-island N"
  sheet as "--sheet MAP.svg"
  shade as "--shade PROPERTY"
  breaks as "--breaks NUMBERS"
}

table Misuse       | message: LogLine {
  picture_is_input | "the picture would overwrite the districts"
  sheet_is_input   | "--sheet would overwrite the districts"
  sheet_is_picture | "--sheet would overwrite the picture"
  shade_alone      | "--shade needs --sheet"
  breaks_alone     | "--breaks needs --shade"
  bad_breaks       | "--breaks has to be one to eight strictly rising numbers, such as -2,0,4.5"
  bad_min_island   | "--min-island has to be a whole number, 1 or more"
}

// A picture or a sheet was given a name that boundary files have.
type BoundaryName { name: Text }

fn run(options: Options) {
  // The table that's printed is of the same map as the picture that has been saved.
  claim before io.write_stdout(printed) {
    last Cartogram.png(drawn) returned file
      and last Cartogram.csv(counted, _, _) returned table
      and last io.save(_, saved, _) returned _
      and identical(drawn, counted)
      and saved == file
      and printed == table.bytes
  }

  // So is the sheet, which has been saved too if one was asked for.
  claim before io.write_stdout(_) {
    options.sheet is none
      or (last Cartogram.svg(drawn, _, shown, _) returned file
        and last Cartogram.csv(counted, _, listed) returned _
        and identical(drawn, counted)
        and identical(shown, listed)
        and any io.save(_, saved, _) returned _ { saved == file.bytes })
  }

  min_island = read_min_island(options)
  breaks = read_breaks(options)
  if options.shade is not none and options.sheet is none { fail Misuse.shade_alone }

  (input, output) = (options.districts.path(), output_path(options.picture))
  sheet = options.sheet.map(file => output_path(file))
  source = io.read(input)
  if io.is_same_file(input, output) { fail Misuse.picture_is_input }
  if sheet is some(path) {
    if io.is_same_file(path, input) { fail Misuse.sheet_is_input }
    if are_same_output(path, output) { fail Misuse.sheet_is_picture }
  }

  fields = geojson.Fields {
    name: options.name,
    population: options.population,
    value: options.shade,
  }

  var districts = geojson.read_districts(source, fields)
  if options.degrees { district.flatten_degrees(edit districts) }
  shading = options.shade.map(property => Shading.new(property, districts, breaks))
  var map = Cartogram.new(districts, options.people_per_pixel, min_island)
  if not options.no_trade { map.balance() }

  // The table comes last, so that there's never one for a map that wasn't saved.
  if sheet is some(path) {
    io.save(path, map.svg(districts, shading, not options.no_trade))
  }

  io.save(output, map.png())
  io.write_stdout(map.csv(districts, shading))
}

fn read_min_island(options: Options) -> Int {
  text = options.min_island else return 1
  is_valid = text.bytes.all(byte => byte.is_digit()) and text.bytes.any(byte => byte != '0')
  if not is_valid { fail Misuse.bad_min_island }

  // A number that's too long for an Int is above every island's size, and so is the largest Int.
  text.to_int() else Int.max_value()
}

fn read_breaks(options: Options) -> Breaks? {
  text = try options.breaks
  if options.shade is none { fail Misuse.breaks_alone }
  Breaks.parse(text) else fail Misuse.bad_breaks
}

// A slip such as `cartogram *.geojson` would otherwise save a map over a boundary file.
fn output_path(file: cli.File) -> Path {
  name = file.text().lower_ascii()
  if name.ends_with(".geojson") or name.ends_with(".json") {
    fail BoundaryName { name: file.text() }
  }

  file.path()
}

// Whether two saves would go to one file, which needn't exist yet, even if a link leads to it.
fn are_same_output(first: Path, second: Path) -> Bool {
  (a, b) = (file_details.resolve_link(first), file_details.resolve_link(second))
  io.is_same_file(a, b) or (io.is_within(a, b) and io.is_within(b, a))
}

fn main() -> u8 {
  options = cli.read<Options>("cartogram") catch e { return cli.report(e) }
  run(options) catch e {
    return match e {
      json.Error(mistake) => report(1, "{mistake}")
      geojson.BadValue(bad) =>
        report(1, "the {bad.property} of {bad.district} has to be a number or null")
      NoValues(missing) => report(1, "no district has a value for {missing.property}")
      cartogram.Problem(problem) => report(1, "{problem.message}")
      district.NotDegrees(_) => report(1, "a latitude is beyond a pole: leave out --degrees")
      Misuse(misuse) => report(2, "{misuse.message}")
      BoundaryName(bad) =>
        report(2, "won't save a map as {bad.name}, since that's a name for districts")
      io.Error(failure) => report(2, "{failure}")
    }
  }

  0
}

fn report(exit_code: u8, message: Str) -> u8 {
  io.report(exit_code, "cartogram: {system.unquoted_line(message)}")
}
