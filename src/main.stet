// cartogram DISTRICTS PICTURE
//
// Reads districts from GeoJSON, saves a map in which area stands for people, and prints a table.
import cli
import file_details
import io
import json
import system
import ./cartogram { Cartogram, PeoplePerPixel }
import ./district
import ./geojson

// Reads DISTRICTS as GeoJSON, saves PICTURE as a PNG map in which area stands for people, and
// prints each district's surplus or shortfall as CSV.
data Options {
  districts: cli.File,
  picture: cli.File,
  people_per_pixel: PeoplePerPixel = 100.0,  // how many people a pixel stands for
  name: Text = "name",                       // the property that holds a district's name
  population: Text = "population",           // the property that holds its population
  degrees: Bool,                             // the coordinates are longitudes and latitudes
  no_trade: Bool,                            // draw the districts in their real shapes
  sheet: cli.File?,                          // also save the map as an SVG sheet
}

Options is cli.Cli {
  districts as "DISTRICTS"
  picture as "PICTURE"
  people_per_pixel as "--people-per-pixel N"
  name as "--name PROPERTY"
  population as "--population PROPERTY"
  sheet as "--sheet MAP.svg"
}

table Clash        | message: LogLine {
  picture_is_input | "the picture would overwrite the districts"
  sheet_is_input   | "--sheet would overwrite the districts"
  sheet_is_picture | "--sheet would overwrite the picture"
}

fn run(options: Options) {
  // The table that's printed is of the same map as the picture that has been saved.
  claim before io.write_stdout(printed) {
    last Cartogram.png(drawn) returned file
      and last Cartogram.csv(counted, _) returned table
      and last io.save(_, saved, _) returned _
      and identical(drawn, counted)
      and saved == file
      and printed == table.bytes
  }

  (input, output) = (options.districts.path(), options.picture.path())
  source = io.read(input)
  if io.is_same_file(input, output) { fail Clash.picture_is_input }
  sheet = options.sheet?.path()
  if sheet is some(path) {
    if io.is_same_file(path, input) { fail Clash.sheet_is_input }
    if are_same_output(path, output) { fail Clash.sheet_is_picture }
  }

  fields = geojson.Fields { name: options.name, population: options.population }
  var districts = geojson.read_districts(source, fields)
  if options.degrees { district.flatten_degrees(edit districts) }
  var map = Cartogram.new(districts, options.people_per_pixel)
  if not options.no_trade { map.balance() }

  // The table comes last, so that there's never one for a map that wasn't saved.
  if sheet is some(path) { io.save(path, map.svg(districts)) }
  io.save(output, map.png())
  io.write_stdout(map.csv(districts))
}

// Whether two saves would go to one file, which needn't exist yet, even if a link leads to it.
fn are_same_output(first: Path, second: Path) -> Bool {
  (a, b) = (file_details.resolve_link(first), file_details.resolve_link(second))
  io.is_same_file(a, b) or (io.is_within(a, b) and io.is_within(b, a))
}

fn main() -> u8 {
  options = cli.read<Options>("cartogram") catch e { return cli.report(e) }
  run(options) catch e {
    return match e {
      json.Error(mistake) => report(1, "{mistake}")
      cartogram.Problem(problem) => report(1, "{problem.message}")
      district.NotDegrees(_) => report(1, "a latitude is beyond a pole: leave out --degrees")
      Clash(clash) => report(2, "{clash.message}")
      io.Error(failure) => report(2, "{failure}")
    }
  }

  0
}

fn report(exit_code: u8, message: Str) -> u8 {
  io.report(exit_code, "cartogram: {system.unquoted_line(message)}")
}
