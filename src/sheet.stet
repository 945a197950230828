// Draws the map as an SVG sheet, in which one unit is one pixel of the picture.
import markup
import ./district { District }
import ./grid { Grid }
import ./picture { Paint }
import ./shapes { Shape }
import ./svg { css }

// The paints are indexed by label.
pub fn draw(grid: Grid, districts: [District], paints: [Paint]) -> Text {
  traced = shapes.trace(grid, districts.size)
  var paths = List<Html>()
  for i, district in districts {
    paths.push(path(traced[i + 1], paints[i + 1], tooltip(district)))
  }

  // An outline stays under a pixel wide, so that the thinnest district still shows its color.
  thickness = min(F64(max(grid.width, grid.height)) / 1000.0, 0.8)
  svg.document(F64(grid.width), F64(grid.height), """
    <g id="districts" stroke-width="{thickness}" stroke-linejoin="round">
    {paths}</g>

    """)
}

fn path(shape: Shape, paint: Paint, tooltip: Str) -> Html {
  (data, fill, outline) = (shapes.path_data(shape), css(paint.fill), css(paint.outline))
  "<path d=\"{data}\" fill=\"{fill}\" stroke=\"{outline}\"><title>{tooltip}</title></path>\n"
}

fn tooltip(district: District) -> Text { "{district.name}: {people(district.population)}" }

fn people(count: i128) -> Text {
  if count == 1 { "1 person" } else { "{count.text().with_commas()} people" }
}
