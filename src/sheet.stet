// Draws the map as an SVG sheet, in which one unit is one pixel of the picture.
import markup
import ./district { District }
import ./grid { Grid }
import ./key { Key, people }
import ./picture { Paint }
import ./png { Color }
import ./shading { Shading }
import ./shapes { Shape }
import ./svg { css }

const shaded_outline: Color = 0x101820

// The paints are the picture's, and are indexed by label.
pub fn draw(grid: Grid, districts: [District], paints: [Paint], shading: Shading?) -> Text {
  traced = shapes.trace(grid, districts.size)
  var paths = List<Html>()
  for i, district in districts {
    paint = if shading is some(shaded) {
      Paint { fill: shaded.classes[shaded.class_of[i]].color, outline: shaded_outline }
    } else {
      paints[i + 1]
    }

    paths.push(path(traced[i + 1], paint, tooltip(district, shading)))
  }

  var key = Key.below(grid)
  if shading is some(shaded) { key.add_classes(shaded) }

  // An outline stays under a pixel wide, so that the thinnest district still shows its color.
  thickness = min(F64(grid.longer_side()) / 1000.0, 0.8)
  svg.document(key.right, key.bottom, """
    <g id="districts" stroke-width="{thickness}" stroke-linejoin="round">
    {paths}</g>
    <g id="key">
    {key.parts}</g>

    """)
}

fn path(shape: Shape, paint: Paint, tooltip: Str) -> Html {
  (data, fill, outline) = (shapes.path_data(shape), css(paint.fill), css(paint.outline))
  "<path d=\"{data}\" fill=\"{fill}\" stroke=\"{outline}\"><title>{tooltip}</title></path>\n"
}

fn tooltip(district: District, shading: Shading?) -> Text {
  plain = "{district.name}: {people(district.population)}"
  shaded = shading else return plain
  "{plain}, {shaded.property}: {district.value.map(value => "{value}") else "no data"}"
}
