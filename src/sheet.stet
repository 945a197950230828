// Draws the map as an SVG sheet, in which one unit is one pixel of the picture.
import markup
import ./captions { Caption }
import ./coverage
import ./district { District }
import ./grid { Grid }
import ./key { Key, people }
import ./picture { Paint }
import ./png { Color }
import ./scale
import ./shading { Shading }
import ./shapes { Shape }
import ./svg { Frame, css }

const shaded_outline: Color = 0x101820

// The picture's paints and the quotas are indexed by label. A map that hasn't been traded isn't
// meant to be to scale, and is drawn with no quotas.
pub fn draw(
  grid: Grid,
  districts: [District],
  paints: [Paint],
  quotas: [Int]?,
  shading: Shading?,
) -> Text {
  proved require if shading is some(shaded) { shaded.is_true_of(districts) }

  // Each district has one path, in order. It's exact because that's checked here.
  claim path.calls.size == districts.size
  claim before path(shape, _, _) { coverage.is_exact(shape, grid, path.calls.size + 1) }

  // A path has a class's color just if that class's range holds the district's value, and the key
  // is given those same classes.
  claim before path(_, paint, _) {
    i = path.calls.size
    i < districts.size
      and if shading is some(shaded) {
        shaded.classes.any(class => class.color == paint.fill) and every class in shaded.classes {
          (class.color == paint.fill) == class.range.holds(districts[i].value)
        }
      } else {
        paints.get(i + 1) == paint
      }
  }

  claim if shading is some(shaded) {
    last Key.add_classes(_, shown) returned _ and identical(shown, shaded)
  }

  traced = shapes.trace(grid, districts.size)
  if not coverage.are_exact(traced, grid) { panic("a shape isn't its district's pixels") }

  placed = captions.place(grid, districts)
  var paths = List<Html>(), labels = List<Html>(), numbered = List<(Int, Text)>()
  for i, district in districts {
    invariant path.calls.size == i

    paint = if shading is some(shaded) {
      Paint { fill: shaded.classes[shaded.class_of[i]].color, outline: shaded_outline }
    } else {
      paints[i + 1]
    }

    paths.push(path(traced[i + 1], paint, tooltip(district, shading)))
    caption = placed[i] else continue
    labels.push(lettering(caption, paint.fill))
    if caption.is_number { numbered.push((i + 1, district.name)) }
  }

  var key = Key.below(grid)
  if shading is some(shaded) { key.add_classes(shaded) }
  var hatching = List<Html>()
  if quotas is some(owed) {
    areas = grid.count_areas(districts.size)
    for label in 1..areas.size {
      if scale.is_off(areas[label], owed[label]) { hatching.push(hatch(traced[label])) }
    }

    if not hatching.is_empty() { key.add_hatching() }
    key.add_square(scale.square(districts.sum(each => i128(each.population)), areas[1..].sum()))
  }

  if labels.size < districts.size { key.add_note(districts.size - labels.size) }
  if not numbered.is_empty() { key.add_list(numbered) }

  // An outline stays under a pixel wide, so that the thinnest district still shows its color.
  side = F64(grid.longer_side())
  thickness = min(side / 1000.0, 0.8)
  pattern: Html = if hatching.is_empty() { "" } else { svg.hatch_pattern(side / 110.0) }
  svg.document(key.right, key.bottom, """
    {pattern}<g id="districts" stroke-width="{thickness}" stroke-linejoin="round">
    {paths}</g>
    <g id="hatching" pointer-events="none">
    {hatching}</g>
    <g id="labels" pointer-events="none">
    {labels}</g>
    <g id="key">
    {key.parts}</g>

    """)
}

fn path(shape: Shape, paint: Paint, tooltip: Str) -> Html {
  (data, fill, outline) = (shapes.path_data(shape), css(paint.fill), css(paint.outline))
  "<path d=\"{data}\" fill=\"{fill}\" stroke=\"{outline}\"><title>{tooltip}</title></path>\n"
}

fn hatch(shape: Shape) -> Html {
  "<path d=\"{shapes.path_data(shape)}\" fill=\"{svg.hatched}\"/>\n"
}

// A row number is in italics, since a name may be a number too.
fn lettering(caption: Caption, fill: Color) -> Html {
  (box, unit) = (caption.box, F64(captions.per_pixel))
  frame = Frame {
    left: F64(box.left) / unit,
    top: F64(box.top) / unit,
    width: F64(box.width) / unit,
    height: F64(box.height) / unit,
  }

  svg.text(caption.text, frame, svg.ink_on(fill), is_italic: caption.is_number)
}

fn tooltip(district: District, shading: Shading?) -> Text {
  plain = "{district.name}: {people(district.population)}"
  shaded = shading else return plain
  "{plain}, {shaded.property}: {district.value.map(value => "{value}") else "no data"}"
}
