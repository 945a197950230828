// Draws the outlined map.
//
// An outline is drawn on a district's own pixels, in a darker shade. No two districts share a
// color, so anyone can check an area by counting the pixels that have the district's two colors.
import ./borders
import ./grid { Grid, Label, water }
import ./png { Color }

pub const water_color: Color = 0xffffff

// The hues and the shade leave the bits 0x1f1f3f clear, which a district tints with its label.
const hues: [Color; 8] = [
  0xe0a080, 0x80c0c0, 0xe0c080, 0xa0a0c0, 0xa0c080, 0xe0a0c0, 0xc0e080, 0x80a0c0,
]

const outline_shade: Color = 0x606040

type Hue = Int where 0 <= it < 8

pub data Paint { fill: Color, outline: Color }

// Returns the paint for each label, starting with water.
pub fn choose_paints(grid: Grid, district_count: Label) -> List<Paint> {
  claim result.size == district_count + 1 and tell_apart(result)

  var paints: List<Paint> = [Paint { fill: water_color, outline: water_color }]
  hues_chosen = choose_hues(grid, district_count)
  for i, hue in hues_chosen {
    invariant paints.size == i + 1
      and paints[0] == Paint { fill: water_color, outline: water_color }
    invariant every label in 1..paints.size {
      paints[label] == paint_for(Label(label), hues_chosen[label - 1])
    }

    paints.push(paint_for(Label(i + 1), hue))
  }

  prove every a in 1..paints.size {
    every b in 0..paints.size { a == b or are_distinct(paints[a], paints[b]) }
  } by {
    colors_are_unique(Label(a), Label(b), hues_chosen[a - 1], hues_chosen[max(b - 1, 0)])
  }

  paints
}

// Whether the water is white, and each district has two colors that nothing else has.
pub spec fn tell_apart(paints: [Paint]) -> Bool {
  paints.first() == Paint { fill: water_color, outline: water_color }
    and every a in 1..paints.size {
      every b in 0..paints.size { a == b or are_distinct(paints[a], paints[b]) }
    }
}

// Gives each district in turn the hue that's rarest among the neighbors that already have one.
fn choose_hues(grid: Grid, district_count: Label) -> List<Hue> {
  claim result.size == district_count

  var earlier_neighbors = List.filled(district_count, List<Int>())
  for pair, _ in borders.measure(grid) { earlier_neighbors[pair.high - 1].push(pair.low - 1) }

  var chosen = List<Hue>()
  for i, neighbors in earlier_neighbors {
    in_turn = List.filled_by(hues.size, step => Hue((i + step) % hues.size))
    rarest = in_turn.min_by(hue => neighbors.count(neighbor => chosen[neighbor] == hue))
    chosen.push(rarest else panic("there's at least one hue"))
  }

  chosen
}

fn paint_for(label: Label, hue: Hue) -> Paint {
  // The label's bits are dealt out to blue, green and red in turn, so low labels barely show.
  var tint: Color = 0
  for bit in 0..16 {
    tint |= ((Color(label) >> bit) & 1) << (8 * (bit % 3) + bit / 3)
  }

  Paint { fill: hues[hue] | tint, outline: (hues[hue] - outline_shade) | tint }
}

// No color is shared by two districts, or by a district and the water.
pub proof fn colors_are_unique(a: Label, b: Label, a_hue: Hue, b_hue: Hue) {
  require a != b
  claim are_distinct(paint_for(a, a_hue), paint_for(b, b_hue)) by bits
}

spec fn are_distinct(a: Paint, b: Paint) -> Bool {
  a.fill != a.outline
    and a.fill != water_color
    and a.outline != water_color
    and a.fill != b.fill
    and a.fill != b.outline
    and a.outline != b.fill
    and a.outline != b.outline
}

// Returns a PNG file with one pixel for each of the grid's.
pub fn draw(grid: Grid, paints: [Paint]) -> List<u8> {
  // The encoder is given every row of the grid, in order. What it writes is only tested.
  claim before png.encode(width, height, _) { width == grid.width and height == grid.height }
  claim before png.Stream.add_row(_, colors) {
    start = png.Stream.add_row.calls.size * grid.width
    colors.size == grid.width
      and every column, color in colors { color == color_of(grid, paints, start + column) }
  }

  claim png.Stream.add_row.calls.size == grid.height

  png.encode(u32(grid.width), u32(grid.height), (row, edit colors) => {
    for column, edit color in colors {
      pixel = row * grid.width + column
      paint = paints[grid.labels[pixel]]
      color = if is_outline(grid, pixel) { paint.outline } else { paint.fill }
    }
  })
}

// The color that a pixel is drawn in.
pub spec fn color_of(grid: Grid, paints: [Paint], pixel: Int) -> Color {
  label = grid.at(pixel)
  paint = paints.get(label) else Paint { fill: water_color, outline: water_color }
  is_edge = grid.at(pixel + 1) != label
    or grid.at(pixel + grid.width) != label
    or grid.at(pixel - grid.width) == water
    or grid.at(pixel - 1) == water
  if label != water and is_edge { paint.outline } else { paint.fill }
}

// The colors of the whole picture, row by row.
pub spec fn colors(grid: Grid, paints: [Paint]) -> [Color] {
  range_list(0, grid.labels.size).map(pixel => color_of(grid, paints, pixel))
}

// Counting a district's two colors gives its area.
pub proof fn shows_the_area(grid: Grid, paints: [Paint], district: Int) {
  require tell_apart(paints), 0 < district < paints.size
  claim colors(grid, paints)
      .count(color => color == paints[district].fill or color == paints[district].outline)
    == grid.labels.count(label => label == district)
}

// Counting what isn't white gives the land.
pub proof fn shows_the_land(grid: Grid, paints: [Paint]) {
  require tell_apart(paints), every label in grid.labels { label < paints.size }
  claim colors(grid, paints).count(color => color != water_color) == grid.land()

  prove every end in 0..grid.labels.size + 1 {
    colors(grid, paints)[..end].count(color => color != water_color)
      == grid.labels[..end].count(label => label != water)
  }
}

// Only the district above a border or to its left draws it, so the line is one pixel wide.
inline fn is_outline(grid: Grid, pixel: Int) -> Bool {
  label = grid.labels[pixel]
  if label == water { return false }
  [above, right, below, left] = grid.beside(pixel)
  grid.labels[right] != label
    or grid.labels[below] != label
    or grid.labels[above] == water
    or grid.labels[left] == water
}
