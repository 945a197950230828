// Draws the outlined map.
//
// An outline is drawn on a district's own pixels, in a darker shade. No two districts share a
// color, so anyone can check an area by counting the pixels that have the district's two colors.
import ./borders
import ./grid { Grid, Label, water }
import ./png { Color }

const water_color: Color = 0xffffff

// The hues and the shade leave the bits 0x1f1f3f clear, which a district tints with its label.
const hues: [Color; 8] = [
  0xe0a080, 0x80c0c0, 0xe0c080, 0xa0a0c0, 0xa0c080, 0xe0a0c0, 0xc0e080, 0x80a0c0,
]

const outline_shade: Color = 0x606040

type Hue = Int where 0 <= it < 8

pub data Paint { fill: Color, outline: Color }

// Returns the paint for each label, starting with water.
pub fn choose_paints(grid: Grid, district_count: Label) -> List<Paint> {
  var paints: List<Paint> = [Paint { fill: water_color, outline: water_color }]
  for i, hue in choose_hues(grid, district_count) { paints.push(paint_for(Label(i + 1), hue)) }
  paints
}

// Gives each district in turn the hue that's rarest among the neighbors that already have one.
fn choose_hues(grid: Grid, district_count: Label) -> List<Hue> {
  var earlier_neighbors = List.filled(district_count, List<Int>())
  for pair, _ in borders.measure(grid) { earlier_neighbors[pair.high - 1].push(pair.low - 1) }

  var chosen = List<Hue>()
  for i, neighbors in earlier_neighbors {
    in_turn = List.filled_by(hues.size, step => Hue((i + step) % hues.size))
    rarest = in_turn.min_by(hue => neighbors.count(neighbor => chosen[neighbor] == hue))
    chosen.push(rarest else panic("there's at least one hue"))
  }

  chosen
}

fn paint_for(label: Label, hue: Hue) -> Paint {
  // The label's bits are dealt out to blue, green and red in turn, so low labels barely show.
  var tint: Color = 0
  for bit in 0..16 {
    tint |= ((Color(label) >> bit) & 1) << (8 * (bit % 3) + bit / 3)
  }

  Paint { fill: hues[hue] | tint, outline: (hues[hue] - outline_shade) | tint }
}

// No color is shared by two districts, or by a district and the water.
pub proof fn colors_are_unique(a: Label, b: Label, a_hue: Hue, b_hue: Hue) {
  require a != b
  claim are_distinct(paint_for(a, a_hue), paint_for(b, b_hue)) by bits
}

spec fn are_distinct(a: Paint, b: Paint) -> Bool {
  a.fill != a.outline
    and a.fill != water_color
    and a.outline != water_color
    and a.fill != b.fill
    and a.fill != b.outline
    and a.outline != b.outline
}

// Returns a PNG file with one pixel for each of the grid's.
pub fn draw(grid: Grid, paints: [Paint]) -> List<u8> {
  png.encode(u32(grid.width), u32(grid.height), (row, edit colors) => {
    for column, edit color in colors {
      pixel = row * grid.width + column
      paint = paints[grid.labels[pixel]]
      color = if is_outline(grid, pixel) { paint.outline } else { paint.fill }
    }
  })
}

// Only the district above a border or to its left draws it, so the line is one pixel wide.
inline fn is_outline(grid: Grid, pixel: Int) -> Bool {
  label = grid.labels[pixel]
  if label == water { return false }
  [above, right, below, left] = grid.beside(pixel)
  grid.labels[right] != label
    or grid.labels[below] != label
    or grid.labels[above] == water
    or grid.labels[left] == water
}
