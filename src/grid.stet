// The label buffer, which says whose each pixel is.

// The first district has label 1, the second has label 2, and so on.
pub type Label = u16
pub const water: Label = 0
pub const max_districts = 65_535

// This keeps a pixel's position within a u32.
pub const max_pixels = 1 << 30

// Every grid has this many pixels of water on each side, so code that looks around a land pixel
// needs no special case for the edges.
pub const margin = 8

pub type Length = Int where 2 * margin <= it <= max_pixels

// A pixel is named by its position in `labels`, which runs row by row from the top left.
pub data Grid { width: Length, height: Length, labels: List<Label> }

// Returns a grid of water, with room for this many columns and rows of land inside its margin.
pub fn Grid.new(columns: Size, rows: Size) -> Grid {
  (width, height) = (columns + 2 * margin, rows + 2 * margin)
  Grid { width, height, labels: List.filled(width * height, water) }
}

// Columns and rows are counted from inside the margin.
pub fn Grid.pixel_at(self, column: Int, row: Int) -> Int {
  (row + margin) * @width + column + margin
}

pub fn Grid.columns(self) -> Int { @width - 2 * margin }

pub fn Grid.rows(self) -> Int { @height - 2 * margin }

pub fn Grid.longer_side(self) -> Length { max(@width, @height) }

// Returns the four pixels that share a side with this one.
pub inline fn Grid.beside(self, pixel: Int) -> [Int; 4] {
  [pixel - @width, pixel + 1, pixel + @width, pixel - 1]
}

// For claims, everything beyond the grid is water.
pub spec fn Grid.at(self, pixel: Int) -> Label {
  if 0 <= pixel < @labels.size { @labels[pixel] } else { water }
}

pub spec fn Grid.with_label(self, pixel: Int, label: Label) -> Grid {
  require 0 <= pixel < @labels.size

  Grid { ..self, labels: @labels.with_item_at(pixel, label) }
}

pub spec fn Grid.are_beside(self, a: Int, b: Int) -> Bool {
  b == a - @width or b == a + 1 or b == a + @width or b == a - 1
}

pub spec fn Grid.land(self) -> Int { @labels.count(label => label != water) }

// Whether each of this many districts has a pixel, and no other does.
pub spec fn Grid.has_districts(self, count: Int) -> Bool {
  0 <= count <= max_districts
    and (every label in @labels { label <= count })
    and every district in 1..count + 1 { @labels.has(Label(district)) }
}

pub spec fn Grid.are_areas(self, areas: [Int]) -> Bool {
  every owner, area in areas { area == @labels.count(label => label == owner) }
}

// Returns the number of pixels that have each label, starting with water.
pub fn Grid.count_areas(self, district_count: Size) -> List<Int> {
  claim result.size == district_count + 1
  claim every owner in 0..result.size { result[owner] == @labels.count(label => label == owner) }
  claim every label in @labels { label <= district_count }
  claim result[1..].sum() == @land()

  var areas = List.filled(district_count + 1, 0)
  for pixel, pixel_label in @labels {
    invariant areas[1..].sum() == @labels[..pixel].count(label => label != water)

    areas[pixel_label] += 1
  }

  areas
}
