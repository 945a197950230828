// Decides from the pixels around a pixel whether its district can do without it.
import ./grid { Grid, Label, water }

// Which of the eight pixels belong to the same district as the one in the middle. The bits go
// clockwise, so the even ones are the pixels that share a side with it.
//
//     7 0 1
//     6 . 2
//     5 4 3
type Ring = u8

const sides: Ring = 0b0101_0101

// Beside water, a detour may go this far from the pixel. It has to be within the grid's margin.
const reach = 7
const window = 2 * reach + 1

// Whether every route through this land pixel has a detour nearby, in its own district. If so, the
// district stays whole without the pixel.
pub inline fn has_detour(grid: Grid, pixel: Int) -> Bool {
  sides_are_linked(ring_at(grid, pixel))
    or (is_by_water(grid, pixel) and has_wide_detour(grid, pixel))
}

pub inline fn is_by_water(grid: Grid, pixel: Int) -> Bool {
  around(grid, pixel).any(neighbor => grid.labels[neighbor] == water)
}

pub inline fn count_around(grid: Grid, pixel: Int, label: Label) -> Int {
  around(grid, pixel).count(neighbor => grid.labels[neighbor] == label)
}

// Returns the eight pixels in the order of a Ring's bits.
pub inline fn around(grid: Grid, pixel: Int) -> [Int; 8] {
  (above, below) = (pixel - grid.width, pixel + grid.width)
  [above, above + 1, pixel + 1, below + 1, below, below - 1, pixel - 1, above - 1]
}

inline fn ring_at(grid: Grid, pixel: Int) -> Ring {
  var ring: Ring = 0
  for place, neighbor in around(grid, pixel) {
    ring |= Ring(grid.labels[neighbor] == grid.labels[pixel]) << place
  }

  ring
}

// Looks for a way around a pond, so that a district can let go of one. It floods the district from
// one side of the pixel, with a row of the window in each word, to see if that reaches the others.
fn has_wide_detour(grid: Grid, pixel: Int) -> Bool {
  var own = [u32(0); window]
  for y, edit row in own {
    start = pixel + (y - reach) * grid.width - reach
    for x, label in grid.labels[start..start + window] {
      row |= u32(label == grid.labels[pixel]) << x
    }
  }

  middle = u32(1) << reach
  own[reach] &= ~middle
  beside = [(reach - 1, middle), (reach, middle << 1), (reach + 1, middle), (reach, middle >> 1)]
  (first_row, first_bit) = beside.first_where(((y, bit)) => own[y] & bit != 0) else return true

  var flooded = [u32(0); window], is_rising = true
  flooded[first_row] = first_bit
  while is_rising {
    before = flooded
    for y in 0..window {
      vertical = flooded[max(y - 1, 0)] | flooded[min(y + 1, window - 1)]
      flooded[y] |= (vertical | (flooded[y] << 1) | (flooded[y] >> 1)) & own[y]
    }

    is_rising = flooded != before
  }

  beside.all(((y, bit)) => own[y] & bit == flooded[y] & bit)
}

// Each group of linked sides has one last side, going clockwise, unless it's the whole ring.
inline fn sides_are_linked(ring: Ring) -> Bool {
  claim result == every from in 0..4 {
    every to in 0..4 {
      not has(ring, 2 * from)
        or not has(ring, 2 * to)
        or can_walk(ring, 2 * from, 2 * to)
        or can_walk(ring, 2 * to, 2 * from)
    }
  } by bits

  linked_to_next = ring.rotate_right(1) & ring.rotate_right(2)
  (ring & sides & ~linked_to_next).count_ones() <= 1
}

// Whether the district has every pixel on the way clockwise from one place to another.
spec fn can_walk(ring: Ring, from: Int, to: Int) -> Bool {
  every step in 0..8 { step > (to - from + 8) % 8 or has(ring, (from + step) % 8) }
}

spec fn has(ring: Ring, place: Int) -> Bool { 0 <= place < 8 and (ring >> place) & 1 == 1 }
