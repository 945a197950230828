// Decides from the eight pixels around a pixel whether its district can do without it.
import ./grid { Grid, water }

// Which of the eight pixels belong to the same district as the one in the middle. The bits go
// clockwise, so the even ones are the pixels that share a side with it.
//
//     7 0 1
//     6 . 2
//     5 4 3
type Ring = u8

const sides: Ring = 0b0101_0101

// Whether every route through this land pixel has a detour in its own district, just around it. If
// so, the district stays whole without the pixel.
pub inline fn has_detour(grid: Grid, pixel: Int) -> Bool { sides_are_linked(ring_at(grid, pixel)) }

pub inline fn is_by_water(grid: Grid, pixel: Int) -> Bool {
  around(grid, pixel).any(neighbor => grid.labels[neighbor] == water)
}

// Returns the eight pixels in the order of a Ring's bits.
pub inline fn around(grid: Grid, pixel: Int) -> [Int; 8] {
  (above, below) = (pixel - grid.width, pixel + grid.width)
  [above, above + 1, pixel + 1, below + 1, below, below - 1, pixel - 1, above - 1]
}

inline fn ring_at(grid: Grid, pixel: Int) -> Ring {
  var ring: Ring = 0
  for place, neighbor in around(grid, pixel) {
    ring |= Ring(grid.labels[neighbor] == grid.labels[pixel]) << place
  }

  ring
}

// Each group of linked sides has one last side, going clockwise, unless it's the whole ring.
inline fn sides_are_linked(ring: Ring) -> Bool {
  claim result == every from in 0..4 {
    every to in 0..4 {
      not has(ring, 2 * from)
        or not has(ring, 2 * to)
        or can_walk(ring, 2 * from, 2 * to)
        or can_walk(ring, 2 * to, 2 * from)
    }
  } by bits

  linked_to_next = ring.rotate_right(1) & ring.rotate_right(2)
  (ring & sides & ~linked_to_next).count_ones() <= 1
}

// Whether the district has every pixel on the way clockwise from one place to another.
spec fn can_walk(ring: Ring, from: Int, to: Int) -> Bool {
  every step in 0..8 { step > (to - from + 8) % 8 or has(ring, (from + step) % 8) }
}

spec fn has(ring: Ring, place: Int) -> Bool { 0 <= place < 8 and (ring >> place) & 1 == 1 }
