// Decides from the pixels around a pixel whether its district can do without it.
import ./grid { Grid, Label, water }
import ./links { are_linked, can_spare, is_step }

// Which of the eight pixels belong to the same district as the one in the middle. The bits go
// clockwise, so the even ones are the pixels that share a side with it.
//
//     7 0 1
//     6 . 2
//     5 4 3
type Ring = u8

const sides: Ring = 0b0101_0101

// Beside water, a detour may go this far from the pixel. It has to be within the grid's margin.
const reach = 7
const window = 2 * reach + 1

// Whether every route through this land pixel has a detour nearby, in its own district. If so, the
// district stays whole without the pixel.
pub inline fn has_detour(grid: Grid, pixel: Int) -> Bool {
  proved require grid.at(pixel) != water
  claim if result { can_spare(grid, pixel) }

  has_near_detour(grid, pixel) or (is_by_water(grid, pixel) and has_wide_detour(grid, pixel))
}

inline fn has_near_detour(grid: Grid, pixel: Int) -> Bool {
  proved require grid.at(pixel) != water
  claim if result { can_spare(grid, pixel) }

  ring = ring_at(grid, pixel)
  spec rest = grid.with_label(pixel, water)
  spec places = around(grid, pixel)
  prove every from in 0..grid.labels.size {
    every place in 0..8 {
      if has(ring, place) and has(ring, (place + 1) % 8) {
        are_linked(rest, from, places[place]) == are_linked(rest, from, places[(place + 1) % 8])
      }
    }
  } by {
    if has(ring, place) and has(ring, (place + 1) % 8) {
      prove is_step(rest, places[place], places[(place + 1) % 8]) by { cases place }
      links.by_a_step(rest, places[place], places[(place + 1) % 8])
      links.same_piece(rest, places[place], places[(place + 1) % 8], from)
    }
  }

  prove every from in 0..grid.labels.size {
    if is_step(grid, pixel, from) { are_linked(rest, from, from) }
  } by {
    links.to_itself(rest, from)
  }

  sides_are_linked(ring)
}

pub inline fn is_by_water(grid: Grid, pixel: Int) -> Bool {
  around(grid, pixel).any(neighbor => grid.labels[neighbor] == water)
}

pub inline fn count_around(grid: Grid, pixel: Int, label: Label) -> Int {
  around(grid, pixel).count(neighbor => grid.labels[neighbor] == label)
}

// Returns the eight pixels in the order of a Ring's bits.
pub inline fn around(grid: Grid, pixel: Int) -> [Int; 8] {
  (above, below) = (pixel - grid.width, pixel + grid.width)
  [above, above + 1, pixel + 1, below + 1, below, below - 1, pixel - 1, above - 1]
}

inline fn ring_at(grid: Grid, pixel: Int) -> Ring {
  claim every place in 0..8 {
    has(result, place) == (grid.at(around(grid, pixel)[place]) == grid.at(pixel))
  }

  var ring: Ring = 0
  for place, neighbor in around(grid, pixel) {
    ring |= Ring(grid.labels[neighbor] == grid.labels[pixel]) << place
  }

  ring
}

// Looks for a way around a pond, so that a district can let go of one. It floods the district from
// one side of the pixel, with a row of the window in each word, to see if that reaches the others.
fn has_wide_detour(grid: Grid, pixel: Int) -> Bool {
  proved require grid.at(pixel) != water
  claim if result { can_spare(grid, pixel) }

  own = read_window(grid, pixel)
  spec rest = grid.with_label(pixel, water)
  beside = [(reach - 1, reach), (reach, reach + 1), (reach + 1, reach), (reach, reach - 1)]
  (first_y, first_x) = beside.first_where(((y, x)) => is_set(own[y], x)) else return true
  spec first = in_window(grid, pixel, first_y, first_x)
  proof links.to_itself(rest, first)

  var flooded = [u32(0); window], is_rising = true
  flooded[first_y] = u32(1) << first_x
  while is_rising {
    invariant is_flood(rest, pixel, first, flooded)

    before = flooded
    for y in 0..window {
      invariant is_flood(rest, pixel, first, flooded)

      row = flood_row(flooded[max(y - 1, 0)], flooded[y], flooded[min(y + 1, window - 1)], own[y])
      prove every x in 0..32 {
        if is_set(row, x) {
          x < window and are_linked(rest, first, in_window(grid, pixel, y, x))
        }
      } by {
        to = in_window(grid, pixel, y, x)
        prove every from in 0..grid.labels.size {
          if are_linked(rest, first, from) and is_step(rest, from, to) {
            are_linked(rest, first, to)
          }
        } by {
          links.one_more_step(rest, first, from, to)
        }

        prove if y > 0 { in_window(grid, pixel, y - 1, x) == to - grid.width }
        prove in_window(grid, pixel, y + 1, x) == to + grid.width
      }

      flooded[y] = row
    }

    is_rising = flooded != before
  }

  prove every a in 0..grid.labels.size {
    every b in 0..grid.labels.size {
      if are_linked(rest, first, a) and are_linked(rest, first, b) { are_linked(rest, a, b) }
    }
  } by {
    links.same_piece(rest, first, a, b)
  }

  beside.all(((y, x)) => is_set(own[y], x) == is_set(flooded[y], x))
}

// Returns the other pixels of the district that are within reach.
inline fn read_window(grid: Grid, pixel: Int) -> [u32; window] {
  claim every y in 0..window {
    every x in 0..32 {
      is_set(result[y], x)
        == (x < window
          and (y != reach or x != reach)
          and grid.at(in_window(grid, pixel, y, x)) == grid.at(pixel))
    }
  }

  var own = [u32(0); window]
  for y, edit row in own {
    start = pixel + (y - reach) * grid.width - reach
    row = read_row(grid.labels[start..start + window], grid.labels[pixel])
  }

  own[reach] &= ~(u32(1) << reach)
  own
}

inline fn read_row(labels: [Label], district: Label) -> u32 {
  require labels.size == window
  claim every x in 0..32 { is_set(result, x) == (x < window and labels[x] == district) }

  var row = u32(0)
  for x, label in labels { row |= u32(label == district) << x }

  row
}

inline fn flood_row(above: u32, row: u32, below: u32, own: u32) -> u32 {
  claim every x in 0..32 {
    if is_set(result, x) and not is_set(row, x) {
      is_set(own, x)
        and (is_set(above, x)
          or is_set(below, x)
          or (x > 0 and is_set(row, x - 1))
          or (x < 31 and is_set(row, x + 1)))
    }
  } by bits

  row | ((above | below | (row <<% 1) | (row >> 1)) & own)
}

inline fn is_set(row: u32, x: Int) -> Bool {
  require 0 <= x < 32

  (row >> x) & 1 == 1
}

spec fn in_window(grid: Grid, middle: Int, y: Int, x: Int) -> Int {
  middle + (y - reach) * grid.width + x - reach
}

// Whether all of the flooded pixels are linked with the first.
spec fn is_flood(grid: Grid, middle: Int, first: Int, flooded: [u32; window]) -> Bool {
  every y in 0..window {
    every x in 0..32 {
      if is_set(flooded[y], x) {
        x < window and are_linked(grid, first, in_window(grid, middle, y, x))
      }
    }
  }
}

// Each group of linked sides has one last side, going clockwise, unless it's the whole ring.
inline fn sides_are_linked(ring: Ring) -> Bool {
  claim result == every from in 0..4 {
    every to in 0..4 {
      not has(ring, 2 * from)
        or not has(ring, 2 * to)
        or can_walk(ring, 2 * from, 2 * to)
        or can_walk(ring, 2 * to, 2 * from)
    }
  } by bits

  linked_to_next = ring.rotate_right(1) & ring.rotate_right(2)
  (ring & sides & ~linked_to_next).count_ones() <= 1
}

// Whether the district has every pixel on the way clockwise from one place to another.
spec fn can_walk(ring: Ring, from: Int, to: Int) -> Bool {
  every step in 0..8 { step > (to - from + 8) % 8 or has(ring, (from + step) % 8) }
}

spec fn has(ring: Ring, place: Int) -> Bool { 0 <= place < 8 and (ring >> place) & 1 == 1 }
