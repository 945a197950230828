// Works out a smooth current that makes undersized districts swell and oversized ones shrink.
//
// The land is cut into square cells, which are joined by pipes wherever land runs from one into the
// next. Undersized districts pump into their cells, and oversized ones drain theirs. So the current
// runs from the first to the second, and along the coast, never across it.
import math
import ./grid { Grid, water }
import ./pressure { Network, Pipe }

// There are about this many cells for each district, within these bounds. With more, solving for
// the pressures would take longer than moving the pixels.
const cells_per_district = 12
const min_cells = 10_000
const max_cells = 100_000

// In one round, no cell grows or shrinks by more than this part of its size, no district makes up
// more than this part of its error, and no pixel is carried further than this.
const max_strain = 0.4
const max_step = 0.6
pub const max_shift = 16

// No cell is asked to grow by more than this many times its size, so that one crowded spot can't
// hold the whole map to tiny steps.
const max_growth = 20.0

// A distance in pixels, with y growing downward.
pub data Shift { x: F32 = 0.0, y: F32 = 0.0 }

// The cells that have land are the network's vessels.
type Cell { vessel: u32 = 0, land: F32 = 0.0, shift: Shift = Shift {} }

pub type Current {
  cell_size: Int,
  cells_across: Int,
  cells: List<Cell>,
  cell_of_vessel: List<Int>,
  network: Network,
}

pub fn Current.new(grid: Grid, land: Size, district_count: Size) -> Current {
  cell_count = (cells_per_district * district_count).clamp(min_cells, max_cells)
  cell_size = max((land / cell_count).isqrt(), 2)
  cells_across = grid.width / cell_size + 2
  var cells = List.filled(cells_across * (grid.height / cell_size + 2), Cell {})

  // These count the pixels on each cell's right and lower side that have land beyond them.
  var open_right = List.filled(cells.size, 0), open_below = List.filled(cells.size, 0)
  for pixel, label in grid.labels {
    if label == water { continue }
    (x, y) = (pixel % grid.width, pixel / grid.width)
    at = y / cell_size * cells_across + x / cell_size
    cells[at].land += 1.0
    if (x + 1) % cell_size == 0 and grid.labels[pixel + 1] != water { open_right[at] += 1 }
    if (y + 1) % cell_size == 0 and grid.labels[pixel + grid.width] != water { open_below[at] += 1 }
  }

  cell_of_vessel = List.filled_by(cells.size, at => at).filter(at => cells[at].land > 0.0)
  for vessel, at in cell_of_vessel { cells[at].vessel = u32(vessel) }

  var pipes = List<Pipe>()
  for at in cell_of_vessel {
    for (next, opening) in [(at + 1, open_right[at]), (at + cells_across, open_below[at])] {
      if opening == 0 { continue }
      width = F64(opening) / F64(cell_size)
      pipes.push(Pipe { from: cells[at].vessel, to: cells[next].vessel, width })
    }
  }

  network = Network.new(cell_of_vessel.map(at => F64(cells[at].land)), pipes)
  Current { cell_size, cells_across, cells, cell_of_vessel, network }
}

// Sets the current for the next round. The areas and the goals are indexed by label. Returns the
// work that the pumps do, which grows with how much land has to move and how far.
pub fn Current.aim(edit self, grid: Grid, areas: [Int], goals: [Int]) -> F64 {
  inflows = @inflows(grid, areas, goals)
  @network.solve(inflows)
  velocities = @velocities()

  // The fastest few cells, which are in narrows, are held back so that they don't slow the rest.
  speeds = velocities.map(((x, y)) => x.hypot(y)).sorted_by(speed => speed)
  typical_top_speed = speeds[speeds.size * 99 / 100]
  reach = F64(max_shift)
  var step = max_step
  if step * typical_top_speed > reach { step = reach / typical_top_speed }
  for inflow in inflows {
    strain = inflow.abs() / F64(@cell_size * @cell_size)
    if step * strain > max_strain { step = max_strain / strain }
  }

  for vessel, (x, y) in velocities {
    scale = if step * x.hypot(y) > reach { reach / x.hypot(y) } else { step }
    @cells[@cell_of_vessel[vessel]].shift = Shift { x: F32(scale * x), y: F32(scale * y) }
  }

  math.dot(inflows, @network.pressures)
}

// Spreads each district's shortfall or surplus evenly over its pixels, and adds that up by vessel.
fn Current.inflows(self, grid: Grid, areas: [Int], goals: [Int]) -> List<F64> {
  var per_pixel = List.filled(areas.size, 0.0), inflows = List.filled(@cell_of_vessel.size, 0.0)
  for label in 1..areas.size {
    per_pixel[label] = F64(goals[label] - areas[label]) / F64(areas[label])
  }

  for vessel, at in @cell_of_vessel {
    (left, top) = (at % @cells_across * @cell_size, at / @cells_across * @cell_size)
    for y in top..min(top + @cell_size, grid.height) {
      row = grid.labels[y * grid.width..][left..min(left + @cell_size, grid.width)]
      inflows[vessel] += row.sum(label => per_pixel[label])
    }

    inflows[vessel] = min(inflows[vessel], max_growth * F64(@cell_size * @cell_size))
  }

  @network.cancel_net_inflows(edit inflows)
  inflows
}

// Returns each vessel's velocity, which is the flow through its sides over the size of their
// openings.
fn Current.velocities(self) -> List<(F64, F64)> {
  var flows = List.filled(@cell_of_vessel.size, [0.0, 0.0])
  var openings = List.filled(@cell_of_vessel.size, [0.0, 0.0])
  for pipe in @network.pipes {
    axis = if @cell_of_vessel[pipe.to] == @cell_of_vessel[pipe.from] + 1 { 0 } else { 1 }
    for vessel in [pipe.from, pipe.to] {
      flows[vessel][axis] += @network.flow(pipe)
      openings[vessel][axis] += pipe.width * F64(@cell_size)
    }
  }

  // An opening is at least a pixel wide, and without one there's no flow.
  List.filled_by(flows.size, vessel => {
    (flow, opening) = (flows[vessel], openings[vessel])
    (flow[0] / max(opening[0], 1.0), flow[1] / max(opening[1], 1.0))
  })
}

// Returns how far the current carries this land pixel in a round. It blends the four nearest cells
// by their land, so that the water doesn't drag on the coast.
pub fn Current.shift_at(self, x: Int, y: Int) -> Shift {
  (column, rightward) = @between_centers(x)
  (row, downward) = @between_centers(y)
  var total = Shift {}, weights = F32(0)
  for down, row_share in [1.0 - downward, downward] {
    for right, column_share in [1.0 - rightward, rightward] {
      cell = @cells[(row + down) * @cells_across + column + right]
      weight = row_share * column_share * cell.land
      total = Shift { x: total.x + weight * cell.shift.x, y: total.y + weight * cell.shift.y }
      weights += weight
    }
  }

  Shift { x: total.x / weights, y: total.y / weights }
}

// Returns the last cell whose center is before a pixel's, and how far the pixel is toward the next.
inline fn Current.between_centers(self, coordinate: Int) -> (Int, F32) {
  half_pixels = u32(max(2 * coordinate + 1 - @cell_size, 0))
  period = u32(2 * @cell_size)
  (half_pixels / period, F32(half_pixels % period) / F32(period))
}
