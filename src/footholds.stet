// The current can sweep a shrinking district off an island that it turns out to need. A district
// only grows from land that it has, so this gives it a pixel there again.
import ./board { Board }
import ./bodies { Bodies }
import ./borders { Pair }
import ./grid { Grid, Label, water }
import ./neighborhood

// Puts each district that has no surplus back on the bodies of land that it was on in the first
// grid, and on its old ground if it can. Returns none if that changes nothing.
pub fn restore(board: Board, first: Grid, goals: [Int]) -> Board? {
  bodies = Bodies.find(first)
  held = bodies.count_holdings(board.grid)
  var exiles = List.filled(bodies.sizes.size, List<Label>())
  for holding, _ in bodies.count_holdings(first) {
    if not held.has(holding) and board.areas[holding.district] <= goals[holding.district] {
      exiles[holding.body].push(holding.district)
    }
  }

  var grid = copy board.grid, has_moved = copy board.has_moved
  for may_go_anywhere in [false, true] {
    for pixel, first_owner in first.labels {
      if first_owner == water { continue }
      edit waiting = exiles[bodies.at(pixel)]
      place = waiting.find_where(exile => {
        (may_go_anywhere or exile == first_owner)
          and board.border_lengths.has(Pair.of(exile, grid.labels[pixel]))
          and is_spare(grid, pixel)
      }) else continue

      grid.labels[pixel] = waiting.remove(place)
      has_moved[pixel] = true
    }
  }

  if grid == board.grid { return none }
  Board.resume(grid, has_moved, goals.size - 1)
}

// Whether a district that takes the pixel touches just its owner, and leaves that one whole.
fn is_spare(grid: Grid, pixel: Int) -> Bool {
  (owner, sides) = (grid.labels[pixel], grid.beside(pixel))
  owner != water
    and sides.all(next => grid.labels[next] == owner or grid.labels[next] == water)
    and neighborhood.has_detour(grid, pixel)
}
