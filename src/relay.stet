// Passes exact numbers of pixels from oversized districts to undersized ones. If the two don't
// touch, each district on the way takes pixels on one side and gives as many on the other.
import ./board { Board, Move }
import ./borders
import ./grid { Grid, Label, max_districts, water }

// How many districts a search for a route may look at, in each pass of a sweep.
const search_limits = [16, 128, 1024, 8192, max_districts]

// A border, crossed in one direction.
data Hop { from: Label, to: Label }

type Relay {
  goals: List<Int>,
  neighbors: List<List<Label>>,

  // The pixels that each hop could move. A list may also have repeats, and pixels that no longer
  // belong in it, which are weeded out when it's used.
  fronts: Map<Hop, List<u32>>,

  // The hops that have run out of pixels that they may move, in this sweep.
  blocked: Set<Hop> = Set(),

  // Whether a district that can't give its surplus away may be passed land to hand on. If so, `dry`
  // has the hops that can't start a route in this sweep, though they may carry one on.
  crosses_walls: Bool,
  dry: Set<Hop> = Set(),

  // For each district that the search for a route has reached, the next one on the way. The others
  // have water.
  leads_to: List<Label>,
}

// Brings the areas as near to the goals as it can. The goals are indexed by label.
//
// A district that's pressed thin keeps a surplus, and so is a wall that every route stops at. With
// `crosses_walls`, routes go on to the districts behind it.
pub fn settle(edit board: Board, goals: [Int], crosses_walls: Bool = false) {
  var relay = Relay.new(board, goals, crosses_walls)

  // One sweep's transfers may clear a hop that was blocked, so it goes on while there's progress.
  var previous = Int.max_value()
  while 0 < board.distance_from(goals) < previous {
    previous = board.distance_from(goals)
    relay.sweep(edit board)
  }
}

fn Relay.new(board: Board, goals: [Int], crosses_walls: Bool) -> Relay {
  // Routes try long borders first, where the same number of pixels makes less of a bulge.
  var neighbors = List.filled(goals.size, List<Label>())
  for border in board.border_lengths.entry_list().sorted_by(border => -border.value) {
    neighbors[border.key.low].push(border.key.high)
    neighbors[border.key.high].push(border.key.low)
  }

  leads_to = List.filled(goals.size, water)
  var relay = Relay { goals, neighbors, fronts: Map(), crosses_walls, leads_to }
  borders.each_side(board.grid, (a, b) => relay.note_side(board.grid, a, b))
  relay
}

fn Relay.note_side(edit self, grid: Grid, a: Int, b: Int) {
  @fronts.get_or_insert(Hop { from: grid.labels[a], to: grid.labels[b] }, []).push(u32(a))
  @fronts.get_or_insert(Hop { from: grid.labels[b], to: grid.labels[a] }, []).push(u32(b))
}

fn Relay.surplus(self, board: Board, district: Label) -> Int {
  board.areas[district] - @goals[district]
}

// Each route either brings the areas nearer to the goals or rules out a hop, so a sweep ends. Short
// routes are used up first, so that land isn't hauled past a district that needs it.
fn Relay.sweep(edit self, edit board: Board) {
  @blocked.clear()
  @dry.clear()
  @leads_to.fill(water)
  for search_limit in search_limits {
    for label in 1..@goals.size { @supply(edit board, Label(label), search_limit) }
  }
}

fn Relay.supply(edit self, edit board: Board, district: Label, search_limit: Int) {
  while @surplus(board, district) < 0 {
    route = @find_route(board, district, search_limit) else return
    need = -@surplus(board, district)
    var amount = min(@surplus(board, route[0].from), need)
    for i, hop in route {
      passed = @pass(edit board, hop, amount)
      if passed < amount {
        // A wall that a little land doesn't move may give way to more, from further back.
        blames_the_giver = @crosses_walls and (i == 0 or amount < need)
        if blames_the_giver { @dry.add(route[0]) } else { @blocked.add(hop) }
        if @crosses_walls { @hand_back(edit board, route[..i], amount - passed) }
      }

      amount = passed
      if amount == 0 { break }
    }
  }
}

// Land that's held up goes back the way that it came, so that it doesn't swell a thin district.
fn Relay.hand_back(edit self, edit board: Board, hops: [Hop], amount: Int) {
  var left = amount
  for hop in reverse hops {
    left = @pass(edit board, Hop { from: hop.to, to: hop.from }, left)
  }
}

// Whether the search has reached a district that can start its route.
fn Relay.can_give(self, board: Board, district: Label) -> Bool {
  @surplus(board, district) > 0 and not @dry.has(Hop { from: district, to: @leads_to[district] })
}

// Returns the hops from the nearest district that can give, if it's among the `limit` nearest.
fn Relay.find_route(edit self, board: Board, end: Label, limit: Int) -> List<Hop>? {
  var queue: List<Label> = [end], next = 0
  @leads_to[end] = end
  while next < min(queue.size, limit) and not @can_give(board, queue[next]) {
    to = queue[next]
    next += 1
    for from in @neighbors[to] {
      if @leads_to[from] != water or @blocked.has(Hop { from, to }) { continue }
      @leads_to[from] = to
      queue.push(from)
    }
  }

  // No surplus can reach these districts. Their marks stay, so that later searches skip them.
  if next == queue.size { return none }

  route = if next < limit { some(@trace_route(queue[next], end)) } else { none }
  for district in queue { @leads_to[district] = water }
  route
}

fn Relay.trace_route(self, start: Label, end: Label) -> List<Hop> {
  var route = List<Hop>(), from = start
  while from != end {
    route.push(Hop { from, to: @leads_to[from] })
    from = @leads_to[from]
  }

  route
}

// Moves up to `amount` pixels across a border, and returns how many it moved.
fn Relay.pass(edit self, edit board: Board, hop: Hop, amount: Int) -> Int {
  var passed = 0
  while passed < amount {
    // Only the better part of a layer is taken at once, which keeps the border smooth.
    offers = @offers(board.grid, hop)
    (before, limit) = (passed, min(amount, passed + offers.size.ceil_div(3)))
    for pixel in offers {
      if passed == limit { break }
      if board.transfer([Move { pixel, to: hop.to }]) is not none { continue }
      passed += 1
      for neighbor in board.grid.beside(pixel) {
        other = board.grid.labels[neighbor]
        if other != hop.to and other != water { @note_side(board.grid, pixel, neighbor) }
      }
    }

    if passed == before { break }
  }

  passed
}

// Returns the pixels that a hop could move, starting with those that jut furthest into the taker.
fn Relay.offers(edit self, grid: Grid, hop: Hop) -> List<u32> {
  edit front = @fronts.get(hop) else panic("neighbors have a front")
  front.retain(pixel => {
    grid.labels[pixel] == hop.from and grid.beside(pixel).any(next => grid.labels[next] == hop.to)
  })

  front.sort()
  front.dedup()
  var ranked = front.map(pixel => (giver_lead(grid, pixel, hop), pixel))
  ranked.sort()
  ranked.map(((_, pixel)) => pixel)
}

// Returns how much more of the 7 by 7 pixels around this one is the giver's than the taker's.
// Nearer pixels count for more.
fn giver_lead(grid: Grid, pixel: Int, hop: Hop) -> Int {
  weights = [1, 3, 6, 8, 6, 3, 1]
  var lead = 0
  for row, row_weight in weights {
    start = pixel + (row - 3) * grid.width - 3
    for column, label in grid.labels[start..start + 7] {
      lead += row_weight * weights[column] * (Int(label == hop.from) - Int(label == hop.to))
    }
  }

  lead
}
