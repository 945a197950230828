// Passes exact numbers of pixels from oversized districts to undersized ones. If the two don't
// touch, each district on the way takes pixels on one side and gives as many on the other.
import ./board { Board }
import ./borders
import ./fronts { Fronts }
import ./grid { Label, max_pixels }
import ./parts { Hop, Part, Parts, no_part }

// How many parts a search for a route may look at, in each pass of a sweep.
const search_limits = [16, 128, near_limit, 8192, max_pixels]

// On a large, cramped map, nearly all of the time would go on long searches for routes that carry
// nothing. So a run has a credit of parts to look at, and earns more with each pixel it delivers.
const near_limit = 1024
const first_credit = 20_000_000
const credit_per_pixel = 100_000

// Without credit there are no long searches, and a sweep has to gain this part to earn another.
const min_gain = 0.001

type Relay {
  goals: List<Int>,
  fronts: Fronts,
  neighbors: List<List<Part>>,

  // The hops that have run out of pixels that they may move, in this sweep.
  blocked: Set<Hop> = Set(),

  // Whether a district that can't give its surplus away may be passed land to hand on. If so, `dry`
  // has the hops that can't start a route in this sweep, though they may carry one on.
  crosses_walls: Bool,
  dry: Set<Hop> = Set(),

  // The dry hops whose giver is too thin. The others only have too small a surplus to move a wall.
  thin: Set<Hop> = Set(),

  // Whether a piece keeps its last pixel, which a later route may need.
  keeps_pieces: Bool = false,

  // For each part that the search for a route has reached, the next one on the way.
  leads_to: List<Part>,

  // How many more parts the long searches may look at.
  credit: Int = 0,
}

// Brings the areas as near to the goals as it can. The goals are indexed by label.
//
// A district that's pressed thin keeps a surplus, and so is a wall that every route stops at. With
// `crosses_walls`, routes go on to the districts behind it.
pub fn settle(edit board: Board, goals: [Int], crosses_walls: Bool = false) {
  parts = Parts.of_districts(board.grid, goals.size - 1)
  var relay = Relay.new(board, goals, parts, crosses_walls)
  relay.run(edit board)
}

// This crosses walls too, and tells a district's pieces apart. So it finds the routes on which a
// district gives land on an island, and is given as much on the mainland to hand on.
pub fn settle_by_pieces(edit board: Board, goals: [Int]) {
  parts = Parts.of_pieces(board.grid, goals.size - 1)
  var relay = Relay.new(board, goals, parts, crosses_walls: true)
  for keeps_pieces in [true, false] {
    relay.keeps_pieces = keeps_pieces
    relay.run(edit board)
  }
}

fn Relay.new(board: Board, goals: [Int], take parts: Parts, crosses_walls: Bool) -> Relay {
  neighbors = List.filled(parts.owners.size, List<Part>())
  leads_to = List.filled(parts.owners.size, no_part)
  fronts = Fronts.new(board.grid, parts)
  var relay = Relay { goals, fronts, neighbors, crosses_walls, leads_to }

  // Routes try long borders first, where the same number of pixels makes less of a bulge.
  hops =
    relay.fronts.hops().group_by(hop => borders.Pair.of(relay.owner(hop.from), relay.owner(hop.to)))
  for border in board.border_lengths.entry_list().sorted_by(border => -border.value) {
    for hop in hops.get(border.key) else panic("a border has a front") {
      relay.neighbors[hop.to].push(hop.from)
    }
  }

  relay
}

fn Relay.owner(self, part: Part) -> Label { @fronts.parts.owners[part] }

// One sweep's transfers may clear a hop that was blocked, so it goes on while there's progress.
fn Relay.run(edit self, edit board: Board) {
  var previous = Int.max_value()
  @credit = first_credit
  while 0 < board.distance_from(@goals) < previous {
    previous = board.distance_from(@goals)
    @sweep(edit board)
    gain = previous - board.distance_from(@goals)
    if @credit <= 0 and F64(gain) < min_gain * F64(previous) { return }
  }
}

fn Relay.surplus(self, board: Board, district: Label) -> Int {
  board.areas[district] - @goals[district]
}

// Each route either brings the areas nearer to the goals or rules out a hop, so a sweep ends. Short
// routes are used up first, so that land isn't hauled past a district that needs it.
fn Relay.sweep(edit self, edit board: Board) {
  @blocked.clear()
  @dry.clear()
  @thin.clear()
  @leads_to.fill(no_part)
  for search_limit in search_limits {
    for label in 1..@goals.size { @supply(edit board, Label(label), search_limit) }
  }
}

fn Relay.supply(edit self, edit board: Board, district: Label, search_limit: Int) {
  is_long = search_limit > near_limit
  while @surplus(board, district) < 0 and (not is_long or @credit > 0) {
    route = @find_route(board, district, search_limit) else return
    need = -@surplus(board, district)
    var amount = min(@surplus(board, @owner(route[0].from)), need)
    for i, hop in route {
      passed = @fronts.pass(edit board, hop, amount, @keeps_pieces)
      if passed < amount {
        @rule_out(route[..i + 1], is_full_load: amount == need)
        if @crosses_walls { @hand_back(edit board, route[..i], amount - passed) }
      }

      amount = passed
      if amount == 0 { break }
    }

    if is_long { @credit += credit_per_pixel * amount }
  }
}

// The last of these hops has passed less than it was asked to.
fn Relay.rule_out(edit self, hops: [Hop], is_full_load: Bool) {
  last = hops[hops.size - 1]
  was_passed_land = hops.get(hops.size - 2)?.to == last.from
  if not @crosses_walls or (was_passed_land and is_full_load) { return @blocked.add(last) }

  // A wall that a little land doesn't move may give way to more, from further back.
  @dry.add(if was_passed_land { hops[0] } else { last })
  if not was_passed_land { @thin.add(last) }
}

// Land that's held up goes back the way that it came, so that it doesn't swell a thin district.
fn Relay.hand_back(edit self, edit board: Board, hops: [Hop], amount: Int) {
  var left = amount
  for hop in reverse hops {
    left = @fronts.pass(edit board, Hop { from: hop.to, to: hop.from }, left, @keeps_pieces)
  }
}

// Returns the hops from the nearest part that can give a surplus, if it's among the `limit`
// nearest.
fn Relay.find_route(edit self, board: Board, end: Label, limit: Int) -> List<Hop>? {
  var queue = copy @fronts.parts.owned[end], next = 0, entered = Set<Label>()
  for part in queue { @leads_to[part] = part }
  while next < min(queue.size, limit) {
    (to, owner) = (queue[next], @owner(queue[next]))
    onward = Hop { from: to, to: @leads_to[to] }
    is_border = @owner(onward.to) != owner
    if is_border and @surplus(board, owner) > 0 and not @dry.has(onward) { break }
    next += 1
    for from in @neighbors[to] {
      if @leads_to[from] != no_part or @blocked.has(Hop { from, to }) { continue }
      @leads_to[from] = to
      queue.push(from)
    }

    // What a district gives from one part may be made up to it in another.
    if @fronts.parts.owned[owner].size == 1 or entered.has(owner) or @thin.has(onward) { continue }
    entered.add(owner)
    for other in @fronts.parts.owned[owner] {
      if @leads_to[other] != no_part { continue }
      @leads_to[other] = to
      queue.push(other)
    }
  }

  if limit > near_limit { @credit -= next }

  // No surplus can reach these parts. Their marks stay, so that later searches skip them.
  if next == queue.size { return none }

  route = if next < limit { some(@trace_route(queue[next], end)) } else { none }
  for part in queue { @leads_to[part] = no_part }
  route
}

fn Relay.trace_route(self, start: Part, end: Label) -> List<Hop> {
  var route = List<Hop>(), from = start
  while @owner(from) != end {
    to = @leads_to[from]
    if @owner(to) != @owner(from) { route.push(Hop { from, to }) }
    from = to
  }

  route
}
