// Passes exact numbers of pixels from oversized districts to undersized ones. If the two don't
// touch, each district on the way takes pixels on one side and gives as many on the other.
import ./board { Board }
import ./fronts { Fronts }
import ./grid { Label, max_pixels }
import ./parts { Hop, Part, Parts }
import ./routes { Routes }

// How many parts a search for a route may look at, in each pass of a sweep.
const search_limits = [16, 128, near_limit, 8192, max_pixels]

// On a large, cramped map, nearly all of the time would go on long searches for routes that carry
// nothing. So a run has a credit of parts to look at, and earns more with each pixel it delivers.
const near_limit = 1024
const first_credit = 20_000_000
const credit_per_pixel = 100_000

// Without credit there are no long searches, and a sweep has to gain this part to earn another.
const min_gain = 0.001

type Relay {
  goals: List<Int>,
  fronts: Fronts,
  routes: Routes,

  // Whether a district that can't give its surplus away may be passed land to hand on.
  crosses_walls: Bool,

  // Whether a piece keeps its last pixel, which a later route may need.
  keeps_pieces: Bool = false,

  // How many more parts the long searches may look at.
  credit: Int = 0,
}

// Brings the areas as near to the goals as it can. The goals are indexed by label.
//
// A district that's pressed thin keeps a surplus, and so is a wall that every route stops at. With
// `crosses_walls`, routes go on to the districts behind it.
pub fn settle(edit board: Board, goals: [Int], crosses_walls: Bool = false) {
  parts = Parts.of_districts(board.grid, goals.size - 1)
  var relay = Relay.new(board, goals, parts, crosses_walls)
  relay.run(edit board)
}

// This crosses walls too, and tells a district's pieces apart. So it finds the routes on which a
// district gives land on an island, and is given as much on the mainland to hand on.
pub fn settle_by_pieces(edit board: Board, goals: [Int]) {
  parts = Parts.of_pieces(board.grid, goals.size - 1)
  var relay = Relay.new(board, goals, parts, crosses_walls: true)
  for keeps_pieces in [true, false] {
    relay.keeps_pieces = keeps_pieces
    relay.run(edit board)
  }
}

fn Relay.new(board: Board, goals: [Int], take parts: Parts, crosses_walls: Bool) -> Relay {
  fronts = Fronts.new(board.grid, parts)
  routes = Routes.new(board, fronts.parts, fronts.hops())
  Relay { goals, fronts, routes, crosses_walls }
}

fn Relay.owner(self, part: Part) -> Label { @fronts.parts.owners[part] }

// One sweep's transfers may clear a hop that was blocked, so it goes on while there's progress.
fn Relay.run(edit self, edit board: Board) {
  var previous = Int.max_value()
  @credit = first_credit
  while 0 < board.distance_from(@goals) < previous {
    previous = board.distance_from(@goals)
    @sweep(edit board)
    gain = previous - board.distance_from(@goals)
    if @credit <= 0 and F64(gain) < min_gain * F64(previous) { return }
  }
}

fn Relay.surplus(self, board: Board, district: Label) -> Int {
  board.areas[district] - @goals[district]
}

// Each route either brings the areas nearer to the goals or rules out a hop, so a sweep ends. Short
// routes are used up first, so that land isn't hauled past a district that needs it.
fn Relay.sweep(edit self, edit board: Board) {
  @routes.reopen()
  for search_limit in search_limits {
    for label in 1..@goals.size { @supply(edit board, Label(label), search_limit) }
  }
}

fn Relay.supply(edit self, edit board: Board, district: Label, search_limit: Int) {
  is_long = search_limit > near_limit
  while @surplus(board, district) < 0 and (not is_long or @credit > 0) {
    search = @routes.find(@fronts.parts, district, search_limit, giver => {
      board.areas[giver] > @goals[giver]
    })

    if is_long { @credit -= search.cost }
    route = search.route else return
    need = -@surplus(board, district)
    var amount = min(@surplus(board, @owner(route[0].from)), need)
    for i, hop in route {
      passed = @fronts.pass(edit board, hop, amount, @keeps_pieces)
      if passed < amount {
        @rule_out(route[..i + 1], is_full_load: amount == need)
        if @crosses_walls { @hand_back(edit board, route[..i], amount - passed) }
      }

      amount = passed
      if amount == 0 { break }
    }

    if is_long { @credit += credit_per_pixel * amount }
  }
}

// The last of these hops has passed less than it was asked to.
fn Relay.rule_out(edit self, hops: [Hop], is_full_load: Bool) {
  last = hops[hops.size - 1]
  was_passed_land = hops.get(hops.size - 2)?.to == last.from
  if not @crosses_walls or (was_passed_land and is_full_load) { return @routes.ban(last, :blocked) }

  // A wall that a little land doesn't move may give way to more, from further back.
  if was_passed_land { @routes.ban(hops[0], :dry) } else { @routes.ban(last, :thin) }
}

// Land that's held up goes back the way that it came, so that it doesn't swell a thin district.
fn Relay.hand_back(edit self, edit board: Board, hops: [Hop], amount: Int) {
  var left = amount
  for hop in reverse hops {
    left = @fronts.pass(edit board, Hop { from: hop.to, to: hop.from }, left, @keeps_pieces)
  }
}
