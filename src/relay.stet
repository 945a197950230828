// Passes exact numbers of pixels from oversized districts to undersized ones. If the two don't
// touch, each district on the way takes pixels on one side and gives as many on the other.
import ./board { Board }
import ./fronts { Fronts }
import ./grid { Label, max_pixels }
import ./parts { Hop, Parts }
import ./routes { Routes }

// How many parts a search for a route may look at, in each pass of a sweep.
const search_limits = [16, 128, near_limit, 8192, max_pixels]

// A search that may look at more parts than this is a long one.
const near_limit = 1024

const first_credit = 20_000_000
const credit_per_pixel = 100_000

// Without credit there are no long searches, and a sweep has to gain this part to earn another.
const min_gain = 0.001

// On a large, cramped map, nearly all of the time would go on long searches for routes that carry
// nothing. So a run has a credit of parts to look at, and earns more with each pixel it delivers.
type Credit { parts: Int = first_credit }

fn Credit.is_spent(self) -> Bool { @parts <= 0 }

fn Credit.allows(self, search_limit: Int) -> Bool { search_limit <= near_limit or not @is_spent() }

fn Credit.note_search(edit self, search_limit: Int, cost: Int, delivered: Int) {
  if search_limit > near_limit { @parts += credit_per_pixel * delivered - cost }
}

// If a run crosses walls, a district that can't give its surplus away may be passed land to hand
// on. If it keeps pieces, none gives its last pixel, which a later route may need.
table Mode       | crosses_walls: Bool | keeps_pieces: Bool {
  up_to_walls    | false               | false
  past_walls     | true                | false
  keeping_pieces | true                | true
}

// The routes say where land should go, and the fronts move it. The goals are indexed by label.
type Relay { goals: List<Int>, fronts: Fronts, routes: Routes }

// Brings the areas as near to the goals as it can. The goals are indexed by label.
//
// A district that's pressed thin keeps a surplus, and so is a wall that every route stops at. With
// `crosses_walls`, routes go on to the districts behind it.
pub fn settle(edit board: Board, goals: [Int], crosses_walls: Bool = false) {
  var relay = Relay.new(board, goals, Parts.of_districts(board.grid, goals.size - 1))
  relay.run(edit board, if crosses_walls { :past_walls } else { :up_to_walls })
}

// This crosses walls too, and tells a district's pieces apart. So it finds the routes on which a
// district gives land on an island, and is given as much on the mainland to hand on.
pub fn settle_by_pieces(edit board: Board, goals: [Int]) {
  var relay = Relay.new(board, goals, Parts.of_pieces(board.grid, goals.size - 1))
  relay.run(edit board, :keeping_pieces)
  relay.run(edit board, :past_walls)
}

fn Relay.new(board: Board, goals: [Int], take parts: Parts) -> Relay {
  fronts = Fronts.new(board.grid, parts)
  routes = Routes.new(board, fronts.parts, fronts.hops())
  Relay { goals, fronts, routes }
}

// One sweep's transfers may clear a hop that was blocked, so it goes on while there's progress.
fn Relay.run(edit self, edit board: Board, mode: Mode) {
  var previous = Int.max_value(), credit = Credit {}
  while 0 < board.distance_from(@goals) < previous {
    previous = board.distance_from(@goals)
    @sweep(edit board, mode, edit credit)
    gain = previous - board.distance_from(@goals)
    if credit.is_spent() and F64(gain) < min_gain * F64(previous) { return }
  }
}

// Each route either brings the areas nearer to the goals or rules out a hop, so a sweep ends. Short
// routes are used up first, so that land isn't hauled past a district that needs it.
fn Relay.sweep(edit self, edit board: Board, mode: Mode, edit credit: Credit) {
  @routes.reopen()
  for limit in search_limits {
    for label in 1..@goals.size { @supply(edit board, Label(label), limit, mode, edit credit) }
  }
}

fn Relay.supply(
  edit self,
  edit board: Board,
  district: Label,
  limit: Int,
  mode: Mode,
  edit credit: Credit,
) {
  while surplus(board, @goals, district) < 0 and credit.allows(limit) {
    search =
      @routes.find(@fronts.parts, district, limit, giver => surplus(board, @goals, giver) > 0)
    delivered = if search.route is some(route) {
      @carry(edit board, route, district, mode)
    } else {
      0
    }

    credit.note_search(limit, search.cost, delivered)
    if search.route is none { return }
  }
}

fn surplus(board: Board, goals: [Int], district: Label) -> Int {
  board.areas[district] - goals[district]
}

// Passes land along a route to the district at its end, and returns how much arrived.
fn Relay.carry(edit self, edit board: Board, route: [Hop], district: Label, mode: Mode) -> Int {
  need = -surplus(board, @goals, district)
  var amount = min(surplus(board, @goals, @fronts.parts.owners[route[0].from]), need)
  for i, hop in route {
    passed = @fronts.pass(edit board, hop, amount, mode.keeps_pieces)
    if passed < amount {
      @rule_out(route[..i + 1], mode, is_full_load: amount == need)
      if mode.crosses_walls { @hand_back(edit board, route[..i], amount - passed, mode) }
    }

    amount = passed
    if amount == 0 { break }
  }

  amount
}

// The last of these hops has passed less than it was asked to.
fn Relay.rule_out(edit self, hops: [Hop], mode: Mode, is_full_load: Bool) {
  last = hops[hops.size - 1]
  was_passed_land = hops.get(hops.size - 2)?.to == last.from
  if not mode.crosses_walls or (was_passed_land and is_full_load) {
    return @routes.ban(last, :blocked)
  }

  // A wall that a little land doesn't move may give way to more, from further back.
  if was_passed_land { @routes.ban(hops[0], :dry) } else { @routes.ban(last, :thin) }
}

// Land that's held up goes back the way that it came, so that it doesn't swell a thin district.
fn Relay.hand_back(edit self, edit board: Board, hops: [Hop], amount: Int, mode: Mode) {
  var left = amount
  for hop in reverse hops {
    left = @fronts.pass(edit board, Hop { from: hop.to, to: hop.from }, left, mode.keeps_pieces)
  }
}
