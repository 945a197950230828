// Finds the relay's routes, from a part with a surplus to a district that's short, and remembers
// which hops have been ruled out.
import ./board { Board }
import ./borders { Pair }
import ./grid { Label }
import ./parts { Hop, Part, Parts, no_part }

// What a hop that has passed too little may no longer do. Each case rules out all that those above
// it do.
pub type Ban =
  | dry      // Its giver's surplus is too small to move a wall, so it can't start a route.
  | thin     // Its giver is too thin, so that can't be made up to it in another part either.
  | blocked  // It has run out of pixels that it may move, so it can't carry a route on.

// This marks a part that no surplus can reach, so that later searches skip it.
const cut_off: Part = u32.max_value()

// The lists are indexed by part.
pub type Routes {
  neighbors: List<List<Part>>,
  bans: Map<Hop, Ban> = Map(),

  // The neighbors whose hop to a part isn't blocked. Looking each up in `bans` would slow a search.
  open: List<List<Part>>,

  // For each part that a search has reached, the next one on the way. Between searches, each entry
  // is either `no_part` or `cut_off`.
  leads_to: List<Part>,
}

// The cost is the number of parts that were looked at.
pub data Search { route: List<Hop>?, cost: Int }

// Routes try long borders first, where the same number of pixels makes less of a bulge.
pub fn Routes.new(board: Board, parts: Parts, hops: [Hop]) -> Routes {
  var neighbors = List.filled(parts.owners.size, List<Part>())
  by_border = hops.group_by(hop => Pair.of(parts.owners[hop.from], parts.owners[hop.to]))
  for border in board.border_lengths.entry_list().sorted_by(border => -border.value) {
    for hop in by_border.get(border.key) else panic("a border has a hop") {
      neighbors[hop.to].push(hop.from)
    }
  }

  Routes { neighbors, open: neighbors, leads_to: List.filled(parts.owners.size, no_part) }
}

// Forgets the bans, and which parts were cut off.
pub fn Routes.reopen(edit self) {
  for hop, ban in @bans {
    if ban == :blocked { @open[hop.to] = @neighbors[hop.to] }
  }

  @bans.clear()
  @leads_to.fill(no_part)
}

pub fn Routes.ban(edit self, hop: Hop, ban: Ban) {
  edit worst = @bans.get_or_insert(hop, ban)
  if Int(ban) > Int(worst) { worst = ban }
  if ban == :blocked { @open[hop.to].retain(from => from != hop.from) }
}

// Finds the hops from the nearest part that can give a surplus, if it's among the `limit` nearest.
pub fn Routes.find(
  edit self,
  parts: Parts,
  end: Label,
  limit: Int,
  has_surplus: fn(Label) -> Bool,
) -> Search {
  (reached, cost) = @explore(parts, end, limit, has_surplus)
  is_dead_end = cost == reached.size
  route = if is_dead_end or cost == limit { none } else { some(@trace(parts, reached[cost], end)) }
  for part in reached {
    @leads_to[part] = if is_dead_end { cut_off } else { no_part }
  }

  Search { route, cost }
}

// Goes outward from a district, and marks the way back. Returns the parts that it reached, nearest
// first, and how many it had looked at when it came to a giver, to the limit or to their end.
fn Routes.explore(
  edit self,
  parts: Parts,
  end: Label,
  limit: Int,
  has_surplus: fn(Label) -> Bool,
) -> (List<Part>, Int) {
  var queue = copy parts.owned[end], next = 0, entered = Set<Label>()
  for part in queue { @leads_to[part] = part }
  while next < min(queue.size, limit) {
    (to, owner) = (queue[next], parts.owners[queue[next]])
    onward = Hop { from: to, to: @leads_to[to] }
    is_border = parts.owners[onward.to] != owner
    if is_border and has_surplus(owner) and not @bans.has(onward) { break }
    next += 1
    for from in @open[to] {
      if @leads_to[from] != no_part { continue }
      @leads_to[from] = to
      queue.push(from)
    }

    // What a district gives from one part may be made up to it in another.
    if parts.owned[owner].size == 1 or entered.has(owner) or @bans.get(onward) == :thin { continue }
    entered.add(owner)
    for other in parts.owned[owner] {
      if @leads_to[other] != no_part { continue }
      @leads_to[other] = to
      queue.push(other)
    }
  }

  (queue, next)
}

fn Routes.trace(self, parts: Parts, start: Part, end: Label) -> List<Hop> {
  var route = List<Hop>(), from = start
  while parts.owners[from] != end {
    to = @leads_to[from]
    if parts.owners[to] != parts.owners[from] { route.push(Hop { from, to }) }
    from = to
  }

  route
}
