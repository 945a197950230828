// Works out how near to its quota each district can be brought, given that land can't cross water.
//
// A body of land can only go to the districts that have a pixel on it. Within that limit, the goals
// are as nearly in proportion to the quotas as they can be.
import graph
import ./board { Board }
import ./bodies { Bodies, Holding }
import ./grid { Label }
import ./quota

// The lists are indexed by label.
pub type Sharing {
  pub readonly goals: List<Int>,
  quotas: List<Int>,
  bodies: Bodies,

  // The holdings that the goals leave no land for.
  unwanted: Set<Holding> = Set(),

  // The pixels that some holdings have turned out to be unable to give up.
  floors: Map<Holding, Int> = Map(),
}

// The land that there is to share.
type Supply {
  // The pixels of each body that are above the floors.
  sizes: List<Int>,

  // The bodies that each district has a pixel on, and the total of its floors, by label.
  holdings: List<List<Int>>,
  kept: List<Int>,
}

// Some districts, and the bodies of land that they have to share among themselves.
type Group { districts: List<Label>, bodies: Set<Int> }

// The quotas and the goals are indexed by label.
pub fn reachable_goals(board: Board, quotas: [Int]) -> List<Int> {
  Sharing.new(board, quotas).goals
}

pub fn Sharing.new(board: Board, quotas: [Int]) -> Sharing {
  var sharing = Sharing {
    goals: List.filled(quotas.size, 0),
    quotas,
    bodies: Bodies.find(board.grid),
  }

  sharing.set_goals(board, sharing.bodies.count_holdings(board.grid))
  sharing
}

// Takes it that the land which should have been given up by now can't be, and shares out the rest.
pub fn Sharing.write_off_surpluses(edit self, board: Board) {
  counts = @bodies.count_holdings(board.grid)
  for holding, count in counts {
    if board.areas[holding.district] > @goals[holding.district] or @unwanted.has(holding) {
      @floors[holding] = count
    }
  }

  @set_goals(board, counts)
}

fn Sharing.set_goals(edit self, board: Board, counts: Map<Holding, Int>) {
  supply = @supply(counts)
  @unwanted.clear()
  var waiting = linked_groups(board, supply)
  while waiting.pop() is some(group) {
    shares = supply.share_above_floors(group, @quotas, board.areas)
    crowded = supply.find_crowded(group, shares)
    if not crowded.is_empty() {
      waiting.extend(supply.split(group, crowded))
      continue
    }

    for i, district in group.districts {
      @goals[district] = supply.kept[district] + shares[i]
      for body in supply.holdings[district] {
        if not group.bodies.has(body) { @unwanted.add(Holding { district, body }) }
      }
    }
  }
}

fn Sharing.supply(self, counts: Map<Holding, Int>) -> Supply {
  var supply = Supply {
    sizes: @bodies.sizes,
    holdings: List.filled(@quotas.size, List<Int>()),
    kept: List.filled(@quotas.size, 0),
  }

  for holding, count in counts {
    floor = min(@floors.get(holding) else 0, count)
    supply.sizes[holding.body] -= floor
    supply.holdings[holding.district].push(holding.body)
    supply.kept[holding.district] += floor
  }

  supply
}

// Returns what each of a group's districts gets on top of what it keeps. One that keeps more than
// its share gets nothing, and the others share what's left.
fn Supply.share_above_floors(self, group: Group, quotas: [Int], areas: [Int]) -> List<Int> {
  free_land = group.bodies.keys().sum(body => @sizes[body])
  var takers = copy group.districts
  loop {
    shares = share_out(free_land + takers.sum(label => @kept[label]), takers, quotas, areas)
    var extras = Map<Label, Int>()
    for i, label in takers {
      if shares[i] >= @kept[label] { extras[label] = shares[i] - @kept[label] }
    }

    if extras.size == takers.size {
      return group.districts.map(label => extras.get(label) else 0)
    }

    takers = extras.keys()
  }
}

// A district with a quota of 0 gets just the pixel that it has to keep. If they're all like that,
// there's no reason for any to grow.
fn share_out(land: Size, districts: [Label], quotas: [Int], areas: [Int]) -> List<Int> {
  weights = districts.map(label => Size(quotas[label]))
  empty_count = weights.count(weight => weight == 0)
  if empty_count == districts.size {
    return quota.apportion(land, districts.map(label => Size(areas[label])))
  }

  shares = quota.apportion(land - empty_count, weights)
  List.filled_by(shares.size, i => if weights[i] == 0 { 1 } else { shares[i] })
}

// Returns the groups of districts that are linked by borders.
fn linked_groups(board: Board, supply: Supply) -> List<Group> {
  var linked = graph.UnionFind.new()
  for pair, _ in board.border_lengths { _ = linked.union(pair.low, pair.high) }

  labels = List.filled_by(board.areas.size - 1, i => Label(i + 1))
  labels.group_by(label => linked.find(label)).map((_, districts) => {
    Group { districts, bodies: Set.of(districts.flat_map(label => supply.holdings[label])) }
  })
}

// Returns the bodies that are too small for the shares of the districts that have nowhere else to
// go. It sends each share to the district's bodies as a flow, and sees where that backs up.
fn Supply.find_crowded(self, group: Group, shares: [Int]) -> Set<Int> {
  if group.bodies.size == 1 { return Set() }

  (source, sink, first_district) = (0, 1, 2)
  var edges = List<(Int, Int)>(), capacities = List<u32>(), nodes = Map<Int, Int>()
  for body in group.bodies {
    node = first_district + shares.size + nodes.size
    nodes[body] = node
    edges.push((node, sink))
    capacities.push(u32(@sizes[body]))
  }

  for i, label in group.districts {
    edges.push((source, first_district + i))
    capacities.push(u32(shares[i]))
    for body in @holdings[label] {
      edges.push((first_district + i, nodes.get(body) else continue))
      capacities.push(u32.max_value())
    }
  }

  network = graph.Network.from_edges(first_district + shares.size + nodes.size, edges)
    else panic("a map has fewer pieces than a network can have edges")
  flow = network.max_flow(source, sink, capacities)
  Set.of(nodes.filter_map((body, node) => if flow.is_source_side[node] {
    some(body)
  } else {
    none
  }))
}

// The crowded bodies are left to the districts that have no others.
fn Supply.split(self, group: Group, crowded: Set<Int>) -> List<Group> {
  roomy = group.bodies.difference(crowded)
  can_leave = Set.of(group.districts.filter(label => @holdings[label].any(body => roomy.has(body))))
  [
    Group { districts: group.districts.filter(label => not can_leave.has(label)), bodies: crowded },
    Group { districts: can_leave.keys(), bodies: roomy },
  ]
}
