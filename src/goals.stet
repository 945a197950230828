// Works out how near to its quota each district can be brought, given that land can't cross water.
//
// A body of land can only go to the districts that have a pixel on it. Within that limit, the goals
// are as nearly in proportion to the quotas as they can be.
import graph
import ./board { Board }
import ./bodies { Bodies }
import ./grid { Grid, Label }
import ./quota

// The land that there is to share.
type Supply {
  sizes: List<Int>,  // This is indexed by body.

  // The bodies that each district has a pixel on, by label.
  holdings: List<List<Int>>,
}

// Some districts, and the bodies of land that they have to share among themselves.
type Group { districts: List<Label>, bodies: Set<Int> }

// The quotas and the goals are indexed by label.
pub fn reachable_goals(board: Board, quotas: [Int]) -> List<Int> {
  supply = Supply.find(board.grid, quotas.size - 1)
  var goals = List.filled(quotas.size, 0), waiting = linked_groups(board, supply)
  while waiting.pop() is some(group) {
    land = group.bodies.keys().sum(body => supply.sizes[body])
    shares = share_out(land, group.districts, quotas, board.areas)
    crowded = supply.find_crowded(group, shares)
    if crowded.is_empty() {
      for i, label in group.districts { goals[label] = shares[i] }
    } else {
      waiting.extend(supply.split(group, crowded))
    }
  }

  goals
}

// A district with a quota of 0 gets just the pixel that it has to keep. If they're all like that,
// there's no reason for any to grow.
fn share_out(land: Size, districts: [Label], quotas: [Int], areas: [Int]) -> List<Int> {
  weights = districts.map(label => Size(quotas[label]))
  empty_count = weights.count(weight => weight == 0)
  if empty_count == districts.size {
    return quota.apportion(land, districts.map(label => Size(areas[label])))
  }

  shares = quota.apportion(land - empty_count, weights)
  List.filled_by(shares.size, i => if weights[i] == 0 { 1 } else { shares[i] })
}

fn Supply.find(grid: Grid, district_count: Size) -> Supply {
  bodies = Bodies.find(grid)
  var holdings = List.filled(district_count + 1, List<Int>())
  for holding, _ in bodies.count_holdings(grid) { holdings[holding.district].push(holding.body) }
  Supply { sizes: bodies.sizes, holdings }
}

// Returns the groups of districts that are linked by borders.
fn linked_groups(board: Board, supply: Supply) -> List<Group> {
  var linked = graph.UnionFind.new()
  for pair, _ in board.border_lengths { _ = linked.union(pair.low, pair.high) }

  labels = List.filled_by(board.areas.size - 1, i => Label(i + 1))
  labels.group_by(label => linked.find(label)).map((_, districts) => {
    Group { districts, bodies: Set.of(districts.flat_map(label => supply.holdings[label])) }
  })
}

// Returns the bodies that are too small for the shares of the districts that have nowhere else to
// go. It sends each share to the district's bodies as a flow, and sees where that backs up.
fn Supply.find_crowded(self, group: Group, shares: [Int]) -> Set<Int> {
  if group.bodies.size == 1 { return Set() }

  (source, sink, first_district) = (0, 1, 2)
  var edges = List<(Int, Int)>(), capacities = List<u32>(), nodes = Map<Int, Int>()
  for body in group.bodies {
    node = first_district + shares.size + nodes.size
    nodes[body] = node
    edges.push((node, sink))
    capacities.push(u32(@sizes[body]))
  }

  for i, label in group.districts {
    edges.push((source, first_district + i))
    capacities.push(u32(shares[i]))
    for body in @holdings[label] {
      edges.push((first_district + i, nodes.get(body) else continue))
      capacities.push(u32.max_value())
    }
  }

  network = graph.Network.from_edges(first_district + shares.size + nodes.size, edges)
    else panic("a map has fewer pieces than a network can have edges")
  flow = network.max_flow(source, sink, capacities)
  Set.of(nodes.filter_map((body, node) => if flow.is_source_side[node] {
    some(body)
  } else {
    none
  }))
}

// The crowded bodies are left to the districts that have no others.
fn Supply.split(self, group: Group, crowded: Set<Int>) -> List<Group> {
  roomy = group.bodies.difference(crowded)
  can_leave = Set.of(group.districts.filter(label => @holdings[label].any(body => roomy.has(body))))
  [
    Group { districts: group.districts.filter(label => not can_leave.has(label)), bodies: crowded },
    Group { districts: can_leave.keys(), bodies: roomy },
  ]
}
