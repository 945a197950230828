// Finds the districts whose pixels are all cut off from the land that they border, as when a ward's
// rock covers a pixel's center and its waterfront doesn't.
import ./bodies { Bodies }
import ./district { District }
import ./grid { Grid, Label }
import ./meetings { Chain, Plot }

// A district needs a pixel by this plot of its own. It's the only link of the chain, whose plots
// say which land it has to be put on.
pub data Castaway { plot: Plot, chain: Chain<Label> }

// The bodies of land, and those that each district has a pixel on.
type Land { bodies: Bodies, held: Map<Label, Set<Int>> }

// `missed` has the districts with no pixel. `samples` returns pixels of a plot, with at least one
// on each body where the plot shows.
pub fn find(
  grid: Grid,
  districts: [District],
  missed: [Chain<Label>],
  gap: F64,
  samples: fn(Plot) -> List<Int>,
) -> List<Castaway> {
  unplaced = Set.of(missed.flat_map(chain => chain.links))
  hidden = find_hidden(districts, unplaced, samples)
  if hidden.all(plot => unplaced.has(plot.district)) { return [] }

  var chains = meetings.link_plots(districts, hidden, gap)
  for edit chain in chains { chain.links.retain(plot => not unplaced.has(plot.district)) }
  ways = find_ways_ashore(districts, chains)
  if ways.is_empty() { return [] }

  candidates = ways.values().map(((plot, at)) => Castaway.new(plot, chains[at]))
  neighbors = meetings.find_neighbors(districts, Set.of(ways.keys()), gap)
  land = Land.new(grid)
  sharers = land.find_sharers(neighbors, missed, samples)

  // A rock that meets no other land may still have a pixel beside some. Sharing that doesn't count,
  // unless it's the very land that the district is to be put on.
  unseen = Set.of(hidden)
  moored =
    Set.of(neighbors.keys().filter(pair => not unseen.has(pair.0)).map(pair => pair.0.district))
  homes = land.find_homes(candidates.map(candidate => candidate.chain), samples)
  var found = List<Castaway>()
  for i, candidate in candidates {
    district = candidate.plot.district
    is_elsewhere = not homes[i].is_empty() and not land.held_by(district).has_any(homes[i])
    if not sharers.has(district) or (is_elsewhere and not moored.has(district)) {
      found.push(candidate)
    }
  }

  found
}

// Plots that show come first. The chain's hidden links only say whose land will have to do.
fn Castaway.new(plot: Plot, way: Chain<Plot>) -> Castaway {
  var plots = way.plots.filter(other => other.district != plot.district)
  if plots.is_empty() {
    plots = Set.of(way.links.filter(other => other.district != plot.district))
  }

  Castaway { plot, chain: Chain { links: [plot.district], plots } }
}

// Returns the plots that have no pixel.
fn find_hidden(
  districts: [District],
  unplaced: Set<Label>,
  samples: fn(Plot) -> List<Int>,
) -> List<Plot> {
  var hidden = List<Plot>()
  for i, district in districts {
    for polygon in 0..district.polygons.size {
      plot = Plot { district: Label(i + 1), polygon }
      if unplaced.has(plot.district) or (district.polygons.size > 1 and samples(plot).is_empty()) {
        hidden.push(plot)
      }
    }
  }

  hidden
}

// Returns each district's largest link that leads to another district, and its chain's position.
fn find_ways_ashore(districts: [District], chains: [Chain<Plot>]) -> Map<Label, (Plot, Int)> {
  var ways = List<(Plot, Int)>()
  for at, chain in chains {
    owners = Set.of((chain.links + chain.plots.keys()).map(plot => plot.district))
    if owners.size > 1 { ways.extend(chain.links.map(plot => (plot, at))) }
  }

  ways.sort_by(((plot, _)) => (plot.district, plot.shape(districts).area(), -plot.polygon))
  Map.of(ways, way => (way.0.district, way))
}

fn Land.new(grid: Grid) -> Land {
  var land = Land { bodies: Bodies.find(grid), held: Map() }
  for holding, _ in land.bodies.count_holdings(grid) {
    land.held.get_or_insert(holding.district, Set()).add(holding.body)
  }

  land
}

fn Land.held_by(self, district: Label) -> read Set<Int> {
  @held.get(district) else panic("only a district that has a pixel is asked about")
}

// Returns the districts that share a body of land with one of their neighbors. A neighbor that has
// no pixel yet counts if all the land that it borders is on the district's bodies.
fn Land.find_sharers(
  self,
  neighbors: Set<(Plot, Label)>,
  missed: [Chain<Label>],
  samples: fn(Plot) -> List<Int>,
) -> Set<Label> {
  var chain_of = Map<Label, Int>(), sharers = Set<Label>()
  for at, chain in missed {
    for link in chain.links { chain_of[link] = at }
  }

  homes = @find_homes(missed, samples)
  for (district, neighbor) in Set.of(neighbors.map(((plot, other)) => (plot.district, other))) {
    is_shared = if chain_of.get(neighbor) is some(at) {
      not homes[at].is_empty() and @held_by(district).has_all(homes[at])
    } else {
      @held_by(district).has_any(@held_by(neighbor))
    }

    if is_shared { sharers.add(district) }
  }

  sharers
}

// Returns the bodies that each chain's plots show on.
fn Land.find_homes(self, chains: [Chain<Label>], samples: fn(Plot) -> List<Int>) -> List<Set<Int>> {
  plots = Set.of(chains.flat_map(chain => chain.plots.keys())).keys()
  under =
    Map.of(plots, plot => (plot, Set.of(samples(plot).map(pixel => @bodies.at(pixel))).keys()))
  chains.map(chain => {
    Set.of(chain.plots.keys().flat_map(plot => under.get(plot) else panic("every plot is sampled")))
  })
}
