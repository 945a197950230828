// Finds the districts whose pixels are all cut off from the land that they border, as when a ward's
// rock covers a pixel's center and its waterfront doesn't.
import ./district { District }
import ./grid { Grid, Label }
import ./land { Land }
import ./meetings { Chain, Plot }
import ./overlay { Overlay }

// A district needs a pixel by this plot of its own. It's the only link of the chain, whose plots
// say which land it has to be put on.
pub data Castaway { plot: Plot, chain: Chain<Label> }

// `missed` has the districts with no pixel.
pub fn find(grid: Grid, overlay: Overlay, missed: [Chain<Label>]) -> List<Castaway> {
  (districts, gap) = (overlay.districts, overlay.gap())
  unplaced = Set.of(missed.flat_map(chain => chain.links))
  hidden = find_hidden(grid, overlay, unplaced)
  if hidden.all(plot => unplaced.has(plot.district)) { return [] }

  var chains = meetings.link_plots(districts, hidden, gap)
  for edit chain in chains { chain.links.retain(plot => not unplaced.has(plot.district)) }
  ways = find_ways_ashore(districts, chains)
  if ways.is_empty() { return [] }

  candidates = ways.values().map(((plot, at)) => Castaway.new(plot, chains[at]))
  neighbors = meetings.find_neighbors(districts, Set.of(ways.keys()), gap)
  land = Land.survey(grid, overlay, missed + candidates.map(candidate => candidate.chain))
  sharers = find_sharers(land, neighbors)

  // A rock that meets no other land may still have a pixel beside some. Sharing that doesn't count,
  // unless it's the very land that the district is to be put on.
  unseen = Set.of(hidden)
  moored =
    Set.of(neighbors.keys().filter(pair => not unseen.has(pair.0)).map(pair => pair.0.district))
  var found = List<Castaway>()
  for candidate in candidates {
    district = candidate.plot.district
    home = land.home_of(district)
    is_elsewhere = not home.is_empty() and not land.held_by(district).has_any(home)
    if not sharers.has(district) or (is_elsewhere and not moored.has(district)) {
      found.push(candidate)
    }
  }

  found
}

// Plots that show come first. The chain's hidden links only say whose land will have to do.
fn Castaway.new(plot: Plot, way: Chain<Plot>) -> Castaway {
  var plots = way.plots.filter(other => other.district != plot.district)
  if plots.is_empty() {
    plots = Set.of(way.links.filter(other => other.district != plot.district))
  }

  Castaway { plot, chain: Chain { links: [plot.district], plots } }
}

// Returns the plots that have no pixel.
fn find_hidden(grid: Grid, overlay: Overlay, unplaced: Set<Label>) -> List<Plot> {
  var hidden = List<Plot>()
  for i, district in overlay.districts {
    for polygon in 0..district.polygons.size {
      plot = Plot { district: Label(i + 1), polygon }
      if unplaced.has(plot.district)
          or (district.polygons.size > 1 and overlay.sample(grid, plot).is_empty()) {
        hidden.push(plot)
      }
    }
  }

  hidden
}

// Returns each district's largest link that leads to another district, and its chain's position.
fn find_ways_ashore(districts: [District], chains: [Chain<Plot>]) -> Map<Label, (Plot, Int)> {
  var ways = List<(Plot, Int)>()
  for at, chain in chains {
    owners = Set.of((chain.links + chain.plots.keys()).map(plot => plot.district))
    if owners.size > 1 { ways.extend(chain.links.map(plot => (plot, at))) }
  }

  ways.sort_by(((plot, _)) => (plot.district, plot.shape(districts).area(), -plot.polygon))
  Map.of(ways, way => (way.0.district, way))
}

// Returns the districts that share a body of land with one of their neighbors. A neighbor that has
// no pixel yet counts if all the land that it borders is on the district's bodies.
fn find_sharers(land: Land, neighbors: Set<(Plot, Label)>) -> Set<Label> {
  var sharers = Set<Label>()
  for (district, neighbor) in Set.of(neighbors.map(((plot, other)) => (plot.district, other))) {
    is_shared = if land.has_pixel(neighbor) {
      land.held_by(district).has_any(land.held_by(neighbor))
    } else {
      not land.home_of(neighbor).is_empty()
        and land.held_by(district).has_all(land.home_of(neighbor))
    }

    if is_shared { sharers.add(district) }
  }

  sharers
}
