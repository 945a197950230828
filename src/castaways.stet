// Finds the districts whose pixels are all cut off from the land that they border, as when a ward's
// rock covers a pixel's center and its waterfront doesn't. A plot with no pixel is called hidden.
import ./district { District }
import ./grid { Grid, Label }
import ./land { Land }
import ./meetings { Chain, Plot }
import ./overlay { Overlay }

// A district needs a pixel by this hidden plot of its own. It's the only link of the chain, whose
// plots say which land it has to be put on.
pub data Castaway { plot: Plot, chain: Chain<Label> }

// The areas are indexed by label, and `missed` has the districts whose area is 0.
pub fn find(grid: Grid, areas: [Int], overlay: Overlay, missed: [Chain<Label>]) -> List<Castaway> {
  hidden = find_hidden(grid, areas, overlay)
  candidates = find_candidates(areas, overlay, hidden)
  if candidates.is_empty() { return [] }

  land = Land.survey(grid, overlay, missed + candidates.map(candidate => candidate.chain))
  chosen = Set.of(candidates.map(candidate => candidate.plot.district))
  neighbors = meetings.find_neighbors(overlay.districts, chosen, overlay.gap())
  by_district = neighbors.keys().group_by(((plot, _)) => plot.district)
  candidates.filter(candidate => {
    district = candidate.plot.district
    is_cut_off(land, hidden, district, by_district.get(district) else [])
  })
}

// Whether a candidate shares no land with the districts that it meets. `met` pairs each of those
// with the candidate's plot that meets it.
fn is_cut_off(land: Land, hidden: Set<Plot>, district: Label, met: [(Plot, Label)]) -> Bool {
  // If only its hidden plots meet anyone, its pixels are on rocks, and may be beside a neighbor's
  // just by chance. Then they only count if they're on the very land that it would be put on.
  is_on_rocks = met.all(((plot, _)) => hidden.has(plot))
  if is_on_rocks and is_away_from_home(land, district) { return true }

  neighbors = Set.of(met.map(((_, neighbor)) => neighbor))
  not neighbors.any(neighbor => are_together(land, district, neighbor))
}

// Whether a candidate's hidden plot leads to land that shows, and it has no pixel on any of that.
fn is_away_from_home(land: Land, district: Label) -> Bool {
  home = land.home_of(district)
  not home.is_empty() and not land.held_by(district).has_any(home)
}

// Whether a district shares a body of land with a neighbor. One that has no pixel yet counts if all
// the land that it borders is on the district's bodies.
fn are_together(land: Land, district: Label, neighbor: Label) -> Bool {
  if land.has_pixel(neighbor) {
    return land.held_by(district).has_any(land.held_by(neighbor))
  }

  home = land.home_of(neighbor)
  not home.is_empty() and land.held_by(district).has_all(home)
}

fn find_hidden(grid: Grid, areas: [Int], overlay: Overlay) -> Set<Plot> {
  var hidden = Set<Plot>()
  for i, district in overlay.districts {
    for polygon in 0..district.polygons.size {
      plot = Plot { district: Label(i + 1), polygon }
      is_hidden =
        areas[i + 1] == 0 or (district.polygons.size > 1 and overlay.sample(grid, plot).is_empty())
      if is_hidden { hidden.add(plot) }
    }
  }

  hidden
}

// Returns each district that has a pixel, and a hidden plot that leads to another such district.
fn find_candidates(areas: [Int], overlay: Overlay, hidden: Set<Plot>) -> List<Castaway> {
  if hidden.all(plot => areas[plot.district] == 0) { return [] }

  // A district with no pixel may link a chain, but is neither a candidate nor land to lead to.
  var chains = meetings.link_plots(overlay.districts, hidden.keys(), overlay.gap())
  for edit chain in chains { chain.links.retain(plot => areas[plot.district] > 0) }
  find_ways_ashore(overlay.districts, chains).map(((plot, at)) => Castaway.new(plot, chains[at]))
}

// Returns each district's largest link that leads to another district, and its chain's position.
fn find_ways_ashore(districts: [District], chains: [Chain<Plot>]) -> List<(Plot, Int)> {
  var ways = List<(Plot, Int)>()
  for at, chain in chains {
    owners = Set.of((chain.links + chain.plots.keys()).map(plot => plot.district))
    if owners.size > 1 { ways.extend(chain.links.map(plot => (plot, at))) }
  }

  ways.sort_by(((plot, _)) => (plot.district, plot.shape(districts).area(), -plot.polygon))
  Map.of(ways, way => (way.0.district, way)).values()
}

// Plots that show come first. The chain's hidden links only say whose land will have to do.
fn Castaway.new(plot: Plot, way: Chain<Plot>) -> Castaway {
  var plots = way.plots.filter(other => other.district != plot.district)
  if plots.is_empty() {
    plots = Set.of(way.links.filter(other => other.district != plot.district))
  }

  Castaway { plot, chain: Chain { links: [plot.district], plots } }
}
