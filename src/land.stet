// Works out which bodies of land each district is on, and which each chain of districts borders.
import ./bodies { Bodies, Holding }
import ./grid { Grid, Label }
import ./meetings { Chain, Plot }
import ./overlay { Overlay }

// This is true of the grid that was surveyed, and doesn't follow later changes to it.
pub type Land {
  pub readonly bodies: Bodies,

  // The number of pixels in each holding, and the bodies that each district has a pixel on.
  pub readonly sizes: Map<Holding, Int>,
  held: Map<Label, Set<Int>> = Map(),

  // A chain's home is the bodies that it borders. A chain of real islets has none.
  homes: List<Set<Int>>,
  chain_of: Map<Label, Int> = Map(),

  // The holdings that any of the chains borders.
  pub readonly bordered: Set<Holding> = Set(),
}

// A chain borders the bodies that its plots show on.
pub fn Land.survey(grid: Grid, overlay: Overlay, chains: [Chain<Label>]) -> Land {
  bodies = Bodies.find(grid)
  sizes = bodies.count_holdings(grid)
  var land = Land { bodies, sizes, homes: List.filled(chains.size, Set<Int>()) }
  for holding, _ in land.sizes {
    land.held.get_or_insert(holding.district, Set()).add(holding.body)
  }

  var under = Map<Plot, List<Int>>()
  for at, chain in chains {
    for link in chain.links { land.chain_of[link] = at }
    for plot in chain.plots {
      land.note_border(at, plot.district, under.get_or_insert_by(plot, () => {
        Set.of(overlay.sample(grid, plot).map(pixel => land.bodies.at(pixel))).keys()
      }))
    }
  }

  land
}

// If a chain's plots are all hidden, any land of their districts has to do for its home. These are
// the chains that were surveyed.
pub fn Land.fill_empty_homes(edit self, chains: [Chain<Label>]) {
  for at, chain in chains {
    if not @homes[at].is_empty() { continue }
    for district in Set.of(chain.plots.map(plot => plot.district)) {
      @note_border(at, district, @held_by(district).keys())
    }
  }
}

fn Land.note_border(edit self, chain: Int, neighbor: Label, bodies: [Int]) {
  @homes[chain].extend(bodies)
  for body in bodies { @bordered.add(Holding { district: neighbor, body }) }
}

pub fn Land.has_pixel(self, district: Label) -> Bool { @held.has(district) }

pub fn Land.held_by(self, district: Label) -> read Set<Int> {
  @held.get(district) else panic("only a district that has a pixel is asked about")
}

pub fn Land.home_of(self, district: Label) -> read Set<Int> {
  @homes[@chain_of.get(district) else panic("a district that needs a pixel is in a chain")]
}
