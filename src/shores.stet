// Says where a district that needs a pixel may be put, so that water doesn't cut it off from the
// land that it borders.
import graph
import ./bodies { Bodies, Holding }
import ./grid { Grid, Label, water }
import ./meetings { Chain, Plot }

pub type Shores {
  bodies: Bodies,

  // The bodies that each chain may be put on, and the chain that each district is in. A chain of
  // real islets has no bodies.
  homes: List<Set<Int>> = [],
  chain_of: Map<Label, Int> = Map(),

  // How many pixels are left in each holding that a chain borders, or that shares its body with
  // another. It has to keep one.
  bordered: Map<Holding, Int> = Map(),

  // Each pixel of water that's filled in is a new body, which is joined to those beside it.
  filled: Map<Int, Int> = Map(),
  joined: graph.UnionFind = graph.UnionFind.new(),
}

// `samples` returns pixels of a plot, with at least one on each body where the plot shows.
pub fn Shores.find(grid: Grid, chains: [Chain<Label>], samples: fn(Plot) -> List<Int>) -> Shores {
  var shores = Shores { bodies: Bodies.find(grid) }, under = Map<Plot, List<Holding>>()
  sizes = shores.bodies.count_holdings(grid)
  by_district = sizes.keys().group_by(holding => holding.district)
  for holding, size in sizes {
    if size < shores.bodies.sizes[holding.body] { shores.bordered[holding] = size }
  }

  for i, chain in chains {
    var holdings = List<Holding>()
    for plot in chain.plots {
      holdings.extend(under.get_or_insert_by(plot, () => {
        Set.of(samples(plot).map(pixel => shores.bodies.at(pixel)))
          .map(body => Holding { district: plot.district, body })
      }))
    }

    // If the plots are too small to show, any land of their districts has to do.
    if holdings.is_empty() {
      for district in Set.of(chain.plots.map(plot => plot.district)) {
        holdings.extend(by_district.get(district) else panic("a plot's district has a pixel"))
      }
    }

    for link in chain.links { shores.chain_of[link] = i }
    shores.homes.push(Set.of(holdings.map(holding => holding.body)))
    for holding in holdings {
      shores.bordered[holding] = sizes.get(holding) else panic("every holding is counted")
    }
  }

  shores
}

// Returns the bodies that a district may be put on, which hold good until the next is placed.
pub fn Shores.home_of(edit self, district: Label) -> Set<Int> {
  chain = @chain_of.get(district) else panic("a district with no pixel is in a chain")
  Set.of(@homes[chain].map(body => Int(@joined.find(body))))
}

// Whether a district with this home could take the pixel, and leave nobody cut off.
pub fn Shores.allow(edit self, grid: Grid, home: Set<Int>, pixel: Int) -> Bool {
  if grid.labels[pixel] == water {
    return home.is_empty() or grid.beside(pixel).any(next => {
      grid.labels[next] != water and home.has(@joined.find(@body_at(next)))
    })
  }

  holding = Holding { district: grid.labels[pixel], body: @body_at(pixel) }
  @bordered.get(holding) != 1 and (home.is_empty() or home.has(@joined.find(holding.body)))
}

// Notes that a pixel is about to be given to a district that had none there.
pub fn Shores.note_taken(edit self, grid: Grid, pixel: Int, taker: Label) {
  if grid.labels[pixel] == water {
    body = @bodies.sizes.size + @filled.size
    @filled[pixel] = body
    for next in grid.beside(pixel) {
      if grid.labels[next] != water { _ = @joined.union(body, @body_at(next)) }
    }
  } else {
    holding = Holding { district: grid.labels[pixel], body: @body_at(pixel) }
    if edit @bordered.get(holding) is some(left) { left -= 1 }
  }

  @bordered.increment(Holding { district: taker, body: @body_at(pixel) })
}

fn Shores.body_at(self, pixel: Int) -> Int { @filled.get(pixel) else @bodies.at(pixel) }
