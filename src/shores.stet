// Says where a district that needs a pixel may be put, so that water doesn't cut it off from the
// land that it borders.
import graph
import ./bodies { Holding }
import ./grid { Grid, Label, water }
import ./land { Land }
import ./meetings { Chain }
import ./overlay { Overlay }

pub type Shores {
  // The land as it was before any of these districts was placed.
  land: Land,

  // How many pixels are left in each holding that a chain borders, or that shares its body with
  // another. It has to keep one.
  reserved: Map<Holding, Int>,

  // Each pixel of water that's filled in is a new body, which is joined to those beside it.
  filled: Map<Int, Int> = Map(),
  joined: graph.UnionFind = graph.UnionFind.new(),
}

// Every district that's to be placed is in one of the chains.
pub fn Shores.find(grid: Grid, overlay: Overlay, chains: [Chain<Label>]) -> Shores {
  var land = Land.survey(grid, overlay, chains), reserved = Map<Holding, Int>()
  land.fill_empty_homes(chains)
  for holding, size in land.sizes {
    is_shared = size < land.bodies.sizes[holding.body]
    if is_shared or land.bordered.has(holding) { reserved[holding] = size }
  }

  Shores { land, reserved }
}

// Returns the bodies that a district may be put on, which hold good until the next is placed.
pub fn Shores.home_of(edit self, district: Label) -> Set<Int> {
  Set.of(@land.home_of(district).map(body => Int(@joined.find(body))))
}

// Whether a district with this home could take the pixel, and leave nobody cut off.
pub fn Shores.allow(edit self, grid: Grid, home: Set<Int>, pixel: Int) -> Bool {
  if grid.labels[pixel] == water {
    return home.is_empty() or grid.beside(pixel).any(next => {
      grid.labels[next] != water and home.has(@joined.find(@body_at(next)))
    })
  }

  holding = Holding { district: grid.labels[pixel], body: @body_at(pixel) }
  @reserved.get(holding) != 1 and (home.is_empty() or home.has(@joined.find(holding.body)))
}

// Notes that a pixel is about to be given to a district that had none there.
pub fn Shores.note_taken(edit self, grid: Grid, pixel: Int, taker: Label) {
  if grid.labels[pixel] == water {
    body = @land.bodies.sizes.size + @filled.size
    @filled[pixel] = body
    for next in grid.beside(pixel) {
      if grid.labels[next] != water { _ = @joined.union(body, @body_at(next)) }
    }
  } else {
    holding = Holding { district: grid.labels[pixel], body: @body_at(pixel) }
    if edit @reserved.get(holding) is some(left) { left -= 1 }
  }

  @reserved.increment(Holding { district: taker, body: @body_at(pixel) })
}

fn Shores.body_at(self, pixel: Int) -> Int { @filled.get(pixel) else @land.bodies.at(pixel) }
