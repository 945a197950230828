// Slow and obvious answers about a grid, for checking the real code against.
import ./grid { Grid, Label, water }

// Returns how many separate pieces a district is in.
pub fn pieces(grid: Grid, district: Label) -> Int {
  var seen = Set<Int>(), count = 0
  for start, label in grid.labels {
    if label != district or seen.has(start) { continue }
    count += 1
    seen.add_all(piece_at(grid, start))
  }

  count
}

fn piece_at(grid: Grid, start: Int) -> Set<Int> {
  var piece = Set<Int>(), waiting: List<Int> = [start]
  while waiting.pop() is some(pixel) {
    if grid.labels[pixel] != grid.labels[start] or piece.has(pixel) { continue }
    piece.add(pixel)
    waiting.extend([pixel - 1, pixel + 1, pixel - grid.width, pixel + grid.width])
  }

  piece
}

// Returns each two districts that have pixels side by side, in both orders.
pub fn contacts(grid: Grid) -> Set<(Label, Label)> {
  var found = Set<(Label, Label)>()
  for pixel, label in grid.labels {
    if label == water { continue }
    for step in [-1, 1, -grid.width, grid.width] {
      other = grid.labels[pixel + step]
      if other != water and other != label { found.add((label, other)) }
    }
  }

  found
}

// Whether trading may turn one grid into the other, going by the rules in NOTES.md. Unless
// `has_moved` says otherwise, a pixel that has the same district in both is taken to have stayed.
pub fn keeps_the_rules(before: Grid, after: Grid, has_moved: [Bool] = []) -> Bool {
  districts = Set.of(before.labels)
  districts == Set.of(after.labels)
    and before.labels.map(label => label == water) == after.labels.map(label => label == water)
    and contacts(before) == contacts(after)
    and districts.all(label => label == water or pieces(after, label) <= pieces(before, label))
    and not has_split(before, after, has_moved)
}

// Whether two pixels that stayed with their district were in one piece, and no longer are.
fn has_split(before: Grid, after: Grid, has_moved: [Bool]) -> Bool {
  stayed = Set.of(List.filled_by(before.labels.size, pixel => pixel).filter(pixel => {
    label = before.labels[pixel]
    label != water and label == after.labels[pixel] and has_moved.get(pixel) != true
  }))

  var seen = Set<Int>()
  for start in stayed {
    if seen.has(start) { continue }
    remains = piece_at(before, start).intersection(stayed)
    if not piece_at(after, start).has_all(remains) { return true }
    seen.add_all(remains)
  }

  false
}

// Returns the pixels of each island, counting the mainland as one.
pub fn bodies_of_land(grid: Grid) -> List<Set<Int>> {
  land = Grid { ..grid, labels: grid.labels.map(label => min(label, 1)) }
  var seen = Set<Int>(), bodies = List<Set<Int>>()
  for start, label in land.labels {
    if label == water or seen.has(start) { continue }
    body = piece_at(land, start)
    seen.add_all(body)
    bodies.push(body)
  }

  bodies
}

// Returns the districts that have a pixel on the largest body of land.
pub fn districts_on_mainland(grid: Grid) -> Set<Label> {
  bodies = bodies_of_land(grid)
  mainland = bodies.max_by(body => body.size) else panic("a map has some land")
  Set.of(mainland.map(pixel => grid.labels[pixel]))
}

// Whether a district has all of some square of pixels, which a speck or a thread doesn't.
pub fn has_square(grid: Grid, district: Label, side: Size) -> Bool {
  offsets = List.filled_by(side * side, i => i / side * grid.width + i % side)
  for corner, label in grid.labels {
    if label == district and offsets.all(offset => grid.labels[corner + offset] == district) {
      return true
    }
  }

  false
}
