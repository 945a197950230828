// Finds the pieces that the districts are in. A piece is named by its first pixel.
import ./grid { Grid, Label, max_pixels, water }
import ./links { are_linked }

const unreached = u32.max_value()

// How many pieces a district is in.
pub spec fn count(grid: Grid, district: Label) -> Int {
  range_list(0, grid.labels.size)
    .count(pixel => grid.at(pixel) == district and is_first(grid, pixel))
}

pub spec fn is_first(grid: Grid, pixel: Int) -> Bool {
  grid.at(pixel) != water and every earlier in 0..pixel { not are_linked(grid, earlier, pixel) }
}

// The first pixel of a land pixel's piece.
pub spec fn first_of(grid: Grid, pixel: Int) -> Int {
  require grid.at(pixel) != water
  decreases pixel
  claim is_first(grid, result) and are_linked(grid, result, pixel)

  proof links.to_itself(grid, pixel)

  earlier =
    range_list(0, pixel).first_where(earlier => are_linked(grid, earlier, pixel)) else return pixel
  proof links.by_way_of(grid, first_of(grid, earlier), earlier, pixel)
  first_of(grid, earlier)
}

pub proof fn are_somewhere(grid: Grid, district: Label) {
  claim count(grid, district) >= 0
  claim (count(grid, district) > 0) == (district != water and grid.labels.has(district))

  count_range(
    range_list(0, grid.labels.size),
    pixel => grid.at(pixel) == district and is_first(grid, pixel),
  )
}

// A district gains no piece if each old one maps into one place, and each new one is mapped to.
pub proof fn get_no_more(before: Grid, after: Grid, district: Label, image: fn(Int) -> Int) {
  require every a in 0..before.labels.size {
    every b in 0..before.labels.size {
      if are_linked(before, a, b) { links.are_together(after, image(a), image(b)) }
    }
  }

  require every pixel in 0..after.labels.size {
    if after.at(pixel) != water {
      any source in 0..before.labels.size {
        before.at(source) == after.at(pixel) and are_linked(after, image(source), pixel)
      }
    }
  }

  claim count(after, district) <= count(before, district)

  reached = firsts(before, district)
    .map(first => if after.at(image(first)) == water { -1 } else { first_of(after, image(first)) })
  prove every pixel in firsts(after, district) { reached.has(pixel) } by {
    prove every source in 0..before.labels.size {
      if before.at(source) == district and are_linked(after, image(source), pixel) {
        reached.has(pixel)
      }
    } by {
      first = first_of(before, source)
      if image(first) != image(source) {
        links.by_way_of(after, image(first), image(source), pixel)
      }

      has_one_first(after, image(first), pixel)
      prove range_list(0, before.labels.size)[first] == first
      prove firsts(before, district).has(first)
    }
  }

  pigeonhole(firsts(after, district), pixel => pixel, reached)
}

spec fn firsts(grid: Grid, district: Label) -> [Int] {
  claim result.size == count(grid, district)

  range_list(0, grid.labels.size)
    .filter(pixel => grid.at(pixel) == district and is_first(grid, pixel))
}

proof fn has_one_first(grid: Grid, pixel: Int, first: Int) {
  require are_linked(grid, pixel, first), is_first(grid, first)
  claim first_of(grid, pixel) == first

  links.by_way_of(grid, first_of(grid, pixel), pixel, first)
  links.backward(grid, first_of(grid, pixel), first)
}

// Returns the name of each land pixel's piece.
pub fn name_all(grid: Grid) -> List<u32> {
  require grid.labels.size <= max_pixels
  claim result.size == grid.labels.size
  claim every pixel, name in result { (name == pixel) == is_first(grid, pixel) }
  claim every pixel, name in result {
    grid.at(pixel) == water or (is_first(grid, name) and are_linked(grid, name, pixel))
  }

  claim every a in 0..result.size {
    every b in 0..result.size {
      are_linked(grid, a, b) == (grid.at(a) != water and result[a] == result[b])
    }
  }

  var names = List.filled(grid.labels.size, unreached)
  for first, label in grid.labels {
    invariant every pixel in 0..first { grid.at(pixel) == water or names[pixel] != unreached }
    invariant every pixel, name in names {
      name == unreached or (name < first and is_first(grid, name) and are_linked(grid, name, pixel))
    }

    invariant every a in 0..names.size {
      every b in 0..names.size {
        if are_linked(grid, a, b) { names[a] == names[b] }
      }
    }

    if label == water or names[first] != unreached { continue }
    prove every a in 0..names.size {
      every b in 0..names.size {
        if are_linked(grid, a, b) { are_linked(grid, first, a) == are_linked(grid, first, b) }
      }
    } by {
      links.same_piece(grid, a, b, first)
    }

    flood(grid, u32(first), edit names)
  }

  names
}

fn flood(grid: Grid, first: u32, edit names: [u32]) {
  proved require names.size == grid.labels.size, first != unreached, grid.at(first) != water
  proved require every pixel, name in names {
    if are_linked(grid, first, pixel) { name == unreached }
  }

  proved require every name in names { name != first }
  claim every pixel, name in names {
    name == if are_linked(grid, first, pixel) { first } else { (old names)[pixel] }
  }

  var waiting: List<u32> = [first]
  names[first] = first
  while waiting.pop() is some(pixel) {
    invariant every pixel, name in names {
      if name == first { are_linked(grid, first, pixel) } else { name == (old names)[pixel] }
    }

    invariant every a in 0..names.size {
      every b in 0..names.size {
        if links.is_step(grid, a, b) and names[a] == first { names[b] == first or waiting.has(a) }
      }
    }

    for next in grid.beside(pixel) {
      if grid.labels[next] != grid.labels[first] or names[next] != unreached { continue }
      proof links.one_more_step(grid, first, pixel, next)
      names[next] = first
      waiting.push(u32(next))
    }
  }

  prove every pixel, name in names {
    if are_linked(grid, first, pixel) { name == first }
  } by {
    links.spreads(grid, first, pixel, at => names.get(at) == first)
  }
}

// Returns how many pieces each district is in, by label.
pub fn count_all(grid: Grid, names: [u32], district_count: Size) -> List<Int> {
  proved require names.size == grid.labels.size
  proved require every pixel, name in names { (name == pixel) == is_first(grid, pixel) }
  claim result.size == district_count + 1
  claim every district: Label { (result.get(district) else 0) == count(grid, district) }

  var counts = List.filled(district_count + 1, 0)
  for pixel, label in grid.labels {
    if names[pixel] == pixel { counts[label] += 1 }
  }

  counts
}
