// What it means for two pixels to be in one piece, and the facts about that which proofs use.
import ./grid { Grid, water }

// Whether one can walk from one land pixel to the other, side by side, without leaving its
// district.
pub spec fn are_linked(grid: Grid, from: Int, to: Int) -> Bool {
  opaque

  claim if result { grid.at(from) != water and grid.at(to) == grid.at(from) }

  any steps: Steps { can_walk(grid, from, to, steps.count) }
}

spec data Steps { count: Int }

spec fn can_walk(grid: Grid, from: Int, to: Int, steps: Int) -> Bool {
  decreases steps
  claim if result { grid.at(from) != water and grid.at(to) == grid.at(from) }

  if steps <= 0 { return from == to and grid.at(from) != water }
  any last in 0..grid.labels.size {
    is_step(grid, last, to) and can_walk(grid, from, last, steps - 1)
  }
}

pub spec fn is_step(grid: Grid, from: Int, to: Int) -> Bool {
  grid.are_beside(from, to) and grid.at(from) != water and grid.at(to) == grid.at(from)
}

// Whether the district's pixels beside this one would still be linked without it.
pub spec fn can_spare(grid: Grid, pixel: Int) -> Bool {
  every a in 0..grid.labels.size {
    every b in 0..grid.labels.size {
      if is_step(grid, pixel, a) and is_step(grid, pixel, b) {
        are_linked(grid.with_label(pixel, water), a, b)
      }
    }
  }
}

pub proof fn to_itself(grid: Grid, pixel: Int) {
  require grid.at(pixel) != water
  claim are_linked(grid, pixel, pixel)
}

proof fn by_walking(grid: Grid, from: Int, to: Int, steps: Steps) {
  require can_walk(grid, from, to, steps.count)
  claim are_linked(grid, from, to)
}

pub proof fn one_more_step(grid: Grid, from: Int, last: Int, to: Int) {
  require are_linked(grid, from, last), is_step(grid, last, to)
  claim are_linked(grid, from, to)

  prove every steps: Steps {
    if can_walk(grid, from, last, steps.count) { are_linked(grid, from, to) }
  } by {
    by_walking(grid, from, to, Steps { count: max(steps.count, 0) + 1 })
  }
}

// Whatever carries over each step holds throughout a piece.
pub proof fn spreads(grid: Grid, from: Int, to: Int, holds: fn(Int) -> Bool) {
  require are_linked(grid, from, to), holds(from), carries_over(grid, holds)
  claim holds(to)

  prove every steps: Steps {
    if can_walk(grid, from, to, steps.count) { holds(to) }
  } by {
    spreads_along(grid, from, to, steps.count, holds)
  }
}

pub spec fn carries_over(grid: Grid, holds: fn(Int) -> Bool) -> Bool {
  every a in 0..grid.labels.size {
    every b in 0..grid.labels.size {
      if is_step(grid, a, b) and holds(a) { holds(b) }
    }
  }
}

proof fn spreads_along(grid: Grid, from: Int, to: Int, steps: Int, holds: fn(Int) -> Bool) {
  require can_walk(grid, from, to, steps), holds(from), carries_over(grid, holds)
  decreases steps
  claim holds(to)

  if steps > 0 {
    prove every last in 0..grid.labels.size {
      if can_walk(grid, from, last, steps - 1) { holds(last) }
    } by {
      spreads_along(grid, from, last, steps - 1, holds)
    }
  }
}

pub proof fn by_way_of(grid: Grid, from: Int, middle: Int, to: Int) {
  require are_linked(grid, from, middle), are_linked(grid, middle, to)
  claim are_linked(grid, from, to)

  prove every a in 0..grid.labels.size {
    every b in 0..grid.labels.size {
      if is_step(grid, a, b) and are_linked(grid, from, a) { are_linked(grid, from, b) }
    }
  } by {
    one_more_step(grid, from, a, b)
  }

  spreads(grid, middle, to, pixel => are_linked(grid, from, pixel))
}

pub proof fn by_a_step(grid: Grid, from: Int, to: Int) {
  require is_step(grid, from, to)
  claim are_linked(grid, from, to)

  one_more_step(grid, from, from, to)
}

pub proof fn backward(grid: Grid, from: Int, to: Int) {
  require are_linked(grid, from, to)
  claim are_linked(grid, to, from)

  to_itself(grid, from)
  prove every a in 0..grid.labels.size {
    every b in 0..grid.labels.size {
      if is_step(grid, a, b) and are_linked(grid, a, from) { are_linked(grid, b, from) }
    }
  } by {
    by_a_step(grid, b, a)
    by_way_of(grid, b, a, from)
  }

  spreads(grid, from, to, pixel => are_linked(grid, pixel, from))
}

// Two pixels of one piece are linked with the same others.
pub proof fn same_piece(grid: Grid, a: Int, b: Int, other: Int) {
  require are_linked(grid, a, b)
  claim are_linked(grid, other, a) == are_linked(grid, other, b)
  claim are_linked(grid, a, other) == are_linked(grid, b, other)

  backward(grid, a, b)
  if are_linked(grid, other, a) { by_way_of(grid, other, a, b) }
}

pub spec fn are_together(grid: Grid, a: Int, b: Int) -> Bool { a == b or are_linked(grid, a, b) }

// A mapping from one grid to another that tears no step apart tears no piece apart.
pub proof fn carry_across(before: Grid, after: Grid, from: Int, to: Int, image: fn(Int) -> Int) {
  require are_linked(before, from, to)
  require every a in 0..before.labels.size {
    every b in 0..before.labels.size {
      if is_step(before, a, b) { are_together(after, image(a), image(b)) }
    }
  }

  claim are_together(after, image(from), image(to))

  prove every a in 0..before.labels.size {
    every b in 0..before.labels.size {
      if are_linked(after, image(from), image(a)) and are_linked(after, image(a), image(b)) {
        are_linked(after, image(from), image(b))
      }
    }
  } by {
    by_way_of(after, image(from), image(a), image(b))
  }

  spreads(before, from, to, pixel => are_together(after, image(from), image(pixel)))
}
