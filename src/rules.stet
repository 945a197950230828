// What trading has to keep, in the terms that claims use. These are rules 2, 3, 4 and 6 of
// NOTES.md.
import ./borders
import ./grid { Grid, Label, water }
import ./links { are_linked }
import ./pieces

// `has_moved` says of each pixel whether it changed hands on the way from one grid to the other.
pub spec fn are_kept(before: Grid, after: Grid, has_moved: [Bool]) -> Bool {
  keeps_the_coast(before, after)
    and erases_nobody(before, after)
    and keeps_the_contacts(before, after)
    and adds_no_piece(before, after)
    and splits_no_piece(before, after, has_moved)
}

pub spec fn keeps_the_coast(before: Grid, after: Grid) -> Bool {
  before.width == after.width
    and before.height == after.height
    and before.labels.size == after.labels.size
    and every pixel, label in before.labels { (label == water) == (after.labels[pixel] == water) }
}

pub spec fn erases_nobody(before: Grid, after: Grid) -> Bool {
  every label in before.labels { label == water or after.labels.has(label) }
}

pub spec fn keeps_the_contacts(before: Grid, after: Grid) -> Bool {
  every a: Label {
    every b: Label { borders.touch(before, a, b) == borders.touch(after, a, b) }
  }
}

pub spec fn adds_no_piece(before: Grid, after: Grid) -> Bool {
  every district: Label {
    pieces.count(after, district) <= pieces.count(before, district)
  }
}

// The pixels that a piece has kept are still its district's, and still in one piece.
pub spec fn splits_no_piece(before: Grid, after: Grid, has_moved: [Bool]) -> Bool {
  has_moved.size == before.labels.size and every a in 0..has_moved.size {
    every b in 0..has_moved.size {
      if are_linked(before, a, b) and not has_moved[a] and not has_moved[b] {
        after.at(a) == before.at(a) and are_linked(after, a, b)
      }
    }
  }
}

pub proof fn keep_the_districts(before: Grid, after: Grid, count: Int) {
  require erases_nobody(before, after), adds_no_piece(before, after), before.has_districts(count)
  claim after.has_districts(count)

  prove every label in after.labels { label == water or before.labels.has(label) } by {
    pieces.are_somewhere(before, label)
    pieces.are_somewhere(after, label)
  }
}
