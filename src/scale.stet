// What the sheet tells its reader about how area stands for people.

// Whether a district is off its quota by over a tenth, and by over a pixel.
pub fn is_off(pixels: Int, quota: Int) -> Bool {
  gap = (pixels - quota).abs()
  10 * gap > quota and gap > 1
}

// The side is in pixels.
pub data Square { people: i128, side: F64 }

// Returns the square of a round number of people, which is at most a fiftieth of them if it can be.
pub fn square(people: i128, land: Int) -> Square {
  require people > 0

  var round: i128 = 1, power: i128 = 1
  while 50 * power <= people {
    for digit in [1, 2, 5] {
      if 50 * digit * power <= people { round = digit * power }
    }

    power *= 10
  }

  Square { people: round, side: (F64(land) * F64(round) / F64(people)).sqrt() }
}
