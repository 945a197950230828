// Shares the land pixels among the districts, by the method of largest remainders.

// Each district gets its exact share, rounded down. The pixels that are left over go to the
// districts that lost most by the rounding, and to the earlier district in a tie.
pub fn apportion(land: Size, populations: [Size]) -> List<Int> {
  require populations.any(population => population > 0)
  claim result.size == populations.size
  claim result.sum() == land
  claim every i in 0..result.size {
    is_within_a_pixel(result[i], land * populations[i], populations.sum())
  }

  total = populations.sum(population => i128(population))
  floors = populations.map(population => Int(i128(land) * population / total))
  remainders = populations.map(population => i128(land) * population % total)
  var order = List<Int>()
  for i, remainder in remainders {
    invariant order.all_distinct(each => each)
    invariant every each in order { 0 <= each < i and remainders[each] > 0 }

    if remainder > 0 { order.push(i) }
  }

  order.sort_by(i => -remainders[i])

  var quotas = copy floors
  for rank, winner in order[..land - floors.sum()] {
    invariant quotas.size == floors.size and quotas.sum() == floors.sum() + rank

    // A district is ranked only once, so none gets two of the leftover pixels.
    invariant every later in rank..order.size { quotas[order[later]] == floors[order[later]] }

    quotas[winner] += 1
  }

  quotas
}

// Whether the quota is less than one away from the fraction share / total.
pub spec fn is_within_a_pixel(quota: Int, share: Int, total: Int) -> Bool {
  (quota - 1) * total < share < (quota + 1) * total
}
