// Rounds the mean hours of several spots, without making or losing an hour.

// Divides each band's total by the number of spots. Each mean is rounded down, and the hours that
// are left over go to the bands that lost the most, or in a tie to the hotter one.
pub fn rounded_means(totals: [Int], spot_count: Int) -> List<Int> {
  require spot_count > 0

  // No band is an hour out, and if the means add up to whole hours, so do the rounded ones.
  claim result.size == totals.size
    and every band, mean in result { -spot_count < totals[band] - mean * spot_count < spot_count }

  claim result.sum() == totals.sum().floor_div(spot_count)

  var means = totals.map(total => total.floor_div(spot_count))
  var remainders = totals.map(total => total.floor_mod(spot_count))
  while remainders.sum() >= spot_count {
    invariant every i, remainder in remainders {
      remainder == totals[i] - means[i] * spot_count and -spot_count < remainder < spot_count
    }

    invariant remainders.sum() >= 0 and means.sum() * spot_count + remainders.sum() == totals.sum()

    band = last_largest(remainders)
    means[band] += 1
    remainders[band] -= spot_count
  }

  means
}

fn last_largest(numbers: [Int]) -> Size {
  require not numbers.is_empty()

  claim result < numbers.size and every number in numbers { number <= numbers[result] }

  var found = 0
  for index, number in numbers {
    if number >= numbers[found] { found = index }
  }

  found
}
