// Rounds the mean hours of several spots, without making or losing an hour.

// Divides each band's total by the number of spots. Each mean is rounded down, and the hours that
// are left over go to the bands that lost the most, or in a tie to the hotter one.
pub fn rounded_means(totals: [Int], spot_count: Int) -> List<Int> {
  require spot_count > 0

  var means = totals.map(total => total.floor_div(spot_count))
  var remainders = totals.map(total => total.floor_mod(spot_count))
  for _ in 0..remainders.sum() / spot_count {
    band = last_largest(remainders)
    means[band] += 1
    remainders[band] -= spot_count
  }

  means
}

fn last_largest(numbers: [Int]) -> Size {
  var found = 0
  for index, number in numbers {
    if number >= numbers[found] { found = index }
  }

  found
}
