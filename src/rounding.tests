test "each mean goes to its nearest hour, if those add up" {
  expect rounded_means([0, 482, 470, 1788, 260], 25) == [0, 19, 19, 72, 10]
  expect rounded_means([0, 1682, 1662, 5721, 2935], 100) == [0, 17, 17, 57, 29]
}

test "where the nearest hours would make or lose one, the closest call goes the other way" {
  expect rounded_means([0, 274, 414, 752, 0], 12) == [0, 23, 34, 63, 0]
  expect rounded_means([3, 4, 3], 10) == [0, 1, 0]
}

test "in a tie the hotter band gets the hour, but never a band that no spot was in" {
  expect rounded_means([1, 1, 0], 2) == [0, 1, 0]
  expect rounded_means([2, 0, 2, 2, 0], 3) == [0, 0, 1, 1, 0]
}

test "no hour is made or lost, and no band is an hour out" (drawn: List<u8>, others: u8) {
  spot_count = Int(others) + 1
  var totals = drawn.map(total => Int(total))
  totals.push((-totals.sum()).floor_mod(spot_count))  // All spots have the same number of hours.

  means = rounded_means(totals, spot_count)
  expect means.sum() * spot_count == totals.sum()
  for band, mean in means { expect (mean * spot_count - totals[band]).abs() < spot_count }
}
