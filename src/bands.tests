fn bands(limits: [Finite]) -> Bands { Bands.of(limits) else panic("the limits don't rise") }

test "a temperature right on a limit is in the hotter band" {
  expect bands([27.0, 32.0]).tally([-40.0, 26.999, 27.0, 31.999, 32.0, 90.0, 1e300]) == [2, 2, 3]
}

test "with no limits there's one band, and with no hours they're all empty" {
  expect bands([]).tally([20.0, 50.0]) == [2] and bands([27.0]).tally([]) == [0, 0]
}

test "limits that tie or fall are refused" {
  expect Bands.of([27.0, 27.0]) is none and Bands.of([27.0, 41.0, 32.0]) is none
}
