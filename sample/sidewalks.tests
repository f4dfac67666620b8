// A whole sidewalk is summed up in one call.

import /src/faults { Fault }
import /src/summary { Period }
import /street { Simulation, compare, compare_sidewalk }
import ./seville { Run, as_built, each_meter_of, planted, separate_trees, seville }

fn trees_every(spacing_mm: Int) -> Simulation {
  Run(planted([separate_trees(spacing_mm)], each_meter_of(spacing_mm))).simulation
}

fn first_spots(count: Size) -> List<Int> { List.filled_by(count, spot => spot) }

fn expect_period(period: Period, hours: Int, band_hours: List<Int>, feels_like: F64) {
  expect period.hours == hours and period.band_hours == band_hours
  expect period.mean is some(mean) and mean.feels_like.is_near(feels_like, 0.01)
}

test "the two spots of the street as built make one summary" {
  both = Run(as_built()).simulation.sidewalk_summary([0, 1], 48, 240)
  expect_period(both.day, 120, [4, 12, 28, 60, 16], 43.58)
  expect_period(both.night, 72, [4, 36, 32, 0, 0], 31.71)

  exposure = (try both.day.mean).exposure
  expect exposure.sun.is_near(62.62, 0.01) and exposure.reflections.is_near(27.94, 0.01)
  expect exposure.warm_surfaces.is_near(524.02, 0.01)
}

test "any of the spots may be listed, in any order" {
  street = trees_every(6000)
  all = street.sidewalk_summary(first_spots(6), 48, 240)
  expect_period(all.day, 120, [0, 24, 53, 43, 0], 37.47)
  expect street.sidewalk_summary([5, 2, 0, 4, 1, 3], 48, 240) == all
  expect_period(street.sidewalk_summary([2, 3], 48, 240).day, 120, [0, 24, 52, 44, 0], 37.31)

  one = street.sidewalk_summary([3], 48, 240)
  expect one == street.summaries(48, 240)[3]
  expect_period(one.day, 120, [0, 24, 48, 48, 0], 37.42)
}

test "the hottest hours in the gaps between trees still show" {
  all = trees_every(25_000).sidewalk_summary(first_spots(25), 48, 240)
  expect_period(all.day, 120, [0, 19, 19, 72, 10], 43.34)
}

// The spots' means are 22.83, 34.5 and 62.67 hours.
test "the bands add up to the hours, where rounding each would make one more" {
  all = trees_every(12_000).sidewalk_summary(first_spots(12), 48, 240)
  expect all.day.hours == 120 and all.day.band_hours == [0, 23, 34, 63, 0]
}

test "a span may have no day, or no hours at all, but has to have been stepped" {
  street = Run(as_built()).simulation
  nothing = Period { hours: 0, band_hours: [0, 0, 0, 0, 0], mean: none }
  small_hours = street.sidewalk_summary([0, 1], 48, 52)
  expect small_hours.day == nothing
  expect_period(small_hours.night, 4, [0, 4, 0, 0, 0], 29.13)

  empty = street.sidewalk_summary([0, 1], 48, 48)
  expect empty.day == nothing and empty.night == nothing
  expect street.sidewalk_summary([0, 1], 48, 241) fails :hours_not_stepped
  expect street.sidewalk_summary([], 48, 241) fails :hours_not_stepped
}

test "a bad list is refused by its first bad number, in a summary and in a change" {
  street = Run(as_built()).simulation
  cases: List<(List<Int>, Fault)> = [
    ([], :no_spots_listed),
    ([0, 2], :unknown_spot(2)),
    ([-1], :unknown_spot(-1)),
    ([1, 0, 1, 7], :spot_listed_twice(1)),
    ([1, 7, 1, 7], :unknown_spot(7)),
    ([0, 1, 1, 0], :spot_listed_twice(1)),
  ]

  for (spots, reason) in cases {
    expect street.sidewalk_summary(spots, 48, 240) fails Fault(found) and found == reason
    expect compare_sidewalk(street, street, spots, 48, 240) fails Fault(found) and found == reason
  }
}

test "a tree every 25 m takes 22 hours out of the hottest band" {
  (baseline, design) = (Run(planted([], each_meter_of(25_000))).simulation, trees_every(25_000))
  change = compare_sidewalk(baseline, design, first_spots(25), 48, 240)
  expect_period(change.day, 120, [0, 3, 3, 16, -22], -2.29)
  expect_period(change.night, 72, [0, 0, 0, 0, 0], 0.01)
  expect compare_sidewalk(baseline, design, [3], 48, 240) == compare(baseline, design, 48, 240)[3]
}

test "a change is refused over a spot that isn't listed, and before the list is looked at" {
  baseline = Run(planted([], [0, 6000])).simulation
  design = Run(planted([], [0, 6001])).simulation
  expect compare_sidewalk(baseline, design, [0], 48, 240) fails :spot_position_differs(1)
  expect baseline.sidewalk_summary([0], 48, 240) succeeds
  expect design.sidewalk_summary([0], 48, 240) succeeds

  expect compare_sidewalk(baseline, design, [], 48, 240) fails :spot_position_differs(1)
  expect compare_sidewalk(baseline, design, [], 48, 241) fails :hours_not_stepped
  one_spot = Simulation.new(planted([], [0]), seville())
  expect compare_sidewalk(baseline, one_spot, [], 48, 241) fails :not_comparable
}
