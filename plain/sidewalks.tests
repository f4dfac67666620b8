// Holds sidewalks in made-up streets to plain sums over the hours that were stepped.

import random { Rng }
import /src/person { Conditions }
import /src/summary { Period }
import /street { Hour, Setup, Simulation, compare, compare_sidewalk }
import ./random_streets { random_section_with_gaps, random_setup, random_weather, step_or_dim }

// A street before and after its trees were planted, with some of its spots and some of its hours.
type Trial {
  baseline: Simulation,
  design: Simulation,
  design_hours: List<Hour>,
  spots: List<Int>,
  first: Int,
  end: Int,
}

fn Trial.new(seed: u64) -> Trial {
  var rng = random.new(seed)
  var section = random_section_with_gaps(edit rng)
  section.spots = section.spots + section.spots + section.spots
  section.spot_positions_mm = section.spots.map(_ => 0)
  for edit position_mm in section.spot_positions_mm { position_mm = rng.below(10_000) }

  // Narrow bands, so that the spots are often in different ones.
  setup = Setup { ..random_setup(edit rng), band_limits: List.filled_by(15, i => 4.0 * F64(i)) }
  var design = Simulation.new(section, setup), design_hours = List<Hour>()
  section.trees = []
  var baseline = Simulation.new(section, setup)
  for _ in 0..12 {
    weather = step_or_dim(edit baseline, random_weather(edit rng)).weather
    design_hours.push(design.step(weather, []))
  }

  spots = some_of(edit rng, section.spots.size)
  Trial { baseline, design, design_hours, spots, first: rng.below(5), end: 4 + rng.below(9) }
}

// At least one of the numbers below `count`, in any order.
fn some_of(edit rng: Rng, count: Size) -> List<Int> {
  var numbers: List<Int> = List.filled_by(count, number => number)
  rng.shuffle(edit numbers)
  numbers.truncate(1 + rng.below(count))
  numbers
}

// Every measure but the total exposure, which has to be the sum of its parts.
fn measures(conditions: Conditions) -> List<F64> {
  exposure = conditions.exposure
  [
    exposure.sun,
    exposure.reflections,
    exposure.warm_surfaces,
    exposure.direct_sun,
    exposure.sky_infrared,
    conditions.air_temperature,
    conditions.radiant_temperature,
    conditions.feels_like,
  ]
}

fn expect_mean_of(period: Period, hours: [Hour], spots: [Int]) {
  readings = hours.flat_map(hour => spots.map(spot => hour.spots[spot]))
  expect period.hours == hours.size and period.band_hours.sum() == hours.size
  for band, found in period.band_hours {
    expect (found * spots.size - readings.count(reading => reading.band == band)).abs() < spots.size
  }

  expect (period.mean is none) == hours.is_empty()
  mean = period.mean else return
  expect mean.exposure.total
    == mean.exposure.sun + mean.exposure.reflections + mean.exposure.warm_surfaces
  for index, found in measures(mean) {
    sum = readings.sum(reading => measures(reading.conditions)[index])
    expect found.is_near(sum / F64(readings.size), 1e-9)
  }
}

test "a sidewalk has the mean of its spots' hours, in any order" (seed: u64) {
  Trial { design, design_hours, spots, first, end, .. } = Trial.new(seed)
  summary = design.sidewalk_summary(spots, first, end)
  expect_mean_of(summary.day, design_hours[first..end].filter(hour => hour.is_day), spots)
  expect_mean_of(summary.night, design_hours[first..end].filter(hour => not hour.is_day), spots)
  expect design.sidewalk_summary(spots.reversed(), first, end) == summary
}

fn expect_difference(change: Period, after: Period, before: Period) {
  expect change.hours == after.hours == before.hours
  expect change.band_hours
    == List.filled_by(after.band_hours.size, i => after.band_hours[i] - before.band_hours[i])

  expect (change.mean is none) == (after.hours == 0)
  mean = change.mean else return
  a = measures(after.mean else panic("no mean after"))
  b = measures(before.mean else panic("no mean before"))
  expect measures(mean) == List.filled_by(a.size, i => a[i] - b[i])
  expect mean.exposure.total
    == mean.exposure.sun + mean.exposure.reflections + mean.exposure.warm_surfaces
}

test "a sidewalk's change is exactly the difference of its two summaries" (seed: u64) {
  Trial { baseline, design, spots, first, end, .. } = Trial.new(seed)
  change = compare_sidewalk(baseline, design, spots, first, end)
  before = baseline.sidewalk_summary(spots, first, end)
  after = design.sidewalk_summary(spots, first, end)
  expect_difference(change.day, after.day, before.day)
  expect_difference(change.night, after.night, before.night)
  expect compare_sidewalk(baseline, design, spots.reversed(), first, end) == change
}

test "a list of one spot gives exactly that spot's summary and change" (seed: u64) {
  Trial { baseline, design, spots, first, end, .. } = Trial.new(seed)
  spot = spots[0]
  expect design.sidewalk_summary([spot], first, end) == design.summaries(first, end)[spot]
  expect compare_sidewalk(baseline, design, [spot], first, end)
    == compare(baseline, design, first, end)[spot]
}
