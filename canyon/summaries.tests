// A spot's hours are summed up by day and by night.

import /src/fixtures { at, canyon }
import /src/section { Section }
import /street { Simulation, compare }
import ./equator { equator, first_hours, with_tree }

test "a summary counts each hour of its span in the band that it was reported in" {
  (first, end) = each((0, 30), (7, 20), (30, 30))
  section = Section { ..canyon(), spots: [at(5000, 1100), at(500, 1100)] }
  var simulation = Simulation.new(section, equator())
  span = copy first_hours(edit simulation, 30)[first..end]
  for spot, summary in simulation.summaries(first, end) {
    for band in 0..5 {
      in_band = span.filter(hour => hour.spots[spot].band == band)
      expect summary.day.band_hours[band] == in_band.count(hour => hour.is_day)
      expect summary.night.band_hours[band] == in_band.count(hour => not hour.is_day)
    }
  }
}

test "the parts of a mean, and of a change, add up to the last bit" {
  var baseline = Simulation.new(canyon(), equator())
  var design = Simulation.new(with_tree(0), equator())
  _ = first_hours(edit baseline, 24)
  _ = first_hours(edit design, 24)
  for summary in design.summaries(0, 24) + compare(baseline, design, 0, 24) {
    for period in [summary.day, summary.night] {
      exposure = (try period.mean).exposure
      expect exposure.total == exposure.sun + exposure.reflections + exposure.warm_surfaces
    }
  }
}

test "only hours that have been stepped can be summed up" {
  var simulation = Simulation.new(canyon(), equator())
  _ = first_hours(edit simulation, 2)
  (first, end) = each((-1, 1), (0, 3), (2, 1))
  expect simulation.summaries(first, end) fails :hours_not_stepped
}
