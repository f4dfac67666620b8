// Separate trees, with gaps between them.

import /src/samples { at }
import /src/section { Section, Tree }
import /street { Hour, Setup, Simulation }
import ./seville { each_meter_of, north_trees, planted, run, separate_trees, seville }

fn hours_of(section: Section, count: Size = 240, setup: Setup = seville()) -> List<Hour> {
  var simulation = Simulation.new(section, setup)
  run(edit simulation, 0, count, section.trees.size)
}

test "each spot has its own sunny minutes, and all have the same means" {
  day = hours_of(planted([separate_trees(12_000)], [0, 1800, 8000, -4000]), 24)
  from_7_to_16 = [
    [5, 15, 0, 0, 0, 30, 60, 60, 60, 15],
    [0, 55, 35, 0, 0, 0, 0, 0, 35, 55],
    [0, 0, 0, 35, 60, 60, 60, 50, 0, 0],
    [0, 0, 0, 35, 60, 60, 60, 50, 0, 0],
  ]

  for index, hour in day {
    first = hour.spots[0].conditions
    for spot, reading in hour.spots {
      expect reading.sunny_minutes == (from_7_to_16[spot].get(index - 7) else 0)
      expect reading.conditions.exposure.reflections == first.exposure.reflections
      expect reading.conditions.exposure.warm_surfaces == first.exposure.warm_surfaces
      expect reading.conditions.air_temperature == first.air_temperature
    }
  }
}

test "two rows that fill each other's gaps leave no sunny minute" {
  row = Tree { ..separate_trees(12_000), length_mm: 6000 }
  hours = hours_of(planted([row, Tree { ..row, position_mm: 6000 }], [0, 3000, 6000]))
  expect hours.all(hour => hour.spots.all(spot => spot.sunny_minutes == 0))

  // The later row only hides the earlier one where it has a crown.
  expect liters(hours, 0) > 1000.0 and liters(hours, 1) > liters(hours, 0)
}

// The mean of "feels like" over all the spots, by day or by night, from hour 48.
fn mean_feel(hours: [Hour], is_day: Bool) -> F64 {
  spots = hours[48..].filter(hour => hour.is_day == is_day).flat_map(hour => hour.spots)
  spots.sum(spot => spot.conditions.feels_like) / F64(spots.size)
}

fn liters(hours: [Hour], tree: Size = 0) -> F64 {
  F64(hours.sum(hour => hour.trees[tree].evaporated_ml)) / 1000.0
}

// The ticket allows 0.25 C and 5%. These tests ask more, so that a slip shows.
test "the further apart the trees are, the less they cool the sidewalk" {
  (spacing_mm, by_day, by_night) =
    each((6000, 37.5, 31.8), (12_000, 40.8, 31.9), (25_000, 43.35, 31.9), (100_000, 45.1, 31.9))
  hours = hours_of(planted([separate_trees(spacing_mm)], each_meter_of(spacing_mm)))
  expect mean_feel(hours, true).is_near(by_day, 0.1)
    and mean_feel(hours, false).is_near(by_night, 0.1)
}

test "with no trees, the sidewalk is hotter still" {
  var setup = seville()
  (bearing, by_day) = each((90.0, 45.6), (0.0, 40.8))
  setup.site.bearing = bearing
  expect mean_feel(hours_of(planted([], [0, 5000]), 240, setup), true).is_near(by_day, 0.1)
}

fn with_soil(spacing_mm: Int, soil_water_ml: Int) -> List<Hour> {
  row = Tree { ..separate_trees(spacing_mm), soil_capacity_ml: 5_000_000, soil_water_ml }
  var simulation = Simulation.new(planted([row], [0, 4500]), seville())
  run(edit simulation, 0, 240)
}

test "a tree with more room evaporates more, and a dry one shades as it does" {
  (spacing_mm, wanted) = each((6000, 2060.0), (100_000, 2370.0))
  wet = with_soil(spacing_mm, 5_000_000)
  expect liters(wet).is_near(wanted, 0.02 * wanted)

  for index, hour in with_soil(spacing_mm, 0) {
    expect hour.trees[0].evaporated_ml == 0 and hour.trees[0].cooling_watts == 0.0
    for spot, dry in hour.spots {
      (a, b) = (dry.conditions.exposure, wet[index].spots[spot].conditions.exposure)
      expect dry.sunny_minutes == wet[index].spots[spot].sunny_minutes
      expect (a.sun, a.reflections) == (b.sun, b.reflections)
    }
  }
}

test "a crown that's as long as its spacing is a hedge, at any positions" {
  length_mm: Int? = each(6000, 9000, none)
  row = Tree { ..north_trees(), length_mm, position_mm: -1234 }
  expect hours_of(planted([row], [777, -9_999_999]), 48)
    == hours_of(planted([north_trees()], [0, 0]), 48)
}

test "gaps of a millimeter make next to no difference" {
  hours = hours_of(planted([Tree { ..north_trees(), length_mm: 5999 }], [3000]))
  expect mean_feel(hours, true).is_near(36.69, 0.01) and liters(hours).is_near(1982.0, 2.0)
}

// The street runs north, with a second row of smaller trees. All positions are moved by `moved_mm`.
fn two_rows(second_mm: Int, moved_mm: Int = 0, hours: Size = 24) -> List<Hour> {
  first = Tree { ..separate_trees(12_000), position_mm: moved_mm }
  second = Tree {
    ..separate_trees(9000),
    crown: [at(6000, 3000), at(8500, 3000), at(8500, 7000), at(6000, 7000)],
    length_mm: 2500,
    position_mm: second_mm + moved_mm,
  }

  var setup = seville()
  setup.site.bearing = 0.0
  hours_of(planted([first, second], each_meter_of(36_000).map(mm => mm + moved_mm)), hours, setup)
}

test "two rows with different spacings shade the street and each other" {
  hours = two_rows(4000, hours: 240)
  expect mean_feel(hours, true).is_near(38.5, 0.1)
  expect liters(hours, 0).is_near(1730.0, 35.0) and liters(hours, 1).is_near(1490.0, 30.0)
}

test "moving everything, or one row by whole spacings, changes no number" {
  expect each(two_rows(4000, 123_457), two_rows(-5000)) == two_rows(4000)
}

test "staggering the rows changes the spots' sun, but not the means" {
  (before, after) = (two_rows(4000), two_rows(0))
  expect before != after
  for index, hour in after {
    expect hour.trees == before[index].trees and hour.budget == before[index].budget
  }
}
