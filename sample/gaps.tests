// Separate trees, with gaps between them.

import /src/section { Section, Tree }
import ./seville { Run, box, each_meter_of, north_trees, planted, separate_trees, seville }

test "each spot has its own sunny minutes, and all have the same means" {
  day = Run(planted([separate_trees(12_000)], [0, 1800, 8000, -4000]), 24).hours
  from_7_to_16 = [
    [5, 15, 0, 0, 0, 30, 60, 60, 60, 15],
    [0, 55, 35, 0, 0, 0, 0, 0, 35, 55],
    [0, 0, 0, 35, 60, 60, 60, 50, 0, 0],
    [0, 0, 0, 35, 60, 60, 60, 50, 0, 0],
  ]

  for index, hour in day {
    first = hour.spots[0].conditions
    for spot, reading in hour.spots {
      expect reading.sunny_minutes == (from_7_to_16[spot].get(index - 7) else 0)
      expect reading.conditions.exposure.reflections == first.exposure.reflections
      expect reading.conditions.exposure.warm_surfaces == first.exposure.warm_surfaces
      expect reading.conditions.air_temperature == first.air_temperature
    }
  }
}

test "two rows that fill each other's gaps leave no sunny minute" {
  row = Tree { ..separate_trees(12_000), length_mm: 6000 }
  run = Run(planted([row, Tree { ..row, position_mm: 6000 }], [0, 3000, 6000]))
  expect run.hours.all(hour => hour.spots.all(spot => spot.sunny_minutes == 0))

  // The later row only hides the earlier one where it has a crown.
  expect run.liters(0) > 1000.0 and run.liters(1) > run.liters(0)
}

// A mean along the street may be out by 0.25 C, and its water by 5%. These tests ask more, so that
// a slip shows.
test "the further apart the trees are, the less they cool the sidewalk" {
  (spacing_mm, by_day, by_night) =
    each((6000, 37.5, 31.8), (12_000, 40.8, 31.9), (25_000, 43.35, 31.9), (100_000, 45.1, 31.9))
  run = Run(planted([separate_trees(spacing_mm)], each_meter_of(spacing_mm)))
  expect run.north_feel().is_near(by_day, by_night, 0.1)
}

test "with no trees, the sidewalk is hotter still" {
  var setup = seville()
  (bearing, by_day) = each((90.0, 45.6), (0.0, 40.8))
  setup.site.bearing = bearing
  expect Run(planted([], [0, 5000]), 240, setup).north_feel().day.is_near(by_day, 0.1)
}

test "a tree with more room evaporates more, and a dry one shades as it does" {
  (spacing_mm, wanted) = each((6000, 2060.0), (100_000, 2370.0))
  row = Tree { ..separate_trees(spacing_mm), soil_capacity_ml: 5_000_000 }
  wet = Run(planted([Tree { ..row, soil_water_ml: 5_000_000 }], [0, 4500]), is_watered: false)
  expect wet.liters().is_near(wanted, 0.02 * wanted)

  parched = Run(planted([Tree { ..row, soil_water_ml: 0 }], [0, 4500]), is_watered: false)
  for index, hour in parched.hours {
    expect hour.trees[0].evaporated_ml == 0 and hour.trees[0].cooling_watts == 0.0
    for spot, dry in hour.spots {
      (a, b) = (dry.conditions.exposure, wet.hours[index].spots[spot].conditions.exposure)
      expect dry.sunny_minutes == wet.hours[index].spots[spot].sunny_minutes
      expect (a.sun, a.reflections) == (b.sun, b.reflections)
    }
  }
}

test "a crown that's as long as its spacing is a hedge, at any positions" {
  length_mm: Int? = each(6000, 9000, none)
  row = Tree { ..north_trees(), length_mm, position_mm: -1234 }
  expect Run(planted([row], [777, -9_999_999]), 48).hours
    == Run(planted([north_trees()], [0, 0]), 48).hours
}

test "gaps of a millimeter make next to no difference" {
  run = Run(planted([Tree { ..north_trees(), length_mm: 5999 }], [3000]))
  expect run.north_feel().day.is_near(36.69, 0.01) and run.liters().is_near(1982.0, 2.0)
}

// The street runs north, with a second row of smaller trees. All positions are moved by `moved_mm`.
fn two_rows(second_mm: Int, moved_mm: Int = 0, hours: Size = 24) -> Run {
  first = Tree { ..separate_trees(12_000), position_mm: moved_mm }
  second = Tree {
    ..separate_trees(9000),
    crown: box(6000, 3000, 8500, 7000),
    length_mm: 2500,
    position_mm: second_mm + moved_mm,
  }

  var setup = seville()
  setup.site.bearing = 0.0
  Run(planted([first, second], each_meter_of(36_000).map(mm => mm + moved_mm)), hours, setup)
}

test "two rows with different spacings shade the street and each other" {
  run = two_rows(4000, hours: 240)
  expect run.north_feel().day.is_near(38.5, 0.1)
  expect run.liters(0).is_near(1730.0, 35.0) and run.liters(1).is_near(1490.0, 30.0)
}

test "moving everything, or one row by whole spacings, changes no number" {
  expect each(two_rows(4000, 123_457), two_rows(-5000)).hours == two_rows(4000).hours
}

test "staggering the rows changes the spots' sun, but not the means" {
  (before, after) = (two_rows(4000).hours, two_rows(0).hours)
  expect before != after
  for index, hour in after {
    expect hour.trees == before[index].trees and hour.budget == before[index].budget
  }
}

// A tree every 6 m, drawn as this many rows that take turns.
fn alternating(row_count: Size) -> Run {
  rows = List.filled_by(row_count, row => Tree {
    ..separate_trees(6000 * row_count),
    crown: box(300, 3000, 5700, 8000),
    position_mm: 6000 * row,
  })

  Run(planted(rows, each_meter_of(12_000)))
}

fn sunny_minutes_of(run: Run) -> List<Int> {
  run.hours.flat_map(hour => hour.spots.map(spot => spot.sunny_minutes))
}

test "the same trees look hotter as several rows, whose gaps are unrelated, in the same sun" {
  (row_count, by_day) = each((1, 37.47), (2, 38.03), (4, 38.27))
  run = alternating(row_count)
  expect run.north_feel().day.is_near(by_day, 0.02)
  expect sunny_minutes_of(run) == sunny_minutes_of(alternating(1))
}
