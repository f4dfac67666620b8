// Separate trees, with gaps between them.

import /src/section { Section, Tree }
import /street { Hour, Setup, Simulation }
import ./seville { planted, run, separate_trees, seville }

fn hours_of(section: Section, count: Size = 240, setup: Setup = seville()) -> List<Hour> {
  var simulation = Simulation.new(section, setup)
  run(edit simulation, 0, count, section.trees.size)
}

test "each spot has its own sunny minutes, and all have the same means" {
  day = hours_of(planted([separate_trees(12_000)], [0, 1800, 8000, -4000]), 24)
  from_7_to_16 = [
    [5, 15, 0, 0, 0, 30, 60, 60, 60, 15],
    [0, 55, 35, 0, 0, 0, 0, 0, 35, 55],
    [0, 0, 0, 35, 60, 60, 60, 50, 0, 0],
    [0, 0, 0, 35, 60, 60, 60, 50, 0, 0],
  ]

  for index, hour in day {
    first = hour.spots[0].conditions
    for spot, reading in hour.spots {
      expect reading.sunny_minutes == (from_7_to_16[spot].get(index - 7) else 0)
      expect reading.conditions.exposure.reflections == first.exposure.reflections
      expect reading.conditions.exposure.warm_surfaces == first.exposure.warm_surfaces
      expect reading.conditions.air_temperature == first.air_temperature
    }
  }
}

test "two rows that fill each other's gaps leave no sunny minute" {
  row = Tree { ..separate_trees(12_000), length_mm: 6000 }
  hours = hours_of(planted([row, Tree { ..row, position_mm: 6000 }], [0, 3000, 6000]))
  expect hours.all(hour => hour.spots.all(spot => spot.sunny_minutes == 0))
}

// The mean of "feels like" over all the spots, by day or by night, from hour 48.
fn mean_feel(hours: [Hour], is_day: Bool) -> F64 {
  spots = hours[48..].filter(hour => hour.is_day == is_day).flat_map(hour => hour.spots)
  spots.sum(spot => spot.conditions.feels_like) / F64(spots.size)
}

fn liters(hours: [Hour], tree: Size = 0) -> F64 {
  F64(hours.sum(hour => hour.trees[tree].evaporated_ml)) / 1000.0
}

fn each_meter_of(length_mm: Int) -> List<Int> {
  List.filled_by(length_mm / 1000, meter => 1000 * meter)
}

// The ticket allows 0.25 C and 5%. These tests ask more, so that a slip shows.
test "the further apart the trees are, the less they cool the sidewalk" {
  (spacing_mm, by_day, by_night) =
    each((6000, 37.5, 31.8), (12_000, 40.8, 31.9), (25_000, 43.35, 31.9), (100_000, 45.1, 31.9))
  hours = hours_of(planted([separate_trees(spacing_mm)], each_meter_of(spacing_mm)))
  expect mean_feel(hours, true).is_near(by_day, 0.1)
    and mean_feel(hours, false).is_near(by_night, 0.1)
}
