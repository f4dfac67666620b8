// Separate trees, with gaps between them.

import /src/section { Section, Tree }
import /street { Hour, Setup, Simulation }
import ./seville { planted, run, separate_trees, seville }

fn hours_of(section: Section, count: Size = 240, setup: Setup = seville()) -> List<Hour> {
  var simulation = Simulation.new(section, setup)
  run(edit simulation, 0, count, section.trees.size)
}

test "each spot has its own sunny minutes, and all have the same means" {
  day = hours_of(planted([separate_trees(12_000)], [0, 1800, 8000, -4000]), 24)
  from_7_to_16 = [
    [5, 15, 0, 0, 0, 30, 60, 60, 60, 15],
    [0, 55, 35, 0, 0, 0, 0, 0, 35, 55],
    [0, 0, 0, 35, 60, 60, 60, 50, 0, 0],
    [0, 0, 0, 35, 60, 60, 60, 50, 0, 0],
  ]

  for index, hour in day {
    first = hour.spots[0].conditions
    for spot, reading in hour.spots {
      expect reading.sunny_minutes == (from_7_to_16[spot].get(index - 7) else 0)
      expect reading.conditions.exposure.reflections == first.exposure.reflections
      expect reading.conditions.exposure.warm_surfaces == first.exposure.warm_surfaces
      expect reading.conditions.air_temperature == first.air_temperature
    }
  }
}

test "two rows that fill each other's gaps leave no sunny minute" {
  row = Tree { ..separate_trees(12_000), length_mm: 6000 }
  hours = hours_of(planted([row, Tree { ..row, position_mm: 6000 }], [0, 3000, 6000]))
  expect hours.all(hour => hour.spots.all(spot => spot.sunny_minutes == 0))
}
