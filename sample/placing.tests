// Lengths and positions along the street that make no sense are refused.

import /src/fixtures { at }
import /src/section { Section, Tree }
import /street { Simulation }
import ./seville { planted, separate_trees, seville }

fn with_row(length_mm: Int?, position_mm: Int) -> Simulation {
  row = Tree { ..separate_trees(12_000), length_mm, position_mm }
  Simulation.new(planted([row], [0]), seville())
}

fn with_spots(positions_mm: List<Int>) -> Simulation {
  Simulation.new(Section { ..planted([], [0, 0]), spot_positions_mm: positions_mm }, seville())
}

test "a crown needs a length of at least 1" {
  expect with_row(each(0, -1, Int.min_value()), 0) fails :crown_has_no_length(0)
  expect with_row(1, 0) succeeds
}

test "a position has to be within 10 km of 0, with gaps or without" {
  (way, length_mm) = (each(1, -1), each(3600, 12_000))
  expect with_row(length_mm, way * 10_000_001) fails :tree_position_out_of_range(0)
  expect with_row(length_mm, way * 10_000_000) succeeds
  expect with_spots([0, way * 10_000_001]) fails :spot_position_out_of_range(1)
  expect with_spots([0, way * 10_000_000]) succeeds
}

test "positions may be left out, but each needs a spot" {
  expect with_spots([5]) succeeds
  expect with_spots([5, 5, 5]) fails :more_positions_than_spots
}

test "a spot within a crown's outline is refused even in a gap, and so is a buried crown" {
  var section = planted([separate_trees(12_000)], [8000])
  section.spots = [at(2800, 5500)]
  expect Simulation.new(section, seville()) fails :spot_not_in_open_air(0)

  for edit corner in section.trees[0].crown { corner.z = -corner.z }
  expect Simulation.new(section, seville()) fails :crown_is_buried(0)
}
