// No heat passes through the outline, so a thin roof that's drawn in it is refused.

import /src/faults { Fault }
import /src/fixtures { at }
import /src/geometry { Point }
import /src/section { Awning, Layer, Material, Section, Stretch, Tree }
import /street { Setup, Simulation, describe }
import ./seville { Run, as_built, box, north_awning, separate_trees, seville }

// Puts a steel roof through the corners before that stretch. The first corner is on the wall.
fn with_roof(corners: [Point], stretch: Size = 0) -> Section {
  var section = as_built()
  layers: List<Layer> = [Layer { thickness_mm: 1, conductivity: 50.0, heat_capacity: 3.6e6 }]
  section.materials.push(Material { albedo: 0.1, emissivity: 0.9, layers, back_temperature: none })
  for index, to in corners {
    section.outline.insert(stretch + index, Stretch {
      to,
      material: if index == 0 { 0 } else { 3 },
    })
  }

  section
}

fn canopy(reach: Int, top: Int) -> Section {
  with_roof([at(0, top), at(reach, top), at(reach, 3000), at(0, 3000)])
}

fn wedge(top: Int) -> Section { with_roof([at(0, top), at(3000, 3000), at(0, 3000)]) }

fn outcome_of(section: Section) -> Text {
  _ = Simulation.new(section, seville()) catch Fault(fault) { return describe(fault) }
  "accepted"
}

test "a thin roof is refused by its underside" {
  on_the_right = with_roof([at(9000, 3000), at(6000, 3000), at(6000, 3002), at(9000, 3002)], 4)
  (section, stretch) = each(
    (canopy(3000, 3002), 3),
    (canopy(3000, 3049), 3),
    (canopy(501, 3002), 3),
    (wedge(3099), 2),
    (on_the_right, 5),
  )

  expect outcome_of(section)
    == "stretch {stretch} has less than 50 mm of roof above its middle, so draw a thin roof as an awning"
}

test "a roof that's thick enough, or narrow enough, is accepted" {
  (section, by_day) =
    each((canopy(3000, 3050), 38.09), (canopy(500, 3002), 45.08), (wedge(3100), 38.1))
  expect Run(section).north_feel().day.is_near(by_day, 0.02)
}

// A canopy 3 m deep and 2 mm thick, whose underside is drawn in six stretches.
fn ribbed_canopy(first_x: Int) -> Section {
  underside = [3000, first_x, 2000, 1500, 1000, 500, 0].map(x => at(x, 3000))
  with_roof([at(0, 3002), at(3000, 3002)] + underside)
}

test "a thin roof is accepted in stretches of 500 mm, but not with one of 501" {
  expect Run(ribbed_canopy(2500)).north_feel().day.is_near(38.09, 0.02)
  expect Simulation.new(ribbed_canopy(2499), seville()) fails :roof_too_thin(3)
}

test "any other fault comes before a thin roof" {
  var section = canopy(3000, 3002), setup = seville()
  setup.band_limits = [32.0, 27.0]
  expect Simulation.new(section, setup) fails :band_limits_not_rising

  section.spot_positions_mm = [0, 0, 0]
  expect Simulation.new(section, seville()) fails :more_positions_than_spots
}

test "a design with many faults is told them in a fixed order, which ends with the thin roof" {
  var section = canopy(3000, 3002), setup = Setup { ..seville(), band_limits: [32.0, 27.0] }
  section.awnings = [
    Awning { ..north_awning(), from: at(0, 2500), to: at(-2000, 2500) },
    Awning { ..north_awning(), from: at(500, 2500), to: at(500, 2500) },
  ]

  section.trees = [
    Tree { ..separate_trees(12_000), crown: box(4000, 3000, 8000, 8000), length_mm: 0 },
  ]
  section.spots[1] = at(6000, 5000)
  section.spot_positions_mm = [0, 8000]

  expect Simulation.new(section, setup) fails :awning_has_no_length(1)
  section.awnings.truncate(1)
  expect Simulation.new(section, setup) fails :spot_not_in_open_air(1)
  section.spots.truncate(1)
  section.spot_positions_mm.truncate(1)
  expect Simulation.new(section, setup) fails :awning_is_buried(0)
  section.awnings.clear()
  expect Simulation.new(section, setup) fails :crown_has_no_length(0)
  section.trees[0].length_mm = 3600
  expect Simulation.new(section, setup) fails :band_limits_not_rising
  setup.band_limits = [27.0, 32.0]
  expect Simulation.new(section, setup) fails :roof_too_thin(3)
}
