// Changes to a drawing that should make no difference.

import random
import /plain/random_streets {
  add_shapes_beyond, random_section, random_section_with_gaps, random_setup, random_weather,
  step_or_dim,
}
import /src/fixtures { Extras, at, canyon, hot_day, tree, with_gaps }
import /src/section { Section }
import /src/sun { Site }
import /src/weather { Weather }
import /street { Setup, Simulation }
import ./equator { equator, first_day, first_hours, unburied }

test "in any street, moving everything, and each row by whole spacings, changes no number" (
  seed: u64,
) {
  var rng = random.new(seed)
  (section, setup) = (random_section_with_gaps(edit rng), random_setup(edit rng))
  var moved = copy section
  distance_mm = rng.below(8_000_000) - 4_000_000
  for edit position_mm in moved.spot_positions_mm { position_mm += distance_mm }
  for edit row in moved.trees {
    row.position_mm += distance_mm + (rng.below(800) - 400) * row.spacing_mm
  }

  var before = Simulation.new(section, setup), after = Simulation.new(moved, setup)
  for _ in 0..12 {
    weather = random_weather(edit rng)
    expect step_or_dim(edit before, weather).hour == step_or_dim(edit after, weather).hour
  }
}

test "in any street, whatever is drawn far outside it changes nothing at a spot" (
  seed: u64,
  has_gaps: Bool,
) {
  var rng = random.new(seed)
  section = if has_gaps { random_section_with_gaps(edit rng) } else { random_section(edit rng) }
  var wider = copy section
  add_shapes_beyond(edit rng, edit wider, 9_000_000)

  // Means along the street are sampled between the drawing's corners, and a wider one has others.
  slack = if has_gaps { 0.01 } else { 1e-6 }
  setup = random_setup(edit rng)
  var before = Simulation.new(section, setup), after = Simulation.new(wider, setup)
  for _ in 0..3 {
    // There's no beam, since a low enough sun casts a real shadow from any distance.
    weather = Weather { ..random_weather(edit rng), direct_normal: 0.0 }
    wanted = before.step(weather, []).spots
    for spot, reading in after.step(weather, []).spots {
      (a, b) = (reading.conditions, wanted[spot].conditions)
      expect a.air_temperature.is_near(b.air_temperature, slack)
      expect a.feels_like.is_near(b.feels_like, slack)
    }
  }
}

test "however shapes overlap, gaps of a millimeter in 5 m give nearly the hedges' hours" (
  extras: Extras,
) {
  hedges = unburied(extras)
  setup = Setup {
    ..equator(),
    start_unix_seconds: equator().start_unix_seconds + 9 * 3600,
    site: Site { ..equator().site, bearing: 40.0 },
  }

  var before = Simulation.new(hedges, setup)
  var after = Simulation.new(with_gaps(hedges, [4999; 5]), setup)
  for _ in 0..3 {
    (wanted, found) = (before.step(hot_day(), []), after.step(hot_day(), []))
    (a, b) = (found.spots[0].conditions, wanted.spots[0].conditions)
    expect a.exposure.reflections.is_near(b.exposure.reflections, 0.2)
    expect a.exposure.warm_surfaces.is_near(b.exposure.warm_surfaces, 0.2)
    expect a.air_temperature.is_near(b.air_temperature, 0.005)
    for index, reading in found.trees {
      expect reading.leaf_temperature.is_near(wanted.trees[index].leaf_temperature, 0.05)
    }
  }
}

test "a street and its mirror image, seen from the other end, give the same hours" {
  var facing_north = Section { ..canyon(), spots: [at(2000, 1100)] }
  facing_north.trees = [tree(at(1000, 3000), at(4000, 7000))]
  var facing_south = Section { ..canyon(), spots: [at(8000, 1100)] }
  facing_south.trees = [tree(at(6000, 3000), at(9000, 7000))]

  // The other end sees positions grow the other way.
  if each(false, true) {
    facing_north.trees[0].length_mm = 3000
    facing_south.trees[0].length_mm = 3000
    facing_south.trees[0].position_mm = -3000
    (facing_north.spot_positions_mm, facing_south.spot_positions_mm) = ([3500], [-3500])
  }

  turned = Setup { ..equator(), site: Site { ..equator().site, bearing: 180.0 } }
  var simulation = Simulation.new(facing_south, turned)
  mirrored = first_hours(edit simulation, 24)
  for index, hour in first_day(facing_north) {
    feels_like = mirrored[index].spots[0].conditions.feels_like
    expect hour.spots[0].conditions.feels_like.is_near(feels_like, 1e-3)
  }
}
