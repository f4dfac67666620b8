// What water does for a tree, and what it doesn't.

import random
import /plain/random_streets { random_section, random_setup, random_weather, step_or_dim }
import /src/fixtures { at, awning, canyon, hot_day, tree }
import /src/section { Section }
import /street { Simulation }
import ./equator { equator, first_hours, with_tree }

test "a tree dries its soil, stops cooling, and starts again when it's watered" {
  var simulation = Simulation.new(with_tree(30_000), equator())
  hours = first_hours(edit simulation, 36)
  expect hours[..6].all(hour => hour.trees[0].evaporated_ml == 0)
  expect hours[7].trees[0].cooling_watts > 2000.0
  expect hours[7].budget.evaporation.is_near(hours[7].trees[0].cooling_watts / 5.0, 1e-6)
  expect hours.sum(hour => hour.trees[0].evaporated_ml) == 30_000
  expect hours[35].trees[0].cooling_watts == 0.0 and hours[35].spots[0].sunny_minutes == 0

  watered = simulation.step(hot_day(), [100_000]).trees[0]
  expect watered.cooling_watts > 3000.0
  expect watered.leaf_temperature < hours[35].trees[0].leaf_temperature - 1.0
}

test "water cools only the tree that it's given to" {
  section = Section {
    ..canyon(),
    awnings: [awning(at(0, 2500), at(2000, 2500))],
    trees: [tree(at(1000, 7000), at(4000, 10_000), 0), tree(at(6000, 7000), at(9000, 10_000), 0)],
  }

  (wet, dry) = each((0, 1), (1, 0))
  var simulation = Simulation.new(section, equator()), watering_ml = [0, 0]
  _ = first_hours(edit simulation, 12)
  watering_ml[wet] = 400_000
  trees = simulation.step(hot_day(), watering_ml).trees
  expect trees[wet].cooling_watts > 0.0 and trees[dry].cooling_watts == 0.0
  expect trees[wet].leaf_temperature < trees[dry].leaf_temperature - 2.0
}

test "in any street, a dry tree shades as a wet one does, and is as warm as one with shut pores" (
  seed: u64,
) {
  var rng = random.new(seed)
  var section = random_section(edit rng)
  while section.trees.is_empty() { section = random_section(edit rng) }
  (setup, chosen) = (random_setup(edit rng), rng.below(section.trees.size))

  section.trees[chosen].soil_water_ml = 0
  var dry = Simulation.new(section, setup)
  section.trees[chosen].soil_water_ml = section.trees[chosen].soil_capacity_ml
  var wet = Simulation.new(section, setup)
  section.trees[chosen].stomatal_conductance = 0.0
  var shut = Simulation.new(section, setup)

  for _ in 0..3 {
    weather = random_weather(edit rng)
    hour = step_or_dim(edit dry, weather).hour
    wet_hour = step_or_dim(edit wet, weather).hour
    shut_hour = step_or_dim(edit shut, weather).hour
    expect hour.spots == shut_hour.spots and hour.budget == shut_hour.budget
    expect hour.trees[chosen].leaf_temperature == shut_hour.trees[chosen].leaf_temperature
    expect hour.budget.sunlight_out == wet_hour.budget.sunlight_out
    for spot, reading in hour.spots {
      (found, wanted) = (reading.conditions.exposure, wet_hour.spots[spot].conditions.exposure)
      expect (found.sun, found.reflections) == (wanted.sun, wanted.reflections)
    }
  }
}
