import ./fixtures { Extras, at, awning, canyon, cluttered, hot_day, outline, tree }
import ./sun { sun_toward }

// A section with the soil of its trees, under a steady wind of 1 m/s.
type Trial { heat: Heat, soils: List<Soil> }

fn Trial.new(section: Section, patch_mm: Length = 5000) -> Trial {
  soils = section.trees.map(each => Soil.new(each.soil_capacity_ml, each.soil_water_ml))
  Trial { heat: Heat.new(section, patch_mm, 35.0), soils }
}

// Returns the last step's scene.
fn Trial.run(edit self, steps: Size, sun: Sun?, weather: Weather) -> Scene {
  for _ in 1..steps { _ = @heat.step(sun, weather, 1.0, edit @soils) }
  @heat.step(sun, weather, 1.0, edit @soils)
}

fn high_sun() -> Sun? { sun_toward(0.3, 0.9) }

fn night() -> Weather {
  Weather { ..hot_day(), direct_normal: 0.0, diffuse_horizontal: 0.0 }
}

fn with_tree(planted: Tree) -> Section { Section { ..canyon(), trees: [planted] } }

fn plane_tree(water_ml: Int) -> Tree { tree(at(2500, 3000), at(7500, 8000), water_ml) }

test "nothing changes in the dark under a sky as warm as the street" (extras: Extras) {
  var trial = Trial(cluttered(extras), 20_000)
  scene = trial.run(3, none, Weather { ..night(), sky_infrared: black_body(35.0) })
  expect trial.heat.temperatures.all(each => each.is_near(35.0, 1e-6))
  expect scene.air.temperature.is_near(35.0, 1e-6)
}

test "open ground settles where radiation and convection balance" {
  var ground = outline([at(0, 0), at(5000, 0)])
  ground.materials[0].layers[0].thickness_mm = 5
  var trial = Trial(ground)
  air = trial.run(100, high_sun(), Weather { ..hot_day(), sky_infrared: 400.0 }).air.temperature
  surface = trial.heat.temperatures[0]

  gained = 0.7 * (0.9 * 800.0 + 100.0) + 0.9 * (400.0 - black_body(surface))
  expect gained.is_near(8.0 * (surface - air), 0.01)
  expect gained.is_near(1160.0 * 0.13 * (air - 35.0), 0.01)
}

test "a tower beside a lane doesn't pour all of its heat into the lane's air" {
  var trial = Trial(outline([at(0, 200_000), at(0, 0), at(4000, 0), at(4000, 5000)]), 20_000)
  air = trial.run(48, sun_toward(0.8, 0.6), hot_day()).air.temperature
  expect 35.0 < air < 38.0
}

test "the sunlight that comes in is all accounted for" (extras: Extras) {
  var section = cluttered(extras)
  section.materials[0].back_temperature = 24.0
  var trial = Trial(section, 20_000)
  budget = trial.run(4, high_sun(), hot_day()).budget
  sent_back = budget.sunlight_out + budget.infrared_out + budget.carried_off_by_air
  kept = budget.evaporation + budget.stored + budget.passed_behind
  expect budget.sunlight_in.is_near(sent_back + kept + budget.in_transit, 1e-5)
}

test "a watered tree is cooler than a dry one, and so is its street, in the same shade" {
  var wet = Trial(with_tree(plane_tree(500_000))), dry = Trial(with_tree(plane_tree(0)))
  wet_scene = wet.run(24, high_sun(), hot_day())
  dry_scene = dry.run(24, high_sun(), hot_day())
  crown = wet.heat.crown_of(0)

  expect wet_scene.light == dry_scene.light
  expect wet.heat.temperatures[crown] < dry.heat.temperatures[crown] - 2.0
  expect wet_scene.air.temperature < dry_scene.air.temperature - 0.5
  expect wet_scene.air.vapor_pressure > dry_scene.air.vapor_pressure + 0.3
  expect dry_scene.budget.evaporation == 0.0
}

test "a dry tree is just like one that can't evaporate" {
  var dry = Trial(with_tree(plane_tree(0)))
  var sealed = Trial(with_tree(Tree { ..plane_tree(500_000), stomatal_conductance: 0.0 }))
  expect dry.run(12, high_sun(), hot_day()) == sealed.run(12, high_sun(), hot_day())
  expect dry.heat.temperatures == sealed.heat.temperatures
}

test "after dark the road gives back its heat, and an awning has none to give" {
  var trial = Trial(Section { ..canyon(), awnings: [awning(at(0, 9000), at(2000, 9000))] })
  _ = trial.run(96, high_sun(), hot_day())
  expect trial.heat.temperatures[6] > 45.0

  scene = trial.run(24, none, night())
  expect scene.budget.stored < -1000.0 and scene.air.temperature > 35.3
  expect trial.heat.temperatures[2] > 40.0 and trial.heat.temperatures[6] < 36.0
}
