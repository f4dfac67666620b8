// The energy's books close, even at the ends of the ranges.

import /plain/random_streets { step_or_dim }
import /src/fixtures { Extras, at, awning, tree }
import /src/geometry { Coordinate }
import /src/section { Cover, Layer, Length, Material, Tree }
import /src/sun { Site }
import /src/weather { Weather }
import /street { Setup, Simulation }
import ./equator { equator, first_hours, unburied, with_tree }

test "each hour's energy budget closes, and what's in transit is small and comes back" {
  var simulation = Simulation.new(with_tree(500_000), equator())
  budgets = first_hours(edit simulation, 72).map(hour => hour.budget)
  for budget in budgets {
    sent_back = budget.sunlight_out + budget.infrared_out + budget.carried_off_by_air
    kept = budget.evaporation + budget.stored + budget.passed_behind
    expect budget.sunlight_in.is_near(sent_back + kept + budget.in_transit, 1e-5)
  }

  sunlight = budgets[48..].sum(budget => budget.sunlight_in)
  expect sunlight > 50_000.0 and budgets.all(budget => budget.in_transit.abs() < 200.0)
  expect budgets[48..].sum(budget => budget.in_transit).abs() < 0.001 * sunlight
}

// Weather at the ends of its ranges.
fn wild_weather(dice: u8) -> Weather {
  Weather {
    air_temperature: if (dice & 1) == 0 { -100.0 } else { 70.0 },
    relative_humidity: if (dice & 2) == 0 { 0.0 } else { 100.0 },
    wind_speed: if (dice & 4) == 0 { 0.0 } else { 120.0 },
    direct_normal: if (dice & 8) == 0 { 0.0 } else { 1500.0 },
    diffuse_horizontal: if (dice & 16) == 0 { 0.0 } else { 1500.0 },
    sky_infrared: if (dice & 32) == 0 { 0.0 } else { 1500.0 },
  }
}

test "any materials in any weather give parts that add up" (
  extras: Extras,
  cover: Cover,
  layer: Layer,
  site: Site,
  dice: [u8; 4],
) {
  var section = unburied(extras)
  section.materials[0] = Material {
    albedo: cover.albedo,
    emissivity: cover.emissivity,
    layers: [layer],
    back_temperature: none,
  }

  for edit each in section.awnings { each.cloth = cover }
  for edit each in section.trees { each.foliage = cover }

  var simulation = Simulation.new(section, Setup { ..equator(), site, patch_mm: 20_000 })
  for roll in dice {
    exposure = step_or_dim(edit simulation, wild_weather(roll)).hour.spots[0].conditions.exposure
    expect exposure.total == exposure.sun + exposure.reflections + exposure.warm_surfaces
    expect 0.0 <= exposure.direct_sun <= exposure.sun and exposure.reflections >= 0.0
    expect 0.0 <= exposure.sky_infrared <= exposure.warm_surfaces < 10_000.0
  }
}

test "any materials and trees in any weather keep the energy's books" (
  extras: Extras,
  wall: Material,
  kind: Tree,
  length_mm: Length?,
  position_mm: Coordinate,
  setup: Setup,
  dice: [u8; 6],
  has_shapes_outside: Bool,
) {
  var section = unburied(extras)
  if has_shapes_outside {
    section.trees.push(tree(at(10_001, 8000), at(13_000, 11_000)))
    section.awnings.push(awning(at(-3000, 14_000), at(-500, 13_000)))
  }

  section.trees.push(tree(at(3000, 5000), at(6000, 8000)))
  section.materials[0] = wall
  for edit each in section.awnings { each.cloth = kind.foliage }
  for edit each in section.trees {
    each = Tree { ..kind, crown: each.crown, length_mm, position_mm }
  }

  var simulation = Simulation.new(section, Setup { ..setup, patch_mm: 20_000, band_limits: [] })
  for roll in dice {
    watering_ml = section.trees.map(_ => Int(roll / 64).pow(20))
    hour = step_or_dim(edit simulation, wild_weather(roll), watering_ml).hour
    b = hour.budget
    flows = [
      b.sunlight_out,
      b.infrared_out,
      b.carried_off_by_air,
      b.evaporation,
      b.stored,
      b.passed_behind,
      b.in_transit,
    ]
    slack = 1e-3 + 1e-6 * flows.sum(flow => flow.abs())
    expect b.sunlight_in.is_near(flows.sum(), slack)
    expect 0.0 <= b.sunlight_out <= b.sunlight_in
    expect b.evaporation.is_near(
      hour.trees.sum(each => each.cooling_watts) / kind.spacing_meters(),
      slack,
    )
    for each in hour.trees {
      expect 0.0 <= each.cooling_watts * 3600.0 <= 2430.001 * F64(each.evaporated_ml)
      expect each.leaf_temperature > -273.15
    }
  }
}
