// Steps the temperature of every body, and of the street's air.
//
// A step is implicit in conduction, in convection, in evaporation and in what a body radiates. Only
// the infrared that it gets from the others is from the step's start.

import ./air { Air, Balance, StreetAir, leaf_convection, surface_convection }
import ./bounce { Bounced }
import ./leaves { Thirst, crown_openness, watered_air }
import ./mesh { Mesh }
import ./radiation { Radiation }
import ./section { Length, Section, Tree }
import ./slab { Slab }
import ./soil { Soil }
import ./sun { Sun }
import ./views { Glow, Views }
import ./weather { Weather, black_body, black_body_slope }

// Where the energy went, in watts for each meter of street. The first is the sum of the others.
pub data Budget {
  sunlight_in: F64 = 0.0,
  sunlight_out: F64 = 0.0,
  // Infrared that left, less what came in.
  infrared_out: F64 = 0.0,
  carried_off_by_air: F64 = 0.0,
  evaporation: F64 = 0.0,
  // Into the walls and the ground. It's negative while they give heat back.
  stored: F64 = 0.0,
  // Through to rooms and to deep ground.
  passed_behind: F64 = 0.0,
  // The extra infrared that surfaces give off as they warm, which gets to the others a step later.
  // It's small, and negative while they cool.
  in_transit: F64 = 0.0,
}

fn Budget.add(edit self, other: Budget, weight: F64) {
  @sunlight_in += weight * other.sunlight_in
  @sunlight_out += weight * other.sunlight_out
  @infrared_out += weight * other.infrared_out
  @carried_off_by_air += weight * other.carried_off_by_air
  @evaporation += weight * other.evaporation
  @stored += weight * other.stored
  @passed_behind += weight * other.passed_behind
  @in_transit += weight * other.in_transit
}

// The street during one step, or on average over several.
pub data Scene { light: Glow, warmth: Glow, air: Air, budget: Budget }

pub type Heat {
  pub readonly radiation: Radiation,
  // One for each of the mesh's bodies. Those of the outline come first, and the crowns last.
  pub readonly temperatures: List<F64>,
  // One for each body of the outline.
  slabs: List<Slab>,
  trees: List<Tree>,
  // One for each body. Those outside the street are in the air above the roofs.
  is_in_street: List<Bool>,
  // The meters through which the street's air is swapped for that above.
  vent_width: F64,
}

pub fn Heat.new(section: Section, patch_mm: Length, temperature: F64) -> Heat {
  mesh = Mesh.new(section, patch_mm)
  slabs = mesh.bodies.filter_map(body => {
    :stretch(index) = body.part else return none
    Slab.new(section.materials[section.outline[index].material], temperature)
  })

  is_in_street = mesh.bodies.map(body => section.is_in_street(body.part))
  temperatures = List.filled(mesh.bodies.size, temperature)
  radiation = Radiation.new(section, mesh)

  // Shapes outside the street don't air it, so if there are any, it's measured again without them.
  vent_width = if is_in_street.has(false) {
    Views.new(Mesh.new(section.street_alone(), patch_mm)).opening()
  } else {
    radiation.views.opening()
  }

  Heat { radiation, temperatures, slabs, trees: section.trees, is_in_street, vent_width }
}

// The body that's the crown of this tree.
pub fn Heat.crown_of(self, tree: Size) -> Size { @temperatures.size - @trees.size + tree }

// Takes a step for each of the suns, and returns the mean scene. `soils` has one for each tree, and
// plays no part in where the light goes.
pub fn Heat.run(
  edit self,
  suns: [Sun?],
  weather: Weather,
  street_wind: F64,
  edit soils: [Soil],
) -> Scene {
  claim every tree in 0..soils.size { soils[tree].has_supply_of((old soils)[tree]) }
  claim identical(@radiation, old @radiation)

  dark = Glow.dark(@radiation.mesh.patches.size)
  air = Air { temperature: 0.0, vapor_pressure: 0.0, wind_speed: street_wind }
  var mean = Scene { light: dark, warmth: dark, air, budget: Budget {} }
  weight = 1.0 / F64(suns.size)
  for sun in suns {
    scene = @step(sun, weather, street_wind, edit soils)
    mean.light.add(scene.light, weight)
    mean.warmth.add(scene.warmth, weight)
    mean.air.temperature += weight * scene.air.temperature
    mean.air.vapor_pressure += weight * scene.air.vapor_pressure
    mean.budget.add(scene.budget, weight)
  }

  mean
}

fn Heat.step(
  edit self,
  sun: Sun?,
  weather: Weather,
  street_wind: F64,
  edit soils: [Soil],
) -> Scene {
  claim every tree in 0..soils.size { soils[tree].has_supply_of((old soils)[tree]) }

  // The light goes by the drawing, the sun and the weather, so a tree that dries out shades as
  // before.
  claim identical(@radiation, old @radiation)
  claim identical(result.light, @radiation.sunlight(sun, weather).glow)

  light = @radiation.sunlight(sun, weather)
  warmth = @radiation.warmth(@temperatures, weather)
  balances = @begin_step(light, warmth, street_wind, weather.air_temperature)

  var air = StreetAir.new(balances, weather, street_wind, @vent_width)
  thirsts = @thirsts(balances, light, weather, street_wind, soils)
  coolings = @evaporate(balances, thirsts, edit air, edit soils)

  budget = @finish_step(balances, coolings, air, light, warmth)
  Scene { light: light.glow, warmth: warmth.glow, air: air.as_felt(), budget }
}

// Returns each body's balance. The rest of the step goes by those, and needn't ask where a body is.
fn Heat.begin_step(
  edit self,
  light: Bounced,
  warmth: Bounced,
  wind: F64,
  above: F64,
) -> List<Balance> {
  var balances = List<Balance>()
  for body, temperature in @temperatures {
    area = @radiation.body_areas[body]
    emitting = @emitting_area(body)
    absorbed = @radiation.absorbed_by(body, light) + @radiation.absorbed_by(body, warmth)
    hold = emitting * black_body_slope(temperature)
    drive = absorbed - emitting * black_body(temperature) + hold * temperature
    var balance = Balance { drive, hold, convection: @convection(body, wind) }

    if edit @slabs.get(body) is some(slab) {
      uptake = slab.begin_step()
      balance.drive += area * uptake.admittance * uptake.temperature
      balance.hold += area * uptake.admittance
    }

    balances.push(if @is_in_street[body] { balance } else { balance.outside_street(above) })
  }

  balances
}

// W/K between a body and the air around it, for each meter of street.
fn Heat.convection(self, body: Size, wind: F64) -> F64 {
  area = @radiation.body_areas[body]
  :crown(tree) = @radiation.mesh.bodies[body].part else return area * surface_convection(wind)

  // A crown that blocks the sun has at least its own outside for the air to touch.
  max(2.0 * @trees[tree].leaves_per_meter(), area) * leaf_convection(wind)
}

fn Heat.emitting_area(self, body: Size) -> F64 {
  @radiation.body_areas[body] * @radiation.emissivities[body]
}

// One for each tree.
fn Heat.thirsts(
  self,
  balances: [Balance],
  light: Bounced,
  weather: Weather,
  wind: F64,
  soils: [Soil],
) -> List<Thirst> {
  List.filled_by(@trees.size, tree => {
    crown = @crown_of(tree)
    brightness = @radiation.absorbed_by(crown, light) / @radiation.body_areas[crown]
    openness = crown_openness(@trees[tree], brightness, soils[tree].wetness(), wind)
    Thirst.new(balances[crown], openness, @temperatures[crown], weather.vapor_pressure())
  })
}

// Gives each tree as much of the water that it wants as its soil has. Returns each body's watts of
// cooling, for each meter of street.
fn Heat.evaporate(
  self,
  balances: [Balance],
  thirsts: [Thirst],
  edit air: StreetAir,
  edit soils: [Soil],
) -> List<F64> {
  claim every tree in 0..soils.size { soils[tree].has_supply_of((old soils)[tree]) }

  air_if_watered = watered_air(air.balance, thirsts)
  var coolings = List.filled(balances.size, 0.0)
  for tree in 0..soils.size {
    (crown, spacing) = (@crown_of(tree), @trees[tree].spacing_meters())
    coolings[crown] = soils[tree].evaporate(thirsts[tree].watts(air_if_watered) * spacing) / spacing
    air.add_evaporation(balances[crown], coolings[crown])
  }

  coolings
}

// Takes each body to its new temperature, and returns where the step's energy went.
fn Heat.finish_step(
  edit self,
  balances: [Balance],
  coolings: [F64],
  air: StreetAir,
  light: Bounced,
  warmth: Bounced,
) -> Budget {
  var budget = Budget {
    sunlight_in: light.entering,
    sunlight_out: light.leaving,
    infrared_out: warmth.leaving - warmth.entering,
    evaporation: coolings.sum(),
  }

  air_temperature = air.balance.temperature()
  for body, balance in balances {
    @settle(body, balance.temperature(air_temperature, coolings[body]), edit budget)
  }

  budget.carried_off_by_air = air.carried_off(balances, @temperatures)
  budget
}

// Ends a body's step at its new temperature.
fn Heat.settle(edit self, body: Size, temperature: F64, edit budget: Budget) {
  before = replace(edit @temperatures[body], temperature)
  budget.in_transit += @emitting_area(body) * black_body_slope(before) * (temperature - before)

  if edit @slabs.get(body) is some(slab) {
    area = @radiation.body_areas[body]
    budget.stored += area * slab.finish_step(temperature)
    budget.passed_behind += area * slab.loss_behind()
  }
}
