// The heat half of the plain model. The street is one network of nodes, and each node in turn is
// put in balance with its neighbors until none moves.
//
// It takes the library's steps, with the same cells in a wall and the same tangents to curves, so
// that the two can agree closely. Like light.tests, it calls none of the library's helpers.

import math
import /src/heat { Budget }
import /src/person { Conditions, Exposure }
import /src/section { Material, Section }
import /src/sun { Sun }
import /src/weather { Weather }
import /street { Hour, Reading, Setup, TreeReading }
import ./light { Drawing }

const sigma = 5.670374419e-8

fn glow_at(celsius: F64) -> F64 { sigma * (celsius + 273.15).pow(4.0) }
fn saturated(celsius: F64) -> F64 { 6.112 * (17.62 * celsius / (243.12 + celsius)).exp() }
fn slope_of(curve: fn(F64) -> F64, at: F64) -> F64 { (curve(at + 1e-3) - curve(at - 1e-3)) / 2e-3 }

fn sky_glow(weather: Weather, vapor: F64) -> F64 {
  water = 46.5 * vapor / (weather.air_temperature + 273.15)
  clear = 1.0 - (1.0 + water) / (1.2 + 3.0 * water).sqrt().exp()
  weather.sky_infrared else clear * glow_at(weather.air_temperature)
}

// A body's temperatures from its surface inward, each with the J/K that it stores and the W/K that
// join it to the next. These and all the watts below are for each meter of street.
data Column { temperatures: List<F64>, capacities: List<F64>, links: List<F64>, back: F64? }

fn Column.new(material: Material?, area: F64, temperature: F64) -> Column {
  var capacities: List<F64> = [0.0], links = List<F64>(), depth = 0.0
  solid = material else return Column { temperatures: [temperature], capacities, links, back: none }
  for layer in solid.layers {
    // A layer can be just one and a half cells thick, so this has to round as the library does.
    var left = F64(layer.thickness_mm) / 1e3
    while left > 0.0 {
      usual = 0.004 + depth / 4.0
      cell = if left < 1.5 * usual { left } else { usual }
      capacities[links.size] += area * layer.heat_capacity * cell / 2.0
      capacities.push(area * layer.heat_capacity * cell / 2.0)
      links.push(area * layer.conductivity / cell)
      (depth, left) = (depth + cell, left - cell)
    }
  }

  var temperatures = capacities.map(_ => temperature)
  back = solid.back_temperature.map(held => F64(held))
  if back is some(held) { temperatures[links.size] = held }
  Column { temperatures, capacities, links, back }
}

// The watts that a node gains at a temperature t are `gain - loss * t`.
data Line { gain: F64, loss: F64 }

fn Line.at(self, temperature: F64) -> F64 { @gain - @loss * temperature }

fn Line.plus(self, other: Line) -> Line {
  Line { gain: @gain + other.gain, loss: @loss + other.loss }
}

fn toward(temperature: F64, link: F64) -> Line { Line { gain: link * temperature, loss: link } }

// Balances each node once, and returns how far they moved.
fn Column.relax(edit self, before: Column, at_surface: Line) -> F64 {
  var moved = 0.0
  for node in 0..if @back is none { @links.size + 1 } else { @links.size } {
    var line = toward(before.temperatures[node], @capacities[node] / 300.0)
    line = line.plus(
      if node == 0 { at_surface } else { toward(@temperatures[node - 1], @links[node - 1]) }
    )
    if node < @links.size {
      line = line.plus(toward(@temperatures[node + 1], @links[node]))
    }

    moved += (
      replace(edit @temperatures[node], line.gain / line.loss) - line.gain / line.loss
    ).abs()
  }

  moved
}

// What acts on a body's surface during one step. `evaporation` is negative while it cools.
data Surface { radiation: Line, convection: F64, evaporation: Line }

pub type Model {
  section: Section,
  setup: Setup,
  drawing: Drawing,
  opening: F64,
  views: List<List<F64>>,
  columns: List<Column>,
  water_ml: List<Int>,
  now: Int,
}

pub fn Model.new(section: Section, setup: Setup) -> Model {
  drawing = Drawing.new(section, setup.patch_mm)
  columns = List.filled_by(drawing.bodies.size, body => {
    material: Material? = if drawing.bodies[body].kind is :solid(solid) { solid } else { none }
    Column.new(material, drawing.area_of(body), setup.start_temperature)
  })

  views = section.spots.map(spot => drawing.person_view(spot))
  water_ml = section.trees.map(tree => Int(tree.soil_water_ml))
  opening = drawing.opening(section, setup.patch_mm)
  Model {
    section,
    setup,
    drawing,
    opening,
    views,
    columns,
    water_ml,
    now: setup.start_unix_seconds,
  }
}

// Balances the whole network, and returns the temperature of the street's air.
fn Model.settle(
  edit self,
  before: [Column],
  surfaces: [Surface],
  above: F64,
  exchange: F64,
) -> F64 {
  loop {
    var line = toward(above, exchange), moved = 0.0
    for body, surface in surfaces {
      if @drawing.bodies[body].is_in_street {
        line = line.plus(toward(@columns[body].temperatures[0], surface.convection))
      }
    }

    air = line.gain / line.loss
    for body, surface in surfaces {
      around = if @drawing.bodies[body].is_in_street { air } else { above }
      var gained = surface.radiation.plus(toward(around, surface.convection))
      if surface.evaporation.at(@columns[body].temperatures[0]) < 0.0 {
        gained = gained.plus(surface.evaporation)
      }

      moved += @columns[body].relax(before[body], gained)
    }

    if moved < 1e-7 { return air }
  }
}

// `light` and `warmth` are the watts that the body absorbs.
fn Model.surface(self, body: Size, light: F64, warmth: F64, wind: F64, vapor: F64) -> Surface {
  (area, last) = (@drawing.area_of(body), @columns[body].temperatures[0])
  emitting = area * @drawing.bodies[body].cover.emissivity
  net = Line { gain: light + warmth - emitting * glow_at(last), loss: 0.0 }
  radiation = net.plus(toward(last, emitting * slope_of(glow_at, last)))
  :crown(index) = @drawing.bodies[body].kind else return Surface {
    radiation,
    convection: area * 4.0 * (1.0 + wind),
    evaporation: toward(0.0, 0.0),
  }

  // Vapor passes the pores and then the leaf's film of air. These resistances are in s/m.
  tree = @section.trees[index]
  (leaves, film) = (1e3 * tree.leaf_area / F64(tree.spacing_mm), 4.0 + 12.0 * wind.sqrt())
  exposed = @drawing.exposed_area_of(body)
  fullness = F64(@water_ml[index]) / F64(max(tree.soil_capacity_ml, 1))
  pores =
    (1.0 + 50.0 * exposed / light) / (tree.stomatal_conductance * min(2.0 * fullness, 1.0).sqrt())
  watts_per_hpa = leaves * 1160.0 / 0.67 / (pores + 1160.0 / film)
  deficit = Line { gain: watts_per_hpa * (vapor - saturated(last)), loss: 0.0 }
  evaporation = deficit.plus(toward(last, watts_per_hpa * slope_of(saturated, last)))
  Surface { radiation, convection: film * max(2.0 * leaves, exposed), evaporation }
}

// An hour's totals, in which each step has a twelfth.
data Totals {
  light: List<F64>,
  warmth: List<F64>,
  trees: List<TreeReading>,
  air: F64 = 0.0,
  vapor: F64 = 0.0,
  budget: Budget = Budget {},
}

fn Model.five_minutes(edit self, sun: Sun?, weather: Weather, edit totals: Totals) {
  above = weather.air_temperature
  vapor = saturated(above) * weather.relative_humidity / 100.0
  wind = @setup.street_wind_share * weather.wind_speed
  exchange = 1160.0 * (0.05 + 0.04 * weather.wind_speed) * @opening

  before = copy @columns
  emitted = @drawing.patches.map(patch => {
    @drawing.bodies[patch.body].cover.emissivity * glow_at(before[patch.body].temperatures[0])
  })

  light = @drawing.sunlight(sun, weather.direct_normal, weather.diffuse_horizontal)
  own = emitted + [sky_glow(weather, vapor), glow_at(above)]
  warmth = @drawing.spread(:infrared, own, emitted.map(_ => 0.0))
  var surfaces = List.filled_by(before.size, body => {
    @surface(body, light.absorbed_by_body[body], warmth.absorbed_by_body[body], wind, vapor)
  })

  // First find what the trees want, and then give them what their soil has.
  _ = @settle(before, surfaces, above, exchange)
  var evaporation = 0.0, in_street = 0.0
  for body, edit surface in surfaces {
    :crown(tree) = @drawing.bodies[body].kind else continue
    watts_per_ml = 2430.0 / 300.0 / (F64(@section.trees[tree].spacing_mm) / 1e3)
    wanted_ml = max(-surface.evaporation.at(@columns[body].temperatures[0]), 0.0) / watts_per_ml
    used_ml = min(wanted_ml, F64(@water_ml[tree]))
    whole_ml = used_ml.ceil().to_int() else panic("it's finite")
    @water_ml[tree] -= whole_ml
    totals.trees[tree].soil_water_ml -= whole_ml
    totals.trees[tree].evaporated_ml += whole_ml
    totals.trees[tree].cooling_watts += used_ml * 2430.0 / 3600.0
    surface.evaporation = Line { gain: -used_ml * watts_per_ml, loss: 0.0 }
    evaporation += used_ml * watts_per_ml
    if @drawing.bodies[body].is_in_street { in_street += used_ml * watts_per_ml }
  }

  air = @settle(before, surfaces, above, exchange)
  for index, watts in light.glow { totals.light[index] += watts / 12.0 }
  for index, watts in warmth.glow { totals.warmth[index] += watts / 12.0 }
  totals.air += air / 12.0
  totals.vapor += (vapor + 0.67 * in_street / exchange) / 12.0

  edit budget = totals.budget
  budget.sunlight_in += light.entering / 12.0
  budget.sunlight_out += light.leaving / 12.0
  budget.infrared_out += (warmth.leaving - warmth.entering) / 12.0
  budget.carried_off_by_air += exchange * (air - above) / 12.0
  budget.evaporation += evaporation / 12.0
  for body, column in @columns {
    (was, now, last) = (before[body].temperatures, column.temperatures, column.links.size)
    budget.in_transit += surfaces[body].radiation.loss * (now[0] - was[0]) / 12.0
    if not @drawing.bodies[body].is_in_street {
      budget.carried_off_by_air += surfaces[body].convection * (now[0] - above) / 12.0
    }

    for node, joules in column.capacities {
      budget.stored += joules * (now[node] - was[node]) / 3600.0
    }

    if column.back is some(room) {
      budget.passed_behind += column.links[last - 1] * (now[last - 1] - room) / 12.0
    }

    if @drawing.bodies[body].kind is :crown(tree) { totals.trees[tree].leaf_temperature = now[0] }
  }
}

fn Model.reading(self, spot: Size, suns: [Sun?], weather: Weather, totals: Totals) -> Reading {
  var sunny_minutes = 0, direct_sun = 0.0
  position_mm = @section.spot_positions_mm.get(spot) else 0
  for step in suns {
    if step is some(sun) and @drawing.is_sunny(@section.spots[spot], sun, position_mm) {
      height = min(sun.up, 1.0).asin() * 180.0 / math.pi
      facing = 0.308 * ((0.998 * height - height.pow(3.0) / 50_000.0) * math.pi / 180.0).cos()
      sunny_minutes += 5
      direct_sun += 0.7 * facing * weather.direct_normal / 12.0
    }
  }

  (view, sky) = (@views[spot], @drawing.sky())
  daylight = 0.7 * view[sky] * totals.light[sky]
  (light, warmth) = (0.7 * math.dot(view, totals.light), 0.97 * math.dot(view, totals.warmth))
  exposure = Exposure {
    total: direct_sun + light + warmth,
    sun: direct_sun + daylight,
    reflections: light - daylight,
    warm_surfaces: warmth,
    direct_sun,
    sky_infrared: 0.97 * view[sky] * totals.warmth[sky],
  }

  wind = @setup.street_wind_share * weather.wind_speed
  extra = exposure.total - 0.97 * glow_at(totals.air)
  feels_like = totals.air + 0.348 * totals.vapor - 0.7 * wind + 0.7 * extra / (wind + 10.0) - 4.25
  radiant_temperature = (exposure.total / 0.97 / sigma).pow(0.25) - 273.15
  conditions = Conditions { exposure, air_temperature: totals.air, radiant_temperature, feels_like }
  Reading {
    sunny_minutes,
    conditions,
    band: @setup.band_limits.count(limit => limit <= feels_like),
  }
}

// Whether the next hour would have more beam than a night may.
pub fn Model.is_too_sunny(self, weather: Weather) -> Bool {
  for second in 150..3600 by 300 {
    if @setup.site.sun_at(@now + second) is not none { return false }
  }

  weather.direct_normal > 50.0
}

pub fn Model.step(edit self, weather: Weather, watering_ml: [Int]) -> Hour {
  dark = List.filled(@drawing.beyond() + 1, 0.0)
  var totals = Totals { light: dark, warmth: dark, trees: [] }
  for tree, edit water_ml in @water_ml {
    water_ml += watering_ml.get(tree) else 0
    drained_ml = max(water_ml - @section.trees[tree].soil_capacity_ml, 0)
    water_ml -= drained_ml
    totals.trees.push(TreeReading {
      soil_water_ml: water_ml,
      evaporated_ml: 0,
      drained_ml,
      cooling_watts: 0.0,
      leaf_temperature: 0.0,
    })
  }

  start = replace(edit @now, @now + 3600)
  suns = List.filled_by(12, step => @setup.site.sun_at(start + 150 + 300 * step))
  for sun in suns { @five_minutes(sun, weather, edit totals) }

  Hour {
    start_unix_seconds: start,
    is_day: suns.any(sun => sun is not none),
    spots: List.filled_by(@views.size, spot => @reading(spot, suns, weather, totals)),
    trees: totals.trees,
    budget: totals.budget,
  }
}
