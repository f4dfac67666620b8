// Holds whole hours of the library's to the plain model's.

import math
import random
import /src/fixtures { at, awning }
import /src/section { Section }
import /street { Hour, Simulation, compare }
import ./heat { Model }
import ./lane { lane, lane_setup, lane_watering, lane_weather }
import ./light { Drawing }
import ./random_streets {
  Stepped, add_shapes_beyond, random_section, random_setup, random_weather, step_or_dim,
}

test "a day's sunlight at each spot is the plain model's" {
  (section, setup) = (lane(), lane_setup())
  drawing = Drawing.new(section, setup.patch_mm)
  views = section.spots.map(spot => drawing.person_view(spot))
  var simulation = Simulation.new(section, setup)
  for index in 0..24 {
    weather = lane_weather(index)
    hour = simulation.step(weather, [])
    suns = List.filled_by(12, step => setup.site.sun_at(hour.start_unix_seconds + 300 * step + 150))
    lights =
      suns.map(sun => drawing.sunlight(sun, weather.direct_normal, weather.diffuse_horizontal))
    expect hour.budget.sunlight_in.is_near(lights.sum(light => light.entering) / 12.0, 0.05)
    expect hour.budget.sunlight_out.is_near(lights.sum(light => light.leaving) / 12.0, 0.05)

    for spot, reading in hour.spots {
      sunny = suns.count(step => step is some(sun) and drawing.is_sunny(section.spots[spot], sun))
      expect reading.sunny_minutes == 5 * sunny

      exposure = reading.conditions.exposure
      daylight = 0.7 * views[spot][drawing.sky()] * weather.diffuse_horizontal
      scattered = 0.7 * lights.sum(light => math.dot(views[spot], light.glow)) / 12.0
      expect (exposure.sun - exposure.direct_sun).is_near(daylight, 0.002)
      expect exposure.reflections.is_near(scattered - daylight, 0.002)
    }
  }
}

// The two differ by a few millionths, since the library measures a patch's area by its sweeps.
// That can also round a step's water to the next milliliter.
fn expect_same(found: Hour, wanted: Hour) {
  expect (found.start_unix_seconds, found.is_day) == (wanted.start_unix_seconds, wanted.is_day)
  expect (found.spots.size, found.trees.size) == (wanted.spots.size, wanted.trees.size)
  for index, spot in found.spots {
    expect (spot.sunny_minutes, spot.band)
      == (wanted.spots[index].sunny_minutes, wanted.spots[index].band)

    (a, b) = (spot.conditions, wanted.spots[index].conditions)
    expect a.exposure.total.is_near(b.exposure.total, 0.01)
    expect a.exposure.sun.is_near(b.exposure.sun, 0.002)
    expect a.exposure.reflections.is_near(b.exposure.reflections, 0.002)
    expect a.exposure.warm_surfaces.is_near(b.exposure.warm_surfaces, 0.01)
    expect a.exposure.direct_sun.is_near(b.exposure.direct_sun, 1e-9)
    expect a.exposure.sky_infrared.is_near(b.exposure.sky_infrared, 0.002)
    expect a.air_temperature.is_near(b.air_temperature, 0.001)
    expect a.radiant_temperature.is_near(b.radiant_temperature, 0.001)
    expect a.feels_like.is_near(b.feels_like, 0.001)
  }

  for index, a in found.trees {
    b = wanted.trees[index]
    expect (a.soil_water_ml - b.soil_water_ml).abs() <= 3
    expect (a.evaporated_ml - b.evaporated_ml).abs() <= 3
    expect (a.drained_ml - b.drained_ml).abs() <= 3
    expect a.cooling_watts.is_near(b.cooling_watts, 2.0)
    expect a.leaf_temperature.is_near(b.leaf_temperature, 0.01)
  }

  (a, b) = (found.budget, wanted.budget)
  slack = 1e-5 * (b.sunlight_in + b.stored.abs() + b.passed_behind.abs())
  expect a.sunlight_in.is_near(b.sunlight_in, slack)
  expect a.sunlight_out.is_near(b.sunlight_out, slack)
  expect a.infrared_out.is_near(b.infrared_out, 0.05 + slack)
  expect a.carried_off_by_air.is_near(b.carried_off_by_air, 0.5 + slack)
  expect a.evaporation.is_near(b.evaporation, 0.5)
  expect a.stored.is_near(b.stored, 0.05 + slack)
  expect a.passed_behind.is_near(b.passed_behind, 0.05 + slack)
  expect a.in_transit.is_near(b.in_transit, 0.01)
}

test "every number of every hour of a day is the plain model's" {
  var simulation = Simulation.new(lane(), lane_setup()), model = Model.new(lane(), lane_setup())
  var hours = List<Hour>()
  for index in 0..24 {
    hours.push(simulation.step(lane_weather(index), lane_watering(index)))
    expect_same(hours[index], model.step(lane_weather(index), lane_watering(index)))
  }

  // The day is worth comparing: each spot has sun, and the small tree runs dry and then overflows.
  for spot in 0..3 {
    expect hours.any(hour => 0 < hour.spots[spot].sunny_minutes < 60)
  }

  expect hours[12].trees[1].cooling_watts == 0.0 and hours[12].trees[0].cooling_watts > 0.0
  expect hours[13].trees[1].drained_ml == 1000
}

test "so is each hour under slats, which are cut finer than the rest" {
  var section = lane(), setup = lane_setup()
  section.awnings = [
    awning(at(11_300, 2700), at(11_000, 3000)),
    awning(at(11_430, 2700), at(11_130, 3000)),
    awning(at(11_500, 2700), at(11_400, 2790)),
    awning(at(11_900, 2700), at(11_700, 3100)),
    awning(at(11_700, 3100), at(12_900, 3300)),
  ]

  setup.start_unix_seconds += 12 * 3600
  var simulation = Simulation.new(section, setup), model = Model.new(section, setup)
  for index in 12..15 {
    expect_same(simulation.step(lane_weather(index), []), model.step(lane_weather(index), []))
  }
}

test "each spot's means, and what felling the trees changes, are the plain model's" {
  felled = Section { ..lane(), trees: [] }
  var before = Simulation.new(lane(), lane_setup()), after = Simulation.new(felled, lane_setup())
  var model_before = Model.new(lane(), lane_setup()), model_after = Model.new(felled, lane_setup())
  var hours = List<(Hour, Hour)>()
  for index in 0..16 {
    weather = lane_weather(index)
    _ = (before.step(weather, []), after.step(weather, []))
    hours.push((model_before.step(weather, []), model_after.step(weather, [])))
  }

  (summaries, changes) = (before.summaries(2, 15), compare(before, after, 2, 15))
  for spot in 0..3 {
    for is_day in [true, false] {
      chosen = hours[2..15].filter(pair => pair.0.is_day == is_day)
      was = chosen.sum(pair => pair.0.spots[spot].conditions.feels_like) / F64(chosen.size)
      now = chosen.sum(pair => pair.1.spots[spot].conditions.feels_like) / F64(chosen.size)
      period = if is_day { summaries[spot].day } else { summaries[spot].night }
      change = if is_day { changes[spot].day } else { changes[spot].night }
      expect (try period.mean).feels_like.is_near(was, 0.001)
      expect (try change.mean).feels_like.is_near(now - was, 0.001)
      expect change.hours == chosen.size and change.band_hours.sum() == 0
    }
  }
}

fn row(name: Str, numbers: [F64]) -> Text {
  numbers_text = numbers.map(number => number.to_fixed(2)).join(" ")
  "{name} {numbers_text}\n"
}

// The fields in the order that they're declared in.
fn table_of(hour: Hour) -> Text {
  var text = ""
  for spot in hour.spots {
    (felt, e) = (spot.conditions, spot.conditions.exposure)
    text += row("minutes", [F64(spot.sunny_minutes)])
    text += row("exposure", [
      e.total,
      e.sun,
      e.reflections,
      e.warm_surfaces,
      e.direct_sun,
      e.sky_infrared,
    ])
    text += row("temperatures", [felt.air_temperature, felt.radiant_temperature, felt.feels_like])
    text += row("band", [F64(spot.band)])
  }

  for tree in hour.trees {
    text += row("water", [F64(tree.soil_water_ml), F64(tree.evaporated_ml), F64(tree.drained_ml)])
    text += row("leaves", [tree.cooling_watts, tree.leaf_temperature])
  }

  b = hour.budget
  text += row("radiation", [b.sunlight_in, b.sunlight_out, b.infrared_out])
  text + row("heat", [b.carried_off_by_air, b.evaporation, b.stored, b.passed_behind, b.in_transit])
}

// test/cpp/lane.cpp draws the same lane, and holds what comes through the wrapper to this file.
const recorded_hour: [u8] = embed "lane_hour.txt"

test "lane_hour.txt is the plain model's hour from 13:00" {
  var model = Model.new(lane(), lane_setup())
  for index in 0..13 { _ = model.step(lane_weather(index), lane_watering(index)) }
  expect table_of(model.step(lane_weather(13), lane_watering(13))) == recorded_hour.utf8_lossy()
}

fn expect_same_hours(seed: u64, beyond_mm: Int? = none) {
  var rng = random.new(seed), section = random_section(edit rng)
  setup = random_setup(edit rng)
  if beyond_mm is some(away_mm) { add_shapes_beyond(edit rng, edit section, away_mm) }

  var simulation = Simulation.new(section, setup), model = Model.new(section, setup)
  for _ in 0..3 {
    var watering_ml = List<Int>()
    if rng.below(2) == 0 {
      for _ in section.trees { watering_ml.push(rng.below(20_000)) }
    }

    given = random_weather(edit rng)
    Stepped { weather, hour } = step_or_dim(edit simulation, given, watering_ml)
    expect (weather != given) == model.is_too_sunny(given)
    expect_same(hour, model.step(weather, watering_ml))
  }
}

test "any street, at any place and time, gives the plain model's hours" (seed: u64) {
  expect_same_hours(seed)
}

test "so does one with a layer just one and a half cells thick, and one that loses heat fast" {
  expect_same_hours(each(14_021_449_107_101_505_978, 1_221_383_537_341_339_119))
}

test "so does one with shapes that just reach its ends, or are any way beyond them" (seed: u64) {
  expect_same_hours(seed, [0, 1, 700, 20_000][seed % 4])
}
