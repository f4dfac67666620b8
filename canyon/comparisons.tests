// What a design changes, and which designs can be compared.

import /src/fixtures { canyon, hot_day }
import /src/person { Conditions }
import /src/section { Section }
import /src/sun { Site }
import /src/weather { Weather }
import /street { Setup, Simulation, compare }
import ./equator { equator, first_hours, with_tree }

// What a design does to the canyon's second day, and to its second night.
fn effect_of(section: Section) -> (Conditions, Conditions) {
  var baseline = Simulation.new(canyon(), equator()), design = Simulation.new(section, equator())
  _ = first_hours(edit baseline, 48)
  _ = first_hours(edit design, 48)
  change = compare(baseline, design, 24, 48)[0]
  (change.day.mean else panic("no day"), change.night.mean else panic("no night"))
}

test "pale paving cools the air and the night, but throws sunlight at pedestrians" {
  var pale = canyon()
  pale.materials[1].albedo = 0.5
  (day, night) = effect_of(pale)
  expect day.exposure.sun == 0.0 and day.exposure.reflections > 20.0
  expect day.exposure.warm_surfaces < 0.0 and day.air_temperature < 0.0
  expect day.radiant_temperature > 0.0 and night.radiant_temperature < 0.0
}

test "a tree cools the day, and does it better with water, but hides the night sky" {
  (wet_day, night) = effect_of(with_tree(500_000))
  (dry_day, _) = effect_of(with_tree(0))
  expect wet_day.feels_like < dry_day.feels_like < -2.0
  expect wet_day.exposure.sun == dry_day.exposure.sun
  expect wet_day.exposure.reflections == dry_day.exposure.reflections
  expect night.exposure.sky_infrared < -20.0
}

test "only like is compared with like" {
  (section, setup) = each(
    (Section { ..canyon(), spots: [] }, equator()),
    (canyon(), Setup { ..equator(), band_limits: [1.0, 2.0, 3.0, 4.0] }),
    (canyon(), Setup { ..equator(), start_unix_seconds: 0 }),
    (canyon(), Setup { ..equator(), site: Site { ..equator().site, longitude: 90.0 } }),
  )

  baseline = Simulation.new(canyon(), equator())
  expect compare(baseline, Simulation.new(section, setup), 0, 0) fails :not_comparable
}

test "a comparison names the first hour in which any measure differs" {
  dusk = Weather { ..hot_day(), direct_normal: 0.0 }
  odd = each(
    Weather { ..dusk, air_temperature: 35.000001 },
    Weather { ..dusk, relative_humidity: 30.000001 },
    Weather { ..dusk, wind_speed: 2.000001 },
    Weather { ..dusk, direct_normal: 0.000001 },
    Weather { ..dusk, diffuse_horizontal: 100.000001 },
    Weather { ..dusk, sky_infrared: 0.0 },
    Weather { ..dusk, sky_infrared: dusk.infrared_from_sky() },
  )

  var baseline = Simulation.new(canyon(), equator()), design = Simulation.new(canyon(), equator())
  for weather in [Weather { ..dusk, direct_normal: -0.0 }, odd, odd] {
    _ = (baseline.step(dusk, []), design.step(weather, []))
  }

  expect compare(baseline, design, 0, 1) succeeds
  expect compare(baseline, design, 3, 3) fails :weather_differs(1)
  expect compare(design, baseline, 0, 3) fails :weather_differs(1)
  expect compare(baseline, design, 0, 4) fails :hours_not_stepped
}
