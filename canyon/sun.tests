// Where the sun gets to, and what it does there.

import /src/fixtures { at, awning, canyon, outline, tree }
import /src/section { Layer, Material, Section }
import /src/sun { Site }
import /src/weather { Weather }
import /street { Setup, Simulation }
import ./equator { equator, first_day }

// The gap spans 29.3 degrees on each side of the zenith, and the sun is highest at 12:07:30.
test "the sun is on a spot from 10:10 to 14:05" {
  day = first_day(canyon())
  minutes = day.map(hour => hour.spots[0].sunny_minutes)
  expect minutes[10..15] == [50, 60, 60, 60, 5] and minutes.sum() == 235

  for index, hour in day {
    expect (hour.spots[0].conditions.exposure.direct_sun > 0.0) == (10 <= index < 15)
    expect hour.is_day == (6 <= index <= 18)
  }
}

// At the North Pole on 21 June the sun stays 23.44 degrees up, so thin paving settles at a
// temperature t that can be worked out by hand, with no steps, patches or cells.
//   Sunlight on the ground   900 sin 23.44 + 100 = 457.95
//   The air, a               12 (t - a) = 290 (a - 30)
//   The paving               0.75 * 457.95 + 0.9 (380 - sigma t^4) = 12 (t - a) + 5 (t - 20)
// That gives t = 39.10 and a = 30.36, and the ground sends up 523.13 W/m2 of infrared.
test "open ground under a steady sun gives the hour that was worked out by hand" {
  var section = outline([at(-500_000, 0), at(500_000, 0)])
  layer = Layer { thickness_mm: 20, conductivity: 0.1, heat_capacity: 1e5 }
  section.materials[0] = Material {
    albedo: 0.25,
    emissivity: 0.9,
    layers: [layer],
    back_temperature: 20.0,
  }

  section.spots = [at(0, 1100)]
  setup = Setup {
    ..equator(),
    site: Site { latitude: 90.0, longitude: 0.0, bearing: 0.0 },
    start_unix_seconds: 1_813_579_200,
    street_wind_share: 0.4,
    patch_mm: 1_000_000,
  }

  weather = Weather {
    air_temperature: 30.0,
    relative_humidity: 40.0,
    wind_speed: 5.0,
    direct_normal: 900.0,
    diffuse_horizontal: 100.0,
    sky_infrared: 380.0,
  }

  var simulation = Simulation.new(section, setup)
  _ = simulation.step(weather, [])
  hour = simulation.step(weather, [])

  // The beam lights 0.2832 of the body, and the sky and the ground each fill half of its view.
  (reading, exposure) = (hour.spots[0], hour.spots[0].conditions.exposure)
  expect exposure.direct_sun.is_near(0.7 * 0.28324 * 900.0, 0.02)
  expect exposure.sun.is_near(178.44 + 0.7 * 100.0 / 2.0, 0.02)
  expect exposure.reflections.is_near(0.7 * 0.25 * 457.95 / 2.0, 0.02)
  expect exposure.warm_surfaces.is_near(0.97 * (380.0 + 523.13) / 2.0, 0.02)
  expect reading.conditions.air_temperature.is_near(30.36, 0.01)
  expect reading.conditions.radiant_temperature.is_near(61.70, 0.01)

  // There are 16.93 hPa of vapor, 2 m/s of wind, and 224.78 W/m2 more than in a room at 30.36 C.
  feels_like = 30.36 + 0.348 * 16.93 - 0.7 * 2.0 + 0.7 * 224.78 / 12.0 - 4.25
  expect reading.conditions.feels_like.is_near(feels_like, 0.01)
  expect reading.sunny_minutes == 60 and reading.band == 3

  // The ground is 1,000 m wide.
  expect hour.budget.sunlight_in.is_near(457_950.0, 50.0)
  expect hour.budget.sunlight_out.is_near(0.25 * 457_950.0, 50.0)
  expect hour.budget.infrared_out.is_near(523_130.0 - 380_000.0, 50.0)
  expect hour.budget.carried_off_by_air.is_near(12_000.0 * (39.10 - 30.36), 50.0)
  expect hour.budget.passed_behind.is_near(5000.0 * (39.10 - 20.0), 50.0)
  expect hour.budget.stored.abs() < 50.0
}

test "an awning over the east half of the street takes the morning's sun" {
  day = first_day(Section { ..canyon(), awnings: [awning(at(5000, 4000), at(10_000, 4000))] })
  minutes = day.map(hour => hour.spots[0].sunny_minutes)
  expect minutes[10..12] == [0, 0] and minutes[13] == 60
}

test "no sun reaches a crown through the back of the wall that it touches" {
  planted = tree(at(each(0, -1000), 3000), at(4000, 8000))
  bare = first_day(canyon())
  for index, hour in first_day(Section { ..canyon(), trees: [planted] }) {
    expect hour.budget.sunlight_in.is_near(bare[index].budget.sunlight_in, 1e-3)
  }
}
