// Weather that's out of step with the sun is refused.

import /src/section { Section }
import /src/weather { Weather }
import /street { Setup, Simulation }
import ./seville { as_built, north_trees, seville, step_through, weather_at }

fn started_late(hours: Int) -> Simulation {
  start_unix_seconds = seville().start_unix_seconds + 3600 * hours
  Simulation.new(as_built(), Setup { ..seville(), start_unix_seconds })
}

fn with_beam(hour: Size, direct_normal: F64) -> Weather {
  Weather { ..weather_at(hour), direct_normal }
}

test "a start that's five hours early is refused on the first morning" {
  var simulation = started_late(-5)
  _ = step_through(edit simulation, 0, 6)
  expect simulation.step(weather_at(6), []) fails :sunshine_at_night
}

test "a night's beam is refused above 50 W/m2, and dropped up to that" {
  var refused = started_late(2), dark = started_late(2)
  expect step_through(edit refused, 0, 18) == step_through(edit dark, 0, 18)
  expect weather_at(18).direct_normal.is_near(473.0, 1.0)
  expect refused.step(weather_at(18), []) fails :sunshine_at_night
  expect refused.step(with_beam(18, 50.1), []) fails :sunshine_at_night
  expect refused.step(with_beam(18, 50.0), []) == dark.step(with_beam(18, 0.0), [])
  expect step_through(edit refused, 19, 30) == step_through(edit dark, 19, 30)
}

test "a start that's one hour late still passes" {
  var simulation = started_late(1)
  expect step_through(edit simulation, 0, 240) succeeds
}

test "sunshine at night is the last of an hour's faults to be named, and none counts as an hour" {
  var simulation = Simulation.new(Section { ..as_built(), trees: [north_trees()] }, seville())
  var weather = Weather {
    air_temperature: 30.0,
    relative_humidity: 101.0,
    wind_speed: 121.0,
    direct_normal: 800.0,
    diffuse_horizontal: 0.0,
    sky_infrared: none,
  }

  expect simulation.step(weather, [-1, 0]) fails :weather_out_of_range(:relative_humidity)
  weather.relative_humidity = 30.0
  expect simulation.step(weather, [-1, 0]) fails :weather_out_of_range(:wind_speed)
  weather.wind_speed = 2.0
  expect simulation.step(weather, [-1, 0]) fails :watering_not_one_for_each_tree
  expect simulation.step(weather, [-1]) fails :watering_out_of_range(0)
  expect simulation.step(weather, [0]) fails :sunshine_at_night
  expect simulation.summaries(0, 1) fails :hours_not_stepped
}
