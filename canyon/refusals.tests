// Bad input is refused, and changes nothing.

import /src/fixtures { at, canyon, hot_day }
import /src/section { Section }
import /src/weather { Weather }
import /street { Setup, Simulation }
import ./equator { equator, first_day, first_hours, with_tree }

test "a bad drawing or bad bands are refused" {
  tied = Setup { ..equator(), band_limits: [32.0, 32.0] }
  expect Simulation.new(canyon(), tied) fails :band_limits_not_rising

  section = Section { ..canyon(), spots: [at(5000, 0)] }
  expect Simulation.new(section, equator()) fails :spot_not_in_open_air(0)
}

test "a bad hour is refused, and changes nothing" {
  var simulation = Simulation.new(with_tree(0), equator())
  gap = Weather { ..hot_day(), direct_normal: 9999.0 }
  expect simulation.step(gap, [5000]) fails :weather_out_of_range(:direct_normal)
  expect simulation.step(hot_day(), [5000, 5000]) fails :watering_not_one_for_each_tree
  expect simulation.step(hot_day(), [-1]) fails :watering_out_of_range(0)
  expect simulation.step(hot_day(), [5000]) fails :sunshine_at_night
  expect first_hours(edit simulation, 24) == first_day(with_tree(0))
}

// The sun sets at 18:07, so it's up in only the first step of that hour.
test "any beam is taken in an hour with one step of sun, and any daylight at night" {
  var simulation = Simulation.new(canyon(), equator())
  _ = first_hours(edit simulation, 18)
  bright = Weather { ..hot_day(), direct_normal: 1500.0, diffuse_horizontal: 1500.0 }
  expect simulation.step(bright, []).is_day
  expect simulation.step(bright, []) fails :sunshine_at_night
  expect not simulation.step(Weather { ..bright, direct_normal: 0.0 }, []).is_day
}
