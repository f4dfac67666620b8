// The setup and the weather that the tests beside this file put the fixtures' canyon through.

import /src/checks/design { check_layout }
import /src/fixtures { Extras, at, canyon, cluttered, hot_day, tree }
import /src/section { Section }
import /src/sun { Site }
import /src/weather { Weather }
import /street { Hour, Setup, Simulation }

// A street that runs north on the equator, from midnight at the March equinox of 2027.
pub fn equator() -> Setup {
  Setup {
    site: Site { latitude: 0.0, longitude: 0.0, bearing: 0.0 },
    start_unix_seconds: 1_805_500_800,
    start_temperature: 33.0,
    street_wind_share: 0.5,
    patch_mm: 2500,
    band_limits: [27.0, 32.0, 41.0, 54.0],
  }
}

fn equator_weather(hour: Size) -> Weather {
  if 6 <= hour % 24 < 18 { return hot_day() }
  Weather { ..hot_day(), air_temperature: 28.0, direct_normal: 0.0, diffuse_horizontal: 0.0 }
}

// Steps a new simulation through that many hours.
pub fn first_hours(edit simulation: Simulation, count: Size) -> List<Hour> {
  var hours = List<Hour>()
  for hour in 0..count { hours.push(simulation.step(equator_weather(hour), [])) }
  hours
}

pub fn first_day(section: Section) -> List<Hour> {
  var simulation = Simulation.new(section, equator())
  first_hours(edit simulation, 24)
}

pub fn with_tree(water_ml: Int) -> Section {
  Section { ..canyon(), trees: [tree(at(2500, 3000), at(7500, 8000), water_ml)] }
}

// The cluttered street, without the shapes that are refused for being buried.
pub fn unburied(extras: Extras) -> Section {
  cluttered(extras.filter(extra => check_layout(cluttered([extra])) succeeds))
}
