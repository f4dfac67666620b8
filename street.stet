// Steps sunlight and stored heat around a street's cross section, for a caller in C++.

import ./src/faults { Fault, check_section }
import ./src/geometry { Point }
import ./src/section { Section }
import ./src/sun { Site, Sun, UnixSeconds }
import ./src/weather { step_minutes, step_seconds, steps_per_hour }

pub data Setup {
  site: Site,
  // When the first hour begins.
  start_unix_seconds: UnixSeconds,
}

// What a pedestrian at one spot met in one hour.
pub data Reading {
  // How long the line to the sun was open.
  sunny_minutes: Int,
}

pub data Hour {
  start_unix_seconds: Int,
  // One for each of the section's spots.
  spots: List<Reading>,
}

// One design of a street, on its way through the weather.
pub type Simulation { section: Section, setup: Setup, hours: Size = 0 }

export fn Simulation.new(section: Section, setup: Setup) -> Simulation fails Fault {
  check_section(section)
  Simulation { section, setup }
}

// Moves on by one hour.
export fn Simulation.step(edit self) -> Hour {
  start_unix_seconds = @setup.start_unix_seconds + 3600 * @hours
  suns = List.filled_by(steps_per_hour, step => {
    @setup.site.sun_at(start_unix_seconds + step * step_seconds + step_seconds / 2)
  })

  @hours += 1
  spots = @section.spots.map(spot => Reading { sunny_minutes: @sunny_minutes(spot, suns) })
  Hour { start_unix_seconds, spots }
}

fn Simulation.sunny_minutes(self, spot: Point, suns: [Sun?]) -> Int {
  step_minutes * suns.count(sun => sun is some(up) and @section.is_open(spot, up.ray))
}

// Words a refusal for a person.
export fn describe(fault: Fault) -> Text { "{fault}" }
