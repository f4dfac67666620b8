// The sky's infrared is the caller's number, or else an estimate.

import /src/weather { Weather }
import /street { Hour, Simulation }
import ./seville { Run, as_built, seville, weather_at }

test "the street is as warm as its sky makes it" {
  (sky_infrared, by_day, by_night) =
    each((some(400.0), 45.44, 31.95), (none, 45.62, 31.93), (some(0.0), 37.21, 23.84))
  var simulation = Simulation.new(as_built(), seville())
  var hours = List<Hour>()
  for hour in 0..240 {
    hours.push(simulation.step(Weather { ..weather_at(hour), sky_infrared }, []))
  }

  expect Run { section: as_built(), simulation, hours }.north_feel().is_near(by_day, by_night, 0.02)
}
