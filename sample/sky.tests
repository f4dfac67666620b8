// The sky's infrared is the caller's number, or else an estimate.

import /src/weather { Weather }
import /street { Simulation }
import ./seville { as_built, north_feel, seville, weather_at }

test "the street is as warm as its sky makes it" {
  (sky_infrared, by_day, by_night) =
    each((some(400.0), 45.44, 31.95), (none, 45.62, 31.93), (some(0.0), 37.21, 23.84))
  var simulation = Simulation.new(as_built(), seville())
  for hour in 0..240 {
    _ = simulation.step(Weather { ..weather_at(hour), sky_infrared }, [])
  }

  (day, night) = north_feel(simulation)
  expect day.is_near(by_day, 0.02) and night.is_near(by_night, 0.02)
}
