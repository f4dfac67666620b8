// Holds whole hours of the library's to the plain model's.

import math
import /street { Simulation }
import ./lane { lane, seville, weather_at }
import ./light { Drawing }

test "a day's sunlight at each spot is the plain model's" {
  (section, setup) = (lane(), seville())
  drawing = Drawing.new(section, setup.patch_mm)
  views = section.spots.map(spot => drawing.person_view(spot))
  var simulation = Simulation.new(section, setup)
  for index in 0..24 {
    weather = weather_at(index)
    hour = simulation.step(weather, [])
    suns = List.filled_by(12, step => setup.site.sun_at(hour.start_unix_seconds + 300 * step + 150))
    lights =
      suns.map(sun => drawing.sunlight(sun, weather.direct_normal, weather.diffuse_horizontal))
    expect hour.budget.sunlight_in.is_near(lights.sum(light => light.entering) / 12.0, 0.05)
    expect hour.budget.sunlight_out.is_near(lights.sum(light => light.leaving) / 12.0, 0.05)

    for spot, reading in hour.spots {
      sunny = suns.count(step => step is some(sun) and drawing.is_sunny(section.spots[spot], sun))
      expect reading.sunny_minutes == 5 * sunny

      exposure = reading.conditions.exposure
      daylight = 0.7 * views[spot][drawing.sky()] * weather.diffuse_horizontal
      scattered = 0.7 * lights.sum(light => math.dot(views[spot], light.glow)) / 12.0
      expect (exposure.sun - exposure.direct_sun).is_near(daylight, 0.002)
      expect exposure.reflections.is_near(scattered - daylight, 0.002)
    }
  }
}
