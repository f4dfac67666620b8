// What a standing person takes in, and how hot that feels.

import math
import ./air { Air }
import ./geometry { Point }
import ./heat { Scene }
import ./mesh { Mesh, place_of }
import ./section { Section }
import ./sun { Sun }
import ./sweep { Glance, sights_from }
import ./views { View, direction, direction_count, slant_rank }
import ./weather { black_body, black_body_temperature, step_minutes, steps_per_hour }

// The usual values for a clothed body, from VDI 3787.
const light_absorptance = 0.7
const body_emissivity = 0.97

pub type Finite = F64 where it.is_finite()

// The radiation that a standing person absorbs, in W/m2 of their body.
pub data Exposure {
  // The sum of the next three.
  total: F64,
  // Direct sun, and daylight from the sky.
  sun: F64,
  // Sunlight that has bounced off something, or has been scattered through leaves or cloth.
  reflections: F64,
  // Infrared from walls, paving, awnings, leaves and the sky.
  warm_surfaces: F64,
  // The part of `sun` that came straight from it.
  direct_sun: F64,
  // The part of `warm_surfaces` that came from the sky.
  sky_infrared: F64,
}

pub spec fn Exposure.adds_up(self) -> Bool {
  identical(@total, @sun + @reflections + @warm_surfaces)
}

// What it's like at one spot. The temperatures are in Celsius.
pub data Conditions {
  exposure: Exposure,
  air_temperature: F64,
  // The temperature of a dark room that would give the same exposure.
  radiant_temperature: F64,
  // Steadman's apparent temperature, from the air, its humidity, the wind and the exposure.
  feels_like: Finite,
}

// How much each thing counts for a person at each of the spots.
pub fn body_views(mesh: Mesh, spots: [Point]) -> List<View> {
  places = spots.map(place_of)
  var views = spots.map(_ => View.new(mesh.patches.size))
  for index in 0..direction_count {
    sights_from(mesh, places, direction(index), glances_toward(index), (spot, sight, weight) => {
      views[spot].add(sight, weight)
    })
  }

  for edit view in views { _ = view.normalize() }
  views
}

// A standing body is like a box that takes 22% from each of its four sides, and 6% from above and
// from below. The first glance is for all but the two sides that face along the street.
//
// Those two see every direction of the section alike. They also look at greater slants, so they see
// more of the crowns' ends. The share of their view that's within an angle of the section is the
// square of its sine.
fn glances_toward(index: Size) -> [Glance; 2] {
  (toward, share) = (direction(index), slant_rank(index))
  [
    Glance { slant: toward.slant, weight: 0.22 * toward.x.abs() / 2.0 + 0.06 * toward.z / 2.0 },
    Glance { slant: (share / (1.0 - share)).sqrt(), weight: 2.0 * 0.22 / math.tau },
  ]
}

// An hour's direct sun at one spot.
pub data Sunshine {
  minutes: Int,
  // The hour's mean, in W/m2 of the body.
  absorbed: F64,
}

// How many of the steps have a sun with nothing on the line to it.
pub spec fn open_steps(section: Section, spot: Point, position_mm: Int, suns: [Sun?]) -> Int {
  suns.count(step => step is some(sun) and section.nothing_is_on(spot, position_mm, sun.ray))
}

// The beam that a body absorbs in those steps, with nothing for any other, as a mean over the hour.
pub spec fn open_beam(
  section: Section,
  spot: Point,
  position_mm: Int,
  suns: [Sun?],
  direct_normal: F64,
) -> F64 {
  step = suns.last() else return 0.0
  earlier = open_beam(section, spot, position_mm, suns[..suns.size - 1], direct_normal)
  if step is some(sun) and section.nothing_is_on(spot, position_mm, sun.ray) {
    earlier + 0.7 * sunlit_share(sun) * direct_normal / 12.0
  } else {
    earlier
  }
}

// `suns` has the sun for each step of the hour.
pub fn Sunshine.new(
  section: Section,
  spot: Point,
  position_mm: Int,
  suns: [Sun?],
  direct_normal: F64,
) -> Sunshine {
  claim result.minutes == step_minutes * open_steps(section, spot, position_mm, suns)
  claim if result.minutes == 0 { result.absorbed == 0.0 }
  claim identical(result.absorbed, open_beam(section, spot, position_mm, suns, direct_normal))

  var minutes = 0, absorbed = 0.0
  for step in suns {
    if step is some(sun) and section.is_open(spot, sun.ray, position_mm) {
      minutes += step_minutes
      absorbed += light_absorptance * sunlit_share(sun) * direct_normal / F64(steps_per_hour)
    }
  }

  Sunshine { minutes, absorbed }
}

// The shadow that a standing body casts on a surface that faces the sun, as a share of the body's
// area. This is Jendritzky's fit to Fanger's measurements.
fn sunlit_share(sun: Sun) -> F64 {
  degrees = min(sun.up, 1.0).asin().to_degrees()  // Rounding can take `up` just past 1.
  0.308 * (degrees * (0.998 - degrees * degrees / 50_000.0)).to_radians().cos()
}

pub fn Conditions.new(view: View, direct_sun: F64, scene: Scene) -> Conditions {
  claim identical(result.exposure.direct_sun, direct_sun) and result.exposure.adds_up()

  sun = direct_sun + light_absorptance * view.from_sky(scene.light)
  reflections = light_absorptance * view.from_surfaces(scene.light)
  sky_infrared = body_emissivity * view.from_sky(scene.warmth)
  warm_surfaces = sky_infrared + body_emissivity * view.from_surfaces(scene.warmth)
  total = sun + reflections + warm_surfaces
  Conditions {
    exposure: Exposure { total, sun, reflections, warm_surfaces, direct_sun, sky_infrared },
    air_temperature: scene.air.temperature,
    radiant_temperature: black_body_temperature(total / body_emissivity),
    feels_like: apparent_temperature(scene.air, total),
  }
}

// Steadman's (1994) formula. Its radiation is what's absorbed beyond what surroundings at the air's
// temperature would give.
fn apparent_temperature(air: Air, absorbed: F64) -> F64 {
  extra = absorbed - body_emissivity * black_body(air.temperature)
  in_shade = air.temperature + 0.348 * air.vapor_pressure - 0.7 * air.wind_speed - 4.25
  in_shade + 0.7 * extra / (air.wind_speed + 10.0)
}
