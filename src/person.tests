import ./fixtures { Extras, at, canyon, cluttered, outline }
import ./heat { Budget }
import ./sun { sun_toward }
import ./views { Glow }

const still_air = Air { temperature: 30.0, vapor_pressure: 20.0, wind_speed: 0.0 }

fn even(mesh: Mesh, surfaces: F64, sky: F64) -> Glow {
  Glow { patches: mesh.patches.map(_ => surfaces), sky, beyond: surfaces }
}

test "in a dark street that's evenly warm, that's the radiant temperature" (extras: Extras) {
  section = cluttered(extras)
  mesh = Mesh.new(section, 20_000)
  warmth = even(mesh, black_body(30.0), black_body(30.0))
  scene = Scene { light: even(mesh, 0.0, 0.0), warmth, air: still_air, budget: Budget {} }
  conditions = Conditions.new(body_views(mesh, section.spots)[0], 0.0, scene)
  expect conditions.radiant_temperature.is_near(30.0, 1e-9)
  expect conditions.feels_like.is_near(30.0 + 6.96 - 4.25, 1e-9)
}

test "on open ground, half of each kind of radiation is from the sky" {
  mesh = Mesh.new(outline([at(0, 0), at(9000, 0)]), 1000)
  (light, warmth) = (even(mesh, 200.0, 100.0), even(mesh, 600.0, 400.0))
  scene = Scene { light, warmth, air: still_air, budget: Budget {} }
  exposure = Conditions.new(body_views(mesh, [at(2000, 1100)])[0], 120.0, scene).exposure
  expect exposure.sun.is_near(120.0 + 35.0, 1e-9) and exposure.reflections.is_near(70.0, 1e-9)
  expect exposure.warm_surfaces.is_near(485.0, 1e-9) and exposure.sky_infrared.is_near(194.0, 1e-9)
  expect exposure.total.is_near(710.0, 1e-9)
}

test "a person in a canyon sees as much sky as the six sides of a box do" {
  view = body_views(Mesh.new(canyon(), 1000), [at(5000, 5000)])[0]
  half = 0.5.sqrt()
  expect view.sky.is_near(0.06 * half + 0.44 * (1.0 - half) / 2.0 + 0.44 / 4.0, 1e-4)
}

test "only the steps with an open line give direct sun" {
  overhead = sun_toward(0.0, 1.0)
  suns = [overhead, overhead, sun_toward(0.8, 0.6), none]
  sunshine = Sunshine.new(canyon(), at(5000, 1100), 0, suns, 900.0)
  expect sunshine.minutes == 10 and sunshine.absorbed.is_near(0.7 * 0.0785 * 900.0 / 6.0, 0.05)
}

test "extra radiation is felt less in a wind" {
  absorbed = 0.97 * black_body(30.0) + 200.0
  expect apparent_temperature(still_air, absorbed).is_near(32.71 + 14.0, 1e-9)
  windy = Air { ..still_air, wind_speed: 4.0 }
  expect apparent_temperature(windy, absorbed).is_near(32.71 - 2.8 + 10.0, 1e-9)
}

test "a sun that has been rounded just past the zenith still shines" {
  sunshine = Sunshine.new(canyon(), at(5000, 1100), 0, [sun_toward(0.0, 1.0 + 3e-16)], 900.0)
  expect sunshine.absorbed.is_near(0.7 * 0.0785 * 900.0 / 12.0, 0.05)
}
