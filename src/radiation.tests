import ./samples { Extras, at, canyon, cluttered, hot_day, outline }
import ./sun { sun_toward }

test "open ground absorbs its share of the beam and of the sky" {
  ground = outline([at(0, 0), at(4000, 0)])
  radiation = Radiation.new(ground, Mesh.new(ground, 4000))
  by_day = radiation.sunlight(sun_toward(0.3, 0.5), hot_day())
  expect radiation.absorbed_by(0, by_day).is_near(4.0 * 0.7 * (0.5 * 800.0 + 100.0), 0.01)
  expect radiation.absorbed_by(0, radiation.sunlight(none, hot_day())).is_near(280.0, 0.01)
}

test "a canyon takes in what would land on its opening, wherever the sun is" {
  (right, up) = each((0.0, 1.0), (0.9, 0.1), (-0.5, 0.5), (0.01, 0.2))
  radiation = Radiation.new(canyon(), Mesh.new(canyon(), 2500))
  entering = radiation.sunlight(sun_toward(right, up), hot_day()).entering
  expect entering.is_near(10.0 * (800.0 * up + 100.0), 0.01)
}

test "where all is equally warm, each body takes in what it gives off" (extras: Extras) {
  section = cluttered(extras)
  radiation = Radiation.new(section, Mesh.new(section, 20_000))
  weather = Weather { ..hot_day(), sky_infrared: black_body(35.0) }
  warmth = radiation.warmth(radiation.mesh.bodies.map(_ => 35.0), weather)
  for body, emissivity in radiation.emissivities {
    emitted = emissivity * radiation.area_of(body) * black_body(35.0)
    expect radiation.absorbed_by(body, warmth).is_near(emitted, 1e-6)
  }
}
