import ./fixtures {
  CrownLengths, Extras, at, awning, canyon, cluttered, hot_day, outline, tree, with_gaps,
}
import ./sun { sun_toward }

test "open ground absorbs its share of the beam and of the sky" {
  ground = outline([at(0, 0), at(4000, 0)])
  radiation = Radiation.new(ground, Mesh.new(ground, 4000))
  by_day = radiation.sunlight(sun_toward(0.3, 0.5), hot_day())
  expect radiation.absorbed_by(0, by_day).is_near(4.0 * 0.7 * (0.5 * 800.0 + 100.0), 0.01)
  expect radiation.absorbed_by(0, radiation.sunlight(none, hot_day())).is_near(280.0, 0.01)
}

test "a canyon takes in what would land on its opening, wherever the sun is" {
  (right, up) = each((0.0, 1.0), (0.9, 0.1), (-0.5, 0.5), (0.01, 0.2))
  radiation = Radiation.new(canyon(), Mesh.new(canyon(), 2500))
  entering = radiation.sunlight(sun_toward(right, up), hot_day()).entering
  expect entering.is_near(10.0 * (800.0 * up + 100.0), 0.01)
}

test "light that gets through a cloth is taken in by the black ground that it lies on" {
  var ground = outline([at(0, 0), at(4000, 0)])
  ground.materials[0].albedo = 0.0
  ground.awnings = [awning(at(0, 0), at(4000, 0))]
  ground.awnings[0].cloth = Cover { albedo: 0.0, transmittance: 0.9, emissivity: 0.9 }

  radiation = Radiation.new(ground, Mesh.new(ground, 4000))
  light = radiation.sunlight(sun_toward(0.0, 1.0), hot_day())
  expect light.leaving.is_near(0.0, 0.1)
  expect radiation.absorbed_by(0, light).is_near(4.0 * 0.9 * 900.0, 0.1)
}

// Meters. These reach past both ends of the fixtures and into the ground, but not up to a roof.
type Across = Int where -4 <= it <= 14
type Low = Int where -4 <= it <= 6
data Sunken { is_tree: Bool, from: (Across, Low), to: (Across, Low) }
type FewSunken = List<Sunken> where it.size <= 4

test "nothing that's drawn below the roofs lets more light or air into the street" (
  shapes: FewSunken,
  has_arcade: Bool,
) {
  var section = if has_arcade { cluttered([]) } else { canyon() }
  bare = Radiation.new(section, Mesh.new(section, 20_000))
  for shape in shapes {
    from = at(1000 * shape.from.0, 1000 * shape.from.1)
    to = at(1000 * shape.to.0, 1000 * shape.to.1)
    if shape.is_tree and from.x != to.x and from.z != to.z {
      section.trees.push(tree(from, to))
    } else if from != to {
      section.awnings.push(awning(from, to))
    }
  }

  filled = Radiation.new(section, Mesh.new(section, 20_000))
  expect filled.views.opening().is_near(bare.views.opening(), 1e-6)
  for sun in [
    sun_toward(-0.9, 0.1),
    sun_toward(-0.5, 0.5),
    sun_toward(0.0, 1.0),
    sun_toward(0.8, 0.3),
  ] {
    entering = filled.sunlight(sun, hot_day()).entering
    expect entering.is_near(bare.sunlight(sun, hot_day()).entering, 1e-3)
  }
}

test "where all is equally warm, each body takes in what it gives off" (extras: Extras) {
  section = cluttered(extras)
  radiation = Radiation.new(section, Mesh.new(section, 20_000))
  weather = Weather { ..hot_day(), sky_infrared: black_body(35.0) }
  warmth = radiation.warmth(radiation.mesh.bodies.map(_ => 35.0), weather)
  for body, emissivity in radiation.emissivities {
    emitted = emissivity * radiation.body_areas[body] * black_body(35.0)
    expect radiation.absorbed_by(body, warmth).is_near(emitted, 1e-6)
  }
}

test "with gaps too, all the light that enters is absorbed or leaves, and even warmth stays so" (
  extras: Extras,
  lengths: CrownLengths,
) {
  section = with_gaps(cluttered(extras), lengths)
  radiation = Radiation.new(section, Mesh.new(section, 20_000))
  weather = Weather { ..hot_day(), sky_infrared: black_body(35.0) }
  light = radiation.sunlight(sun_toward(0.48, 0.6, -0.64), weather)
  warmth = radiation.warmth(radiation.mesh.bodies.map(_ => 35.0), weather)

  var absorbed = 0.0
  for body, emissivity in radiation.emissivities {
    absorbed += radiation.absorbed_by(body, light)
    emitted = emissivity * radiation.body_areas[body] * black_body(35.0)
    expect radiation.absorbed_by(body, warmth).is_near(emitted, 1e-6)
  }

  expect light.entering.is_near(absorbed + light.leaving, 1e-6)
}

test "a canyon with separate trees takes in what would land on its opening" {
  (right, up, along) =
    each((0.0, 1.0, 0.0), (0.48, 0.6, 0.64), (0.0, 0.01, -0.99995), (0.0, 1e-17, 1.0))
  trees = [tree(at(-1000, 3000), at(6000, 8000)), tree(at(4000, 0), at(9000, 6000))]
  section = with_gaps(Section { ..canyon(), trees }, [3000, 1, 1, 1, 1])
  entering = Radiation.new(section, Mesh.new(section, 2500))
    .sunlight(sun_toward(right, up, along), hot_day()).entering
  expect entering.is_near(10.0 * (800.0 * up + 100.0), 0.1)
}
