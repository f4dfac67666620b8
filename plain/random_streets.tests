// Makes up streets, setups and weather from a seed. Each shape keeps to a zone of its own, since
// the plain model is only for shapes that don't overlap.

import random { Rng }
import /src/fixtures { at }
import /src/geometry { Point }
import /src/section { Awning, Cover, Layer, Material, Section, Stretch, Tree }
import /src/sun { Site }
import /src/weather { Weather }
import /street { Hour, Setup, Simulation }

fn between(edit rng: Rng, low: F64, high: F64) -> F64 { low + (high - low) * rng.float() }

// A point in the square meter above and to the right of this one.
fn near(edit rng: Rng, x: Int, z: Int) -> Point { at(x + rng.below(1000), z + rng.below(1000)) }

fn cover(edit rng: Rng) -> Cover {
  Cover {
    albedo: between(edit rng, 0.0, 0.6),
    transmittance: between(edit rng, 0.0, 0.3),
    emissivity: between(edit rng, 0.3, 1.0),
  }
}

fn material(edit rng: Rng) -> Material {
  var layers = List<Layer>()
  for _ in 0..=rng.below(2) {
    layers.push(Layer {
      thickness_mm: 10 + rng.below(200),
      conductivity: between(edit rng, 0.05, 1.5),
      heat_capacity: between(edit rng, 1e6, 2.5e6),
    })
  }

  surface = cover(edit rng)
  var made = Material {
    albedo: surface.albedo,
    emissivity: surface.emissivity,
    layers,
    back_temperature: none,
  }

  if rng.below(2) == 0 { made.back_temperature = between(edit rng, -5.0, 30.0) }
  made
}

fn tree(edit rng: Rng, x: Int) -> Tree {
  var crown: List<Point> = [
    near(edit rng, x, 3000),
    near(edit rng, x + 1000, 6000),
    near(edit rng, x + 2000, 3000),
  ]
  if rng.below(2) == 0 { crown.reverse() }
  soil_capacity_ml = rng.below(30_000)
  Tree {
    crown,
    foliage: cover(edit rng),
    spacing_mm: 3000 + rng.below(7000),
    leaf_area: between(edit rng, 1.0, 100.0),
    stomatal_conductance: between(edit rng, 0.0, 0.01),
    soil_capacity_ml,
    soil_water_ml: rng.below(soil_capacity_ml + 1) * rng.below(2),
  }
}

// The left wall has an arcade, and nothing is quite level or upright.
pub fn random_section(edit rng: Rng) -> Section {
  var section = Section {
    materials: [material(edit rng), material(edit rng), material(edit rng)],
    start: at(-3000, 5000 + rng.below(9000)),
    outline: [],
    awnings: [],
    trees: [],
    spots: [near(edit rng, -1000, 1000), near(edit rng, 5000, 1000), near(edit rng, 10_000, 1000)],
  }

  for (x, z) in [(0, 4000), (-2500, 2500), (-2500, -500), (6000, -500), (13_000, -500)] {
    section.outline.push(Stretch { to: near(edit rng, x, z), material: rng.below(3) })
  }

  section.outline.push(Stretch { to: at(14_000, 1000 + rng.below(12_000)), material: rng.below(3) })
  for row in 0..rng.below(3) { section.trees.push(tree(edit rng, 2000 + 4000 * row)) }
  for level in 1..=rng.below(3) {
    (from, to) = (near(edit rng, 10_000, 2500 * level), near(edit rng, 12_000, 2500 * level))
    section.awnings.push(Awning { from, to, cloth: cover(edit rng) })
  }

  section
}

// It has at least one row with gaps, whose crowns may have a notch in them.
pub fn random_section_with_gaps(edit rng: Rng) -> Section {
  var section = random_section(edit rng)
  while section.trees.is_empty() { section = random_section(edit rng) }
  for index, edit row in section.trees {
    if index == 0 or rng.below(4) > 0 { row.length_mm = 1 + rng.below(row.spacing_mm - 1) }
    row.position_mm = rng.below(2_000_000) - 1_000_000
    if rng.below(2) == 0 { row.crown.push(at(row.crown[1].x, row.crown[1].z - 1000)) }
  }

  for _ in section.spots {
    section.spot_positions_mm.push(rng.below(2_000_000) - 1_000_000)
  }

  section
}

// Moves a shape up onto the plain, with its nearest corner this far beyond one end of the outline.
fn beyond(section: Section, corners: [Point], is_left: Bool, away_mm: Int) -> List<Point> {
  end = if is_left { section.start } else { section.outline[section.outline.size - 1].to }
  first_x = corners.map(corner => corner.x).min() else panic("it has corners")
  corners.map(corner => {
    out_mm = away_mm + corner.x - first_x
    at(if is_left { end.x - out_mm } else { end.x + out_mm }, end.z + corner.z - 2500)
  })
}

// Adds a hedge and an awning, each this far beyond either end, and anywhere in its list.
pub fn add_shapes_beyond(edit rng: Rng, edit section: Section, away_mm: Int) {
  var hedge = tree(edit rng, 0)
  hedge.crown = beyond(section, hedge.crown, rng.below(2) == 0, away_mm)
  section.trees.insert(rng.below(section.trees.size + 1), hedge)

  drawn = [near(edit rng, 0, 8000), near(edit rng, 2000, 8000)]
  ends = beyond(section, drawn, rng.below(2) == 0, away_mm)
  sheet = Awning { from: ends[0], to: ends[1], cloth: cover(edit rng) }
  section.awnings.insert(rng.below(section.awnings.size + 1), sheet)
}

pub fn random_setup(edit rng: Rng) -> Setup {
  Setup {
    site: Site {
      latitude: between(edit rng, -70.0, 70.0),
      longitude: between(edit rng, -180.0, 180.0),
      bearing: between(edit rng, 0.0, 360.0),
    },
    start_unix_seconds: rng.below(2_000_000_000),
    start_temperature: between(edit rng, -10.0, 45.0),
    street_wind_share: between(edit rng, 0.0, 1.0),
    patch_mm: 5000 + rng.below(10_000),
    band_limits: [0.0, 15.0, 30.0, 45.0],
  }
}

pub fn random_weather(edit rng: Rng) -> Weather {
  Weather {
    air_temperature: between(edit rng, -10.0, 48.0),
    relative_humidity: between(edit rng, 0.0, 100.0),
    wind_speed: between(edit rng, 0.0, 8.0),
    direct_normal: between(edit rng, 0.0, 1000.0),
    diffuse_horizontal: between(edit rng, 0.0, 300.0),
    sky_infrared: if rng.below(2) == 0 { between(edit rng, 200.0, 500.0) } else { none },
  }
}

// An hour, and the weather that it was stepped with.
pub data Stepped { weather: Weather, hour: Hour }

// Steps weather that was made up with no regard to the sun. If its beam is refused, it's dimmed to
// the most that a night can have.
pub fn step_or_dim(
  edit simulation: Simulation,
  weather: Weather,
  watering_ml: [Int] = [],
) -> Stepped {
  hour = simulation.step(weather, watering_ml) catch :sunshine_at_night {
    dimmed = Weather { ..weather, direct_normal: 50.0 }
    night = simulation.step(dimmed, watering_ml)
    expect not night.is_day
    return Stepped { weather: dimmed, hour: night }
  }

  Stepped { weather, hour }
}
