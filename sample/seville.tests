// The street, the setup and the weather of hosts/cpp/heat_wave.cpp, for the tests beside this file.

import math { pi }
import /src/fixtures { at }
import /src/geometry { Point }
import /src/section { Awning, Cover, Layer, Material, Section, Stretch, Tree }
import /src/summary { Period, Summary }
import /src/sun { Site }
import /src/weather { Weather }
import /street { Hour, Setup, Simulation }

// Where a pedestrian on the north sidewalk stands.
const north_spot = at(1500, 1100)

// From 00:00 UTC on 20 July 2027.
pub fn seville() -> Setup {
  Setup {
    site: Site { latitude: 37.39, longitude: -5.99, bearing: 90.0 },
    start_unix_seconds: 1_816_041_600,
    start_temperature: 32.0,
    street_wind_share: 0.4,
    patch_mm: 500,
    band_limits: [27.0, 32.0, 41.0, 54.0],
  }
}

pub fn weather_at(hour: Size) -> Weather {
  solar_time = F64(hour % 24)
  sun_height = max(0.214 + 0.743 * (pi * (solar_time - 12.0) / 12.0).cos(), 0.0)
  warmth = (pi * (solar_time - 16.0) / 12.0).cos()
  Weather {
    air_temperature: 33.0 + 8.0 * warmth,
    relative_humidity: 34.0 - 15.0 * warmth,
    wind_speed: 2.0 + warmth,
    direct_normal: if sun_height > 0.0 { 1000.0 * (-0.16 / sun_height).exp() } else { 0.0 },
    diffuse_horizontal: 115.0 * sun_height.sqrt(),
    sky_infrared: none,
  }
}

fn paving(albedo: F64, emissivity: F64, conductivity: F64) -> Material {
  top = Layer { thickness_mm: 100, conductivity, heat_capacity: 2e6 }
  earth = Layer { thickness_mm: 900, conductivity: 1.2, heat_capacity: 1.8e6 }
  Material { albedo, emissivity, layers: [top, earth], back_temperature: 25.0 }
}

// It's 9 m wide between 10 m walls. Spot 0 is on the north sidewalk.
pub fn as_built() -> Section {
  wall = Layer { thickness_mm: 300, conductivity: 0.8, heat_capacity: 1.5e6 }
  plaster = Material { albedo: 0.35, emissivity: 0.9, layers: [wall], back_temperature: 27.0 }
  Section {
    materials: [plaster, paving(0.2, 0.92, 1.4), paving(0.1, 0.95, 0.9)],
    start: at(0, 10_000),
    outline: [
      Stretch { to: at(0, 0), material: 0 },
      Stretch { to: at(2500, 0), material: 1 },
      Stretch { to: at(6500, 0), material: 2 },
      Stretch { to: at(9000, 0), material: 1 },
      Stretch { to: at(9000, 10_000), material: 0 },
    ],
    awnings: [],
    trees: [],
    spots: [north_spot, at(7500, 1100)],
  }
}

pub fn north_awning() -> Awning {
  cloth = Cover { albedo: 0.55, transmittance: 0.1, emissivity: 0.9 }
  Awning { from: at(0, 3600), to: at(2800, 3000), cloth }
}

fn rounded(mm: F64) -> Int {
  mm.round().to_int() else panic("a crown is a few meters wide")
}

pub fn north_trees() -> Tree {
  crown = List.filled_by(16, corner => {
    angle = F64(corner) * pi / 8.0
    at(2800 + rounded(2700.0 * angle.cos()), 5500 + rounded(2500.0 * angle.sin()))
  })

  Tree {
    crown,
    foliage: Cover { albedo: 0.18, transmittance: 0.08, emissivity: 0.96 },
    spacing_mm: 6000,
    leaf_area: 70.0,
    stomatal_conductance: 0.003,
    soil_capacity_ml: 800_000,
    soil_water_ml: 800_000,
  }
}

// The same trees, each 3.6 m long, with gaps between them.
pub fn separate_trees(spacing_mm: Int) -> Tree {
  Tree { ..north_trees(), spacing_mm, length_mm: 3600 }
}

// The corners of a crown that's a box.
pub fn box(left: Int, bottom: Int, right: Int, top: Int) -> List<Point> {
  [at(left, bottom), at(right, bottom), at(right, top), at(left, top)]
}

// The street with these rows, and a spot on the north sidewalk at each of the positions.
pub fn planted(trees: List<Tree>, positions_mm: List<Int>) -> Section {
  spots = positions_mm.map(_ => north_spot)
  Section { ..as_built(), trees, spots, spot_positions_mm: positions_mm }
}

pub fn each_meter_of(length_mm: Int) -> List<Int> {
  List.filled_by(length_mm / 1000, meter => 1000 * meter)
}

// Steps through these hours of the weather, and waters each of the rows at 05:00.
pub fn step_through(
  edit simulation: Simulation,
  first: Size,
  end: Size,
  rows: Size = 0,
) -> List<Hour> {
  var hours = List<Hour>()
  for hour in first..end {
    watering_ml = List.filled(if hour % 24 == 5 { rows } else { 0 }, 150_000)
    hours.push(simulation.step(weather_at(hour), watering_ml))
  }

  hours
}

// A design that has been through the heat wave, and the hours that it gave.
pub data Run { section: Section, simulation: Simulation, hours: List<Hour> }

pub fn Run.new(
  section: Section,
  hour_count: Size = 240,
  setup: Setup = seville(),
  is_watered: Bool = true,
) -> Run {
  var simulation = Simulation.new(section, setup)
  rows = if is_watered { section.trees.size } else { 0 }
  hours = step_through(edit simulation, 0, hour_count, rows)
  Run { section, simulation, hours }
}

// What one tree of the row evaporated.
pub fn Run.liters(self, row: Size = 0) -> F64 {
  F64(@hours.sum(hour => hour.trees[row].evaporated_ml)) / 1000.0
}

// The mean of "feels like", in Celsius.
pub data Feel { day: F64, night: F64 }

// Over all the spots on the north sidewalk, and hours 48 to 240.
pub fn Run.north_feel(self) -> Feel {
  var north = List<Summary>()
  for spot, summary in @simulation.summaries(48, 240) {
    if @section.spots[spot] == north_spot { north.push(summary) }
  }

  Feel {
    day: north.sum(summary => feel_of(summary.day)) / F64(north.size),
    night: north.sum(summary => feel_of(summary.night)) / F64(north.size),
  }
}

pub fn feel_of(period: Period) -> F64 { (period.mean else panic("it has no hours")).feels_like }

pub fn Feel.is_near(self, day: F64, night: F64, slack: F64) -> Bool {
  @day.is_near(day, slack) and @night.is_near(night, slack)
}
