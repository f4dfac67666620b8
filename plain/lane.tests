// A street in which no two parts are alike, so that using the wrong one shows.

import /src/fixtures { at }
import /src/section { Awning, Cover, Layer, Material, Section, Stretch, Tree }
import /src/sun { Site }
import /src/weather { Weather }
import /street { Setup }

fn layer(thickness_mm: Int, conductivity: F64, heat_capacity: F64) -> Layer {
  Layer { thickness_mm, conductivity, heat_capacity }
}

// A tall wall, a sidewalk, a road and a low wall with a roof, with two awnings and two rows of
// trees.
pub fn lane() -> Section {
  Section {
    materials: [
      Material {
        albedo: 0.12,
        emissivity: 0.95,
        layers: [layer(80, 0.9, 2e6), layer(300, 1.4, 1.8e6)],
        back_temperature: 19.0,
      },
      Material {
        albedo: 0.45,
        emissivity: 0.88,
        layers: [layer(40, 0.5, 1.2e6)],
        back_temperature: 23.0,
      },
      Material {
        albedo: 0.3,
        emissivity: 0.92,
        layers: [layer(60, 1.1, 1.6e6)],
        back_temperature: none,
      },
    ],
    start: at(1500, 9000),
    outline: [
      Stretch { to: at(1500, 3500), material: 1 },
      Stretch { to: at(1500, 0), material: 2 },
      Stretch { to: at(4000, 0), material: 2 },
      Stretch { to: at(13_000, 0), material: 0 },
      Stretch { to: at(13_000, 5000), material: 1 },
      Stretch { to: at(14_000, 6000), material: 2 },
    ],
    awnings: [
      Awning {
        from: at(13_000, 3200),
        to: at(11_000, 2700),
        cloth: Cover { albedo: 0.55, transmittance: 0.15, emissivity: 0.85 },
      },
      Awning {
        from: at(1500, 2900),
        to: at(2400, 2600),
        cloth: Cover { albedo: 0.25, transmittance: 0.05, emissivity: 0.7 },
      },
    ],
    trees: [
      Tree {
        crown: [at(3000, 3500), at(4200, 6500), at(5500, 3300)],
        foliage: Cover { albedo: 0.18, transmittance: 0.08, emissivity: 0.96 },
        spacing_mm: 6000,
        leaf_area: 45.0,
        stomatal_conductance: 0.004,
        soil_capacity_ml: 240_000,
        soil_water_ml: 150_000,
      },
      Tree {
        crown: [at(8500, 4000), at(10_000, 4200), at(10_200, 6000), at(8300, 5600)],
        foliage: Cover { albedo: 0.22, transmittance: 0.12, emissivity: 0.93 },
        spacing_mm: 4000,
        leaf_area: 11.0,
        stomatal_conductance: 0.007,
        soil_capacity_ml: 8000,
        soil_water_ml: 2500,
      },
    ],
    spots: [at(2700, 1100), at(7000, 1200), at(12_100, 900)],
  }
}

// From 00:00 UTC on 20 July 2027.
pub fn lane_setup() -> Setup {
  Setup {
    site: Site { latitude: 37.39, longitude: -5.99, bearing: 25.0 },
    start_unix_seconds: 1_816_041_600,
    start_temperature: 26.0,
    street_wind_share: 0.35,
    patch_mm: 4000,
    band_limits: [24.0, 38.0, 44.0, 47.0],
  }
}

// No two hours are alike. Some beam is left on at night, when it should be ignored.
pub fn lane_weather(hour: Size) -> Weather {
  warmth = F64(12 - (hour - 15).abs())
  Weather {
    air_temperature: 28.0 + warmth,
    relative_humidity: 55.0 - 3.0 * warmth,
    wind_speed: 0.25 * F64(hour),
    direct_normal: if 5 <= hour < 20 { 600.0 + 20.0 * warmth } else { 50.0 },
    diffuse_horizontal: if 5 <= hour < 20 { 80.0 + F64(hour) } else { 0.0 },
    sky_infrared: if hour % 3 == 0 { 370.0 + F64(hour) } else { none },
  }
}

pub fn lane_watering(hour: Size) -> List<Int> {
  if hour == 13 { [5000, 9000] } else { [] }
}
