// The weather that the caller supplies, hour by hour, and the physics of the air.

pub const step_minutes = 5
pub const step_seconds = 60 * step_minutes
pub const steps_per_hour = 60 / step_minutes

// The weather above the roofs, which is taken to hold for a whole hour. An hour with a number
// outside its range is refused, which catches a file's 999 for a gap, or 9999 for radiation.
pub data Weather {
  // Celsius, from -100 to 70.
  air_temperature: F64,
  // Percent, from 0 to 100.
  relative_humidity: F64,
  // m/s, from 0 to 120.
  wind_speed: F64,
  // The sun's beam, on a surface that faces it. It's only used while the sun is up, and can't be
  // above 50 in a night hour. This and the next two are in W/m2, from 0 to 1,500.
  direct_normal: F64,
  // Daylight from the rest of the sky, on open, level ground.
  diffuse_horizontal: F64,
  // The sky's infrared, on open, level ground. With none, it's estimated for a clear sky.
  sky_infrared: F64?,
}

pub type Measure =
  | air_temperature
  | relative_humidity
  | wind_speed
  | direct_normal
  | diffuse_horizontal
  | sky_infrared

// Whether the measure is a number in the range that its field's comment gives.
pub spec fn Weather.has_good(self, measure: Measure) -> Bool {
  match measure {
    :air_temperature => -100.0 <= @air_temperature <= 70.0
    :relative_humidity => 0.0 <= @relative_humidity <= 100.0
    :wind_speed => 0.0 <= @wind_speed <= 120.0
    :direct_normal => 0.0 <= @direct_normal <= 1500.0
    :diffuse_horizontal => 0.0 <= @diffuse_horizontal <= 1500.0
    :sky_infrared => 0.0 <= (@sky_infrared else 0.0) <= 1500.0
  }
}

// Returns the first measure that's out of its range, or isn't a number.
pub fn Weather.bad_measure(self) -> Measure? {
  claim (result is none) == every measure: Measure { @has_good(measure) }
  claim if result is some(measure) { not @has_good(measure) }

  if not -100.0 <= @air_temperature <= 70.0 { return :air_temperature }
  if not 0.0 <= @relative_humidity <= 100.0 { return :relative_humidity }
  if not 0.0 <= @wind_speed <= 120.0 { return :wind_speed }
  if not is_irradiance(@direct_normal) { return :direct_normal }
  if not is_irradiance(@diffuse_horizontal) { return :diffuse_horizontal }
  if @sky_infrared is some(given) and not is_irradiance(given) { return :sky_infrared }
  none
}

fn is_irradiance(watts: F64) -> Bool { 0.0 <= watts <= 1500.0 }

// hPa.
pub fn Weather.vapor_pressure(self) -> F64 {
  saturation_pressure(@air_temperature) * @relative_humidity / 100.0
}

// W/m2. The estimate is Prata's (1996).
pub fn Weather.infrared_from_sky(self) -> F64 {
  if @sky_infrared is some(given) { return given }

  water_cm = 46.5 * @vapor_pressure() / kelvin(@air_temperature)
  emissivity = 1.0 - (1.0 + water_cm) * (-(1.2 + 3.0 * water_cm).sqrt()).exp()
  emissivity * black_body(@air_temperature)
}

// The vapor pressure of saturated air, in hPa, by the Magnus formula.
pub fn saturation_pressure(celsius: F64) -> F64 {
  6.112 * (17.62 * celsius / (243.12 + celsius)).exp()
}

// How fast that rises, in hPa/K.
pub fn saturation_slope(celsius: F64) -> F64 {
  saturation_pressure(celsius) * 17.62 * 243.12 / (243.12 + celsius).powi(2)
}

const stefan_boltzmann = 5.670374419e-8
const freezing_kelvin = 273.15

fn kelvin(celsius: F64) -> F64 { celsius + freezing_kelvin }

// The W/m2 of infrared that a perfect emitter gives off.
pub fn black_body(celsius: F64) -> F64 { stefan_boltzmann * kelvin(celsius).powi(4) }

// How fast that rises, in W/(m2 K).
pub fn black_body_slope(celsius: F64) -> F64 { 4.0 * stefan_boltzmann * kelvin(celsius).powi(3) }

pub fn black_body_temperature(watts: F64) -> F64 {
  (watts / stefan_boltzmann).sqrt().sqrt() - freezing_kelvin
}
