// Finds the sun in the sky, as seen from the street.

import ./geometry { Ray, max_along, ray_scale }

// Seconds since 1970 in UTC. The almanac's formulas are trusted from 1800 to 2200.
pub type UnixSeconds = Int where -5_364_662_400 <= it <= 7_258_118_400

// Where the street is, and which way it runs.
pub data Site {
  // Degrees north.
  latitude: F64,
  // Degrees east.
  longitude: F64,
  // The compass direction, in degrees, of someone who looks into the drawing. At 0 they look north
  // along the street, and x runs east.
  bearing: F64,
} where -90.0 <= latitude <= 90.0 and -180.0 <= longitude <= 180.0 and 0.0 <= bearing <= 360.0

// A sun that's above the horizon.
pub data Sun {
  // The unit vector that points to it. Its last part is in the direction of the street's bearing.
  right: F64,
  up: F64,
  along: F64,
  // The same direction, to nine digits.
  ray: Ray,
}

const noon_on_1_january_2000 = 946_728_000

// Returns none at night. This is the Astronomical Almanac's short formula, which is good to about
// 0.01 degrees near our time, and leaves out refraction.
pub fn Site.sun_at(self, unix_seconds: Int) -> Sun? {
  days = F64(unix_seconds - noon_on_1_january_2000) / 86_400.0
  anomaly = radians(357.528 + 0.9856003 * days)
  mean_longitude = 280.46 + 0.9856474 * days
  longitude = radians(mean_longitude + 1.915 * anomaly.sin() + 0.02 * (2.0 * anomaly).sin())
  tilt = radians(23.439 - 0.0000004 * days)
  right_ascension = (tilt.cos() * longitude.sin()).atan2(longitude.cos())
  declination = (tilt.sin() * longitude.sin()).asin()
  hour_angle = radians(280.46061837 + 360.98564736629 * days + @longitude) - right_ascension

  latitude = @latitude.to_radians()
  toward_meridian = declination.cos() * hour_angle.cos()
  east = -declination.cos() * hour_angle.sin()
  north = latitude.cos() * declination.sin() - latitude.sin() * toward_meridian
  up = latitude.sin() * declination.sin() + latitude.cos() * toward_meridian

  bearing = @bearing.to_radians()
  (sine, cosine) = (bearing.sin(), bearing.cos())
  sun_toward(east * cosine - north * sine, up, east * sine + north * cosine)
}

// Takes the parts of a unit vector, and returns none if it doesn't point above the horizon.
pub fn sun_toward(right: F64, up: F64, along: F64 = 0.0) -> Sun? {
  if up <= 0.0 { return none }

  longer = max(right.abs(), up)
  ray_up = scaled(up / longer)
  if ray_up <= 0 { return none }

  // Only a sun within a billionth of a radian of the street's far end is clamped.
  ray_along = (along / longer * F64(ray_scale)).round().to_int_clamped(-max_along, max_along)
  Sun { right, up, along, ray: Ray { right: scaled(right / longer), up: ray_up, along: ray_along } }
}

fn scaled(share: F64) -> Int {
  whole = (share * F64(ray_scale)).round()
  whole.to_int(-ray_scale, ray_scale) else panic("a share is between -1 and 1")
}

fn radians(degrees: F64) -> F64 { degrees.floor_mod(360.0).to_radians() }
