// The worked example of NREL's Solar Position Algorithm: Golden, Colorado, at 19:30:30 UTC on
// 17 October 2003. Without refraction the sun is 39.872 degrees up, at a bearing of 194.340.
const golden = Site { latitude: 39.742476, longitude: -105.1786, bearing: 0.0 }
const golden_time = 1_066_419_030

const midsummer_2027 = 1_813_536_000  // This is 00:00 UTC on 21 June.

fn visible(site: Site, time: Int) -> Sun { site.sun_at(time) else panic("the sun is down") }

test "the sun is where NREL's example puts it" {
  sun = visible(golden, golden_time)
  east = sun.right
  north = visible(Site { ..golden, bearing: 270.0 }, golden_time).right
  expect sun.up.asin().to_degrees().is_near(39.872, 0.02)
  expect east.atan2(north).to_degrees().floor_mod(360.0).is_near(194.34, 0.02)
}

test "the June sun is to the south in Spain and to the north in South Africa" {
  noon = midsummer_2027 + 12 * 3600
  looking_east = Site { latitude: 37.4, longitude: 0.0, bearing: 90.0 }
  expect visible(looking_east, noon).right > 0.2
  expect visible(Site { ..looking_east, latitude: -34.0 }, noon).right < -0.8
}

test "in June the sun never sets at the North Pole, and never rises at the South Pole" {
  time = midsummer_2027 + each(0..24) * 3600
  north_pole = Site { latitude: 90.0, longitude: 0.0, bearing: 0.0 }
  expect visible(north_pole, time).up.asin().to_degrees().is_near(23.44, 0.02)
  expect Site { ..north_pole, latitude: -90.0 }.sun_at(time) is none
}

test "the ray points where the sun is" (site: Site, time: UnixSeconds) {
  sun = site.sun_at(time) else return
  expect F64(sun.ray.right).atan2(F64(sun.ray.up)).is_near(sun.right.atan2(sun.up), 1e-8)
  in_plane = F64(sun.ray.right).hypot(F64(sun.ray.up))
  expect F64(sun.ray.along).atan2(in_plane).is_near(sun.along.asin(), 1e-7)
}

test "a sun at the street's far end has a ray" {
  expect (try sun_toward(0.0, 1e-17, -1.0)).ray
    == Ray { right: 0, up: ray_scale, along: -max_along }
}

test "a sun on the horizon is down" {
  expect sun_toward(1.0, 0.0) is none and sun_toward(1.0, 1e-12) is none
}

// The sun's height, and how far it is toward the east and the north, by the method of NOAA's
// calculator. That goes by the equation of time, where the library goes by sidereal time.
fn noaa_sun(site: Site, time: Int) -> (F64, F64, F64) {
  centuries = (F64(time) / 86_400.0 - 10_957.5) / 36_525.0
  mean = (280.46646 + 36_000.76983 * centuries).to_radians()
  anomaly = (357.52911 + 35_999.05029 * centuries).to_radians()
  oval = 0.016708634 - 0.000042037 * centuries
  center = (1.914602 - 0.004817 * centuries) * anomaly.sin() + 0.019993 * (2.0 * anomaly).sin()
  tilt = (23.439291 - 0.0130042 * centuries).to_radians()
  declination = (tilt.sin() * (mean + (center - 0.00569).to_radians()).sin()).asin()

  y = (tilt / 2.0).tan().powi(2)
  ahead = y * (2.0 * mean).sin()
    - 2.0 * oval * anomaly.sin()
    + 4.0 * oval * y * anomaly.sin() * (2.0 * mean).cos()
    - 0.5 * y * y * (4.0 * mean).sin()
    - 1.25 * oval * oval * (2.0 * anomaly).sin()
  past_noon = (F64(time.floor_mod(86_400)) / 240.0 + site.longitude - 180.0).to_radians() + ahead

  latitude = site.latitude.to_radians()
  up = latitude.sin() * declination.sin() + latitude.cos() * declination.cos() * past_noon.cos()
  north = latitude.cos() * declination.sin() - latitude.sin() * declination.cos() * past_noon.cos()
  (up, -declination.cos() * past_noon.sin(), north)
}

// The gap is in radians, and comes to 0.02 degrees.
test "the sun is where NOAA's method puts it, anywhere and at any time" (
  site: Site,
  time: UnixSeconds,
) {
  gap = 3.5e-4
  (up, east, north) = noaa_sun(site, time)
  sun = site.sun_at(time) else {
    expect up < gap
    return
  }

  to_the_right = (site.bearing + 90.0).to_radians()
  expect sun.up.is_near(up, gap)
  expect sun.right.is_near(east * to_the_right.sin() + north * to_the_right.cos(), gap)

  ahead = site.bearing.to_radians()
  expect sun.along.is_near(east * ahead.sin() + north * ahead.cos(), gap)
}
