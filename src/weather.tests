import ./fixtures { hot_day }

test "a gap in a weather file is noticed, whichever measure it's in" {
  gap = each(9999.0, -999.0, F64.nan(), F64.infinity())
  expect Weather { ..hot_day(), air_temperature: gap }.bad_measure() == :air_temperature
  expect Weather { ..hot_day(), relative_humidity: gap }.bad_measure() == :relative_humidity
  expect Weather { ..hot_day(), wind_speed: gap }.bad_measure() == :wind_speed
  expect Weather { ..hot_day(), direct_normal: gap }.bad_measure() == :direct_normal
  expect Weather { ..hot_day(), diffuse_horizontal: gap }.bad_measure() == :diffuse_horizontal
  expect Weather { ..hot_day(), sky_infrared: gap }.bad_measure() == :sky_infrared
}

test "an EnergyPlus file's mark for a missing temperature is noticed" {
  expect Weather { ..hot_day(), air_temperature: 99.9 }.bad_measure() == :air_temperature
  expect hot_day().bad_measure() is none
}

test "the air's properties are those in the tables" {
  expect saturation_pressure(20.0).is_near(23.39, 0.1)
  expect saturation_pressure(40.0).is_near(73.84, 0.3)
  expect saturation_slope(30.0).is_near(2.43, 0.01)
  expect black_body(26.85).is_near(459.3, 0.01)
  expect black_body_slope(26.85).is_near(black_body(27.35) - black_body(26.35), 1e-4)
}

test "a clear sky's infrared is close to Brutsaert's estimate, unless it's given" {
  brutsaert = 1.24 * (hot_day().vapor_pressure() / 308.15).pow(1.0 / 7.0) * black_body(35.0)
  expect hot_day().infrared_from_sky().is_near(brutsaert, 5.0)
  expect Weather { ..hot_day(), sky_infrared: 400.0 }.infrared_from_sky() == 400.0
}
