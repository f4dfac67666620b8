// Every measure is a different multiple of the temperature, so that a mix-up shows.
fn conditions(t: F64) -> Conditions {
  exposure = Exposure {
    total: 15.0 * t,
    sun: 4.0 * t,
    reflections: 5.0 * t,
    warm_surfaces: 6.0 * t,
    direct_sun: 2.0 * t,
    sky_infrared: 3.0 * t,
  }

  Conditions { exposure, air_temperature: 7.0 * t, radiant_temperature: 8.0 * t, feels_like: t }
}

fn summary(hours: [(Bool, F64)]) -> Summary {
  bands = Bands.of([30.0, 40.0]) else panic("the limits rise")
  Summary.new(bands, hours.map(((is_day, t)) => Entry { is_day, conditions: conditions(t) }))
}

test "day and night are counted and averaged apart" {
  both = summary([(false, 26.0), (true, 36.0), (true, 44.0), (false, 30.0), (true, 46.0)])
  expect both.day == Period { hours: 3, band_hours: [0, 1, 2], mean: conditions(42.0) }
  expect both.night == Period { hours: 2, band_hours: [1, 1, 0], mean: conditions(28.0) }
}

test "a span with no night has no mean for it" {
  expect summary([(true, 36.0)]).night == Period { hours: 0, band_hours: [0, 0, 0], mean: none }
}

test "a change is the design less the baseline" {
  change = summary([(true, 36.0), (true, 38.0)]).change_from(summary([(true, 38.0), (true, 46.0)]))
  expect change.day == Period { hours: 2, band_hours: [0, 1, -1], mean: conditions(-5.0) }
  expect change.night.mean is none
}

test "several spots have the mean of their bands, and not the band of their mean" {
  shaded = summary([(true, 20.0), (true, 24.0), (false, 18.0)])
  sunny = summary([(true, 44.0), (true, 48.0), (false, 32.0)])
  both = Summary.across([shaded, sunny])
  expect both.day == Period { hours: 2, band_hours: [1, 0, 1], mean: conditions(34.0) }
  expect both.night == Period { hours: 1, band_hours: [0, 1, 0], mean: conditions(25.0) }
}

test "each spot weighs the same, and spots with no night have no mean for it" {
  all = Summary.across([20.0, 26.0, 44.0].map(t => summary([(true, t)])))
  expect all.day == Period { hours: 1, band_hours: [1, 0, 0], mean: conditions(30.0) }
  expect all.night == Period { hours: 0, band_hours: [0, 0, 0], mean: none }
}
