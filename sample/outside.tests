// A shape that's wholly beyond an end of the outline leaves the street's air alone.

import /src/samples { at }
import /src/section { Awning, Section, Tree }
import ./seville { Run, as_built, north_awning, north_trees }

// The sample's hedge, up on the plain and this far to the right.
fn with_hedge_moved(right_mm: Int) -> Section {
  crown = north_trees().crown.map(corner => at(corner.x + right_mm, corner.z + 10_000))
  Section { ..as_built(), trees: [Tree { ..north_trees(), crown }] }
}

test "a hedge that's a kilometer away does nothing to the street, but still uses water" {
  run = Run(with_hedge_moved(each(1_000_000, -1_000_000)))
  expect run.north_feel().is_near(45.62, 31.93, 0.02)
  expect run.liters().is_near(2060.0, 0.02 * 2060.0)
}

test "nor does an awning that's 21 m away" {
  far = Awning { ..north_awning(), from: at(30_000, 13_600), to: at(32_800, 13_000) }
  expect Run(Section { ..as_built(), awnings: [far] }).north_feel().is_near(45.62, 31.93, 0.02)
}

test "a crown that just reaches the end is in the street, and a millimeter further on it isn't" {
  (right_mm, by_day, by_night, night_air) =
    each((8900, 45.45, 31.88, 29.87), (8901, 45.53, 32.2, 30.29))
  run = Run(with_hedge_moved(right_mm))
  expect run.north_feel().is_near(by_day, by_night, 0.02)

  night = try run.simulation.summaries(48, 240)[0].night.mean
  expect night.air_temperature.is_near(night_air, 0.02)
}

test "it shades and reflects alike on each side of that line" {
  wanted = Run(with_hedge_moved(8900), 24, is_watered: false).hours
  for index, hour in Run(with_hedge_moved(8901), 24, is_watered: false).hours {
    (a, b) = (hour.spots[0], wanted[index].spots[0])
    expect a.sunny_minutes == b.sunny_minutes
    expect a.conditions.exposure.sun.is_near(b.conditions.exposure.sun, 0.01)
    expect a.conditions.exposure.reflections.is_near(b.conditions.exposure.reflections, 0.05)
  }
}
