// A shape that's wholly beyond an end of the outline leaves the street's air alone.

import /src/fixtures { at }
import /src/geometry { Point }
import /src/section { Awning, Section, Tree }
import ./seville { Run, as_built, north_awning, north_trees }

// The sample's hedge, up on the plain and this far to the right.
fn with_hedge_moved(right_mm: Int) -> Section {
  crown = north_trees().crown.map(corner => at(corner.x + right_mm, corner.z + 10_000))
  Section { ..as_built(), trees: [Tree { ..north_trees(), crown }] }
}

fn cloth(from: Point, to: Point) -> Awning { Awning { ..north_awning(), from, to } }

test "a hedge that's a kilometer away does nothing to the street, but still uses water" {
  run = Run(with_hedge_moved(each(1_000_000, -1_000_000)))
  expect run.north_feel().is_near(45.62, 31.93, 0.02)
  expect run.liters().is_near(2060.0, 0.02 * 2060.0)
}

test "nor does an awning that's 21 m away" {
  far = cloth(at(30_000, 13_600), at(32_800, 13_000))
  expect Run(Section { ..as_built(), awnings: [far] }).north_feel().is_near(45.62, 31.93, 0.02)
}

test "a crown that just reaches the end is in the street, and a millimeter further on it isn't" {
  (right_mm, by_day, by_night, night_air) =
    each((8900, 45.45, 31.88, 29.87), (8901, 45.53, 32.2, 30.29))
  run = Run(with_hedge_moved(right_mm))
  expect run.north_feel().is_near(by_day, by_night, 0.02)

  night = try run.simulation.summaries(48, 240)[0].night.mean
  expect night.air_temperature.is_near(night_air, 0.02)
}

test "it shades and reflects alike on each side of that line" {
  wanted = Run(with_hedge_moved(8900), 24, is_watered: false).hours
  for index, hour in Run(with_hedge_moved(8901), 24, is_watered: false).hours {
    (a, b) = (hour.spots[0], wanted[index].spots[0])
    expect a.sunny_minutes == b.sunny_minutes
    expect a.conditions.exposure.sun.is_near(b.conditions.exposure.sun, 0.01)
    expect a.conditions.exposure.reflections.is_near(b.conditions.exposure.reflections, 0.05)
  }
}

test "a cloth with an end beyond each end of the outline is in the street" {
  awnings: List<Awning> = [cloth(at(-1000, 11_000), at(10_000, 11_500))]
  expect Run(Section { ..as_built(), awnings }).north_feel().is_near(36.0, 31.48, 0.02)
}

test "shapes outside the street may be listed before those in it" {
  var section = with_hedge_moved(8901)
  section.trees.push(north_trees())
  section.awnings = [
    cloth(at(-3000, 13_000), at(-1, 13_600)),
    cloth(at(9000, 3600), at(6200, 3000)),
  ]
  run = Run(section)
  expect run.north_feel().is_near(36.23, 31.73, 0.02)
  expect run.liters(0).is_near(2059.0, 20.59) and run.liters(1).is_near(1958.0, 19.58)
}
