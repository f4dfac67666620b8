// A shape that's wholly beyond an end of the outline leaves the street's air alone.

import /src/samples { at }
import /src/section { Awning, Section, Tree }
import /street { Simulation }
import ./seville { after_ten_days, as_built, north_awning, north_feel, north_trees, run, seville }

// The sample's hedge, up on the plain and this far to the right.
fn with_hedge_moved(right_mm: Int) -> Section {
  crown = north_trees().crown.map(corner => at(corner.x + right_mm, corner.z + 10_000))
  Section { ..as_built(), trees: [Tree { ..north_trees(), crown }] }
}

test "a hedge that's a kilometer away does nothing to the street, but still uses water" {
  var simulation = Simulation.new(with_hedge_moved(each(1_000_000, -1_000_000)), seville())
  evaporated_ml = run(edit simulation, 0, 240, rows: 1).sum(hour => hour.trees[0].evaporated_ml)
  (day, night) = north_feel(simulation)
  expect day.is_near(45.62, 0.02) and night.is_near(31.93, 0.02)
  expect (F64(evaporated_ml) / 1000.0).is_near(2060.0, 0.02 * 2060.0)
}

test "nor does an awning that's 21 m away" {
  far = Awning { ..north_awning(), from: at(30_000, 13_600), to: at(32_800, 13_000) }
  (day, night) = north_feel(after_ten_days(Section { ..as_built(), awnings: [far] }))
  expect day.is_near(45.62, 0.02) and night.is_near(31.93, 0.02)
}

test "a crown that just reaches the end is in the street, and a millimeter further on it isn't" {
  (right_mm, by_day, by_night, night_air) =
    each((8900, 45.45, 31.88, 29.87), (8901, 45.53, 32.2, 30.29))
  simulation = after_ten_days(with_hedge_moved(right_mm))
  (day, night) = north_feel(simulation)
  expect day.is_near(by_day, 0.02) and night.is_near(by_night, 0.02)
  expect (try simulation.summaries(48, 240)[0].night.mean).air_temperature.is_near(night_air, 0.02)
}

test "it shades and reflects alike on each side of that line" {
  var inside = Simulation.new(with_hedge_moved(8900), seville())
  var outside = Simulation.new(with_hedge_moved(8901), seville())
  wanted = run(edit inside, 0, 24)
  for index, hour in run(edit outside, 0, 24) {
    (a, b) = (hour.spots[0], wanted[index].spots[0])
    expect a.sunny_minutes == b.sunny_minutes
    expect a.conditions.exposure.sun.is_near(b.conditions.exposure.sun, 0.01)
    expect a.conditions.exposure.reflections.is_near(b.conditions.exposure.reflections, 0.05)
  }
}
