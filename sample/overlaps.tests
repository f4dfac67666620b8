// Of two awnings or two crowns that are drawn in the same place, the later hides the earlier.

import /src/section { Awning, Cover, Section, Tree }
import /street { Simulation }
import ./seville {
  after_ten_days, as_built, north_awning, north_trees, run, separate_trees, seville,
}

// How the north sidewalk feels by day.
fn feel_under(cloths: [Cover]) -> F64 {
  awnings = cloths.map(cloth => Awning { ..north_awning(), cloth })
  day = after_ten_days(Section { ..as_built(), awnings }).summaries(48, 240)[0].day
  (day.mean else panic("no day")).feels_like
}

test "two awnings in one place feel like the later one alone" {
  dark = Cover { albedo: 0.05, transmittance: 0.0, emissivity: 0.9 }
  sheer = Cover { albedo: 0.1, transmittance: 0.7, emissivity: 0.9 }
  (earlier, later, wanted) = each((dark, sheer, 42.75), (sheer, dark, 39.56))
  (both, alone) = (feel_under([earlier, later]), feel_under([later]))
  expect both.is_near(alone, 0.05)
  expect both.is_near(wanted, 0.05) and alone.is_near(wanted, 0.05)
}

fn liters_evaporated(trees: List<Tree>) -> List<F64> {
  var simulation = Simulation.new(Section { ..as_built(), trees }, seville())
  hours = run(edit simulation, 0, 240, trees.size)
  List.filled_by(trees.size, row => F64(hours.sum(hour => hour.trees[row].evaporated_ml)) / 1000.0)
}

test "of two crowns in one place, only the later uses water, and as much as it does alone" {
  both = liters_evaporated([north_trees(), north_trees()])
  alone = liters_evaporated([north_trees()])
  expect both[0] == 0.0
  expect both[1].floor() == 1981.0 and alone[0].floor() == 1981.0
}

test "a hidden crown is uncovered as the later row's gaps open" {
  var earlier = 0.0
  for length_mm in [5999, 5000, 3000, 1] {
    both = liters_evaporated([north_trees(), Tree { ..north_trees(), length_mm }])
    expect both[0] > earlier and (length_mm < 5999 or both[0] < 5.0)
    earlier = both[0]
  }
}

test "separate trees inside a hedge get no light, and use no water" {
  both = liters_evaporated([separate_trees(6000), north_trees()])
  expect both[0] == 0.0 and both[1].floor() == 1981.0
}
