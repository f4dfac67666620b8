// Of two awnings or two crowns that are drawn in the same place, the later hides the earlier.

import /src/section { Awning, Cover, Section, Tree }
import ./seville { Run, as_built, north_awning, north_trees, separate_trees }

fn with_cloths(cloths: [Cover]) -> Section {
  Section { ..as_built(), awnings: cloths.map(cloth => Awning { ..north_awning(), cloth }) }
}

test "two awnings in one place feel like the later one alone" {
  dark = Cover { albedo: 0.05, transmittance: 0.0, emissivity: 0.9 }
  sheer = Cover { albedo: 0.1, transmittance: 0.7, emissivity: 0.9 }
  (earlier, later, wanted) = each((dark, sheer, 42.75), (sheer, dark, 39.56))
  both = Run(with_cloths([earlier, later])).north_feel().day
  alone = Run(with_cloths([later])).north_feel().day
  expect both.is_near(alone, 0.05)
  expect both.is_near(wanted, 0.05) and alone.is_near(wanted, 0.05)
}

fn with_rows(trees: List<Tree>) -> Section { Section { ..as_built(), trees } }

test "of two crowns in one place, only the later uses water, and as much as it does alone" {
  both = Run(with_rows([north_trees(), north_trees()]))
  alone = Run(with_rows([north_trees()]))
  expect both.liters(0) == 0.0
  expect both.liters(1).floor() == 1981.0 and alone.liters(0).floor() == 1981.0
}

test "a hidden crown is uncovered as the later row's gaps open" {
  var earlier = 0.0
  for length_mm in [5999, 5000, 3000, 1] {
    both = Run(with_rows([north_trees(), Tree { ..north_trees(), length_mm }]))
    expect both.liters(0) > earlier and (length_mm < 5999 or both.liters(0) < 5.0)
    earlier = both.liters(0)
  }
}

test "separate trees inside a hedge get no light, and use no water" {
  both = Run(with_rows([separate_trees(6000), north_trees()]))
  expect both.liters(0) == 0.0 and both.liters(1).floor() == 1981.0
}
