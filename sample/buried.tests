// A shape that's wholly inside the buildings and the ground is refused.

import /src/fixtures { at }
import /src/geometry { Point }
import /src/section { Awning, Section, Tree }
import /street { Simulation }
import ./seville { as_built, box, north_awning, north_trees, seville }

fn with_crowns(crowns: [List<Point>]) -> Simulation {
  trees = crowns.map(crown => Tree { ..north_trees(), crown })
  Simulation.new(Section { ..as_built(), trees }, seville())
}

fn with_awnings(ends: [(Point, Point)]) -> Simulation {
  awnings = ends.map(((from, to)) => Awning { ..north_awning(), from, to })
  Simulation.new(Section { ..as_built(), awnings }, seville())
}

test "a crown needs some area above the ground" {
  expect with_crowns([box(1000, -3000, 3000, 0)]) fails :crown_is_buried(0)
  expect with_crowns([box(1000, -3000, 3000, 1)]) succeeds

  crown = north_trees().crown
  negated = crown.map(corner => at(corner.x, -corner.z))
  expect with_crowns([crown, negated]) fails :crown_is_buried(1)
}

test "the plain beyond the outline's end is ground" {
  crown: List<Point> = [at(-3000, 11_000), at(-1000, 11_000), at(-1000, 13_000)]
  expect with_crowns([crown]) succeeds
  expect with_crowns([crown.map(corner => at(corner.x, corner.z - 5000))]) fails :crown_is_buried(0)
}

test "an awning that points into the wall is refused" {
  inward = (at(0, 3600), at(-2800, 3000))
  expect with_awnings([inward]) fails :awning_is_buried(0)
  expect with_awnings([(at(0, 3600), at(2800, 3000)), inward]) fails :awning_is_buried(1)
}

test "an awning with any length in the air, or along a surface, is accepted" {
  ends = each(
    (at(1, 3600), at(-2800, 3000)),
    (at(0, 0), at(2500, 0)),
    (at(0, 3000), at(0, 4000)),
    (at(-1000, 3000), at(10_000, 3000)),
  )

  expect with_awnings([ends]) succeeds
}

test "a shape inside a crown is accepted" {
  inner = Tree { ..north_trees(), crown: [at(2000, 5000), at(3000, 6000), at(3000, 5000)] }
  awning = Awning { ..north_awning(), from: at(2000, 4500), to: at(3000, 4500) }
  section = Section { ..as_built(), trees: [north_trees(), inner], awnings: [awning] }
  expect Simulation.new(section, seville()) succeeds
}
