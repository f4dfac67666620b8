// Shapes that lie along something.

import /src/fixtures { at, awning, hot_day, tree }
import /src/geometry { Point }
import /src/section { Awning, Cover, Tree }
import /street { Hour, Setup, Simulation }
import ./equator { equator, with_tree }

type Backing = left_wall | road | right_wall | crown_top | crown_bottom

// The canyon's tree is 3 m to 8 m up.
fn Backing.point(self, along_mm: Int, away_mm: Int) -> Point {
  match self {
    :left_wall => at(away_mm, along_mm)
    :road => at(along_mm, away_mm)
    :right_wall => at(10_000 - away_mm, along_mm)
    :crown_top => at(along_mm, 8000 + away_mm)
    :crown_bottom => at(along_mm, 3000 - away_mm)
  }
}

type Reach = Int where 1000 <= it <= 4500

// A cloth, or a hedge 400 mm thick, which lies along something.
data Lining { backing: Backing, is_hedge: Bool, cover: Cover, before_mm: Reach, after_mm: Reach }

// The hour before noon, when the lining is this far from its backing.
fn Lining.hour(self, gap_mm: Int) -> Hour {
  var section = with_tree(500_000)
  from = @backing.point(5000 - @before_mm, gap_mm)
  if @is_hedge {
    hedge = tree(from, @backing.point(5000 + @after_mm, gap_mm + 400))
    section.trees.push(Tree { ..hedge, foliage: @cover })
  } else {
    cloth = awning(from, @backing.point(5000 + @after_mm, gap_mm))
    section.awnings.push(Awning { ..cloth, cloth: @cover })
  }

  start_unix_seconds = equator().start_unix_seconds + 10 * 3600
  var simulation = Simulation.new(section, Setup { ..equator(), start_unix_seconds })
  _ = simulation.step(hot_day(), [])
  simulation.step(hot_day(), [])
}

test "a shape that touches another acts as it does from a millimeter away" (
  lining: Lining,
  overlaps: Bool,
) {
  // A cloth that's sunk into something is out of sight, but a hedge is still there.
  (touching, apart) =
    (lining.hour(if lining.is_hedge and overlaps { -1 } else { 0 }), lining.hour(1))

  // About 8,500 W of sunlight come in for each meter of street.
  expect touching.budget.sunlight_out.is_near(apart.budget.sunlight_out, 10.0)
  expect touching.budget.infrared_out.is_near(apart.budget.infrared_out, 10.0)
  expect touching.budget.stored.is_near(apart.budget.stored, 10.0)
  expect touching.budget.evaporation.is_near(apart.budget.evaporation, 10.0)

  // A spot has 720 lines of sight, each worth up to 1 W/m2, and each end can move across one.
  (found, wanted) = (touching.spots[0].conditions, apart.spots[0].conditions)
  expect found.exposure.reflections.is_near(wanted.exposure.reflections, 2.0)
  expect found.exposure.warm_surfaces.is_near(wanted.exposure.warm_surfaces, 2.0)
  expect found.air_temperature.is_near(wanted.air_temperature, 0.01)
}
