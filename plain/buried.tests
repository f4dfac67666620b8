// Holds the refusal of buried shapes to a plain model, which clips polygons and walks along lines.
//
// Everything is drawn on a grid from -2 to 2, so that shapes often touch the outline or lie on it.

import random { Rng }
import /src/checks/design { check_layout }
import /src/fixtures { at, awning, outline, tree }
import /src/geometry { Point }
import /src/section { Section, Tree }

data Place { x: F64, z: F64 }

fn places(points: [Point], scale: Int = 1) -> List<Place> {
  points.map(point => Place { x: F64(scale * point.x), z: F64(scale * point.z) })
}

// The corners of all that's solid, with the plains reaching well past the grid.
fn ground_under(points: [Point]) -> List<Point> {
  points + [at(9, points[points.size - 1].z), at(9, -9), at(-9, -9), at(-9, points[0].z)]
}

// Twice the area of the triangle, which is negative if it runs clockwise.
fn turn(a: Place, b: Place, c: Place) -> F64 {
  (a.x - c.x) * (b.z - c.z) - (a.z - c.z) * (b.x - c.x)
}

fn area(corners: [Place]) -> F64 {
  var sum = 0.0
  for index in 2..corners.size { sum += turn(corners[0], corners[index - 1], corners[index]) }
  sum.abs() / 2.0
}

// The part of the polygon that's to the left of the line from a to b, by Sutherland and Hodgman.
fn clip(corners: [Place], a: Place, b: Place) -> List<Place> {
  var kept = List<Place>()
  for index, from in corners {
    to = corners[(index + 1) % corners.size]
    (before, after) = (turn(a, b, from), turn(a, b, to))
    if before >= 0.0 { kept.push(from) }
    if before * after < 0.0 {
      share = before / (before - after)
      kept.push(Place { x: from.x + share * (to.x - from.x), z: from.z + share * (to.z - from.z) })
    }
  }

  kept
}

// The crown is a fan of triangles, in which those that turn the other way are taken off.
fn area_in_air(crown: [Place], ground: [Place]) -> F64 {
  var buried = 0.0
  for index in 2..crown.size {
    (a, b, c) = (crown[0], crown[index - 1], crown[index])
    if turn(a, b, c) > 0.0 { buried += area(clip(clip(clip(ground, a, b), b, c), c, a)) }
    if turn(a, b, c) < 0.0 { buried -= area(clip(clip(clip(ground, a, c), c, b), b, a)) }
  }

  area(crown) - buried.abs()
}

// Whether the ground goes all the way around the place, and doesn't touch it.
fn is_underground(place: Place, ground: [Place]) -> Bool {
  var angle = 0.0
  for index, from in ground {
    to = ground[(index + 1) % ground.size]
    dot = (from.x - place.x) * (to.x - place.x) + (from.z - place.z) * (to.z - place.z)
    if turn(from, to, place) == 0.0 and dot <= 0.0 { return false }
    angle += turn(from, to, place).atan2(dot)
  }

  angle.abs() > 1.0
}

// Two lines on the grid meet at a share of the way along whose denominator is at most 32. So this
// prime number of steps never lands on such a point, and never passes over two.
const steps = 1031

fn is_all_underground(from: Point, to: Point, ground: [Point]) -> Bool {
  corners = places(ground, steps)
  for step in 1..steps {
    (x, z) = ((steps - step) * from.x + step * to.x, (steps - step) * from.z + step * to.z)
    if not is_underground(Place { x: F64(x), z: F64(z) }, corners) { return false }
  }

  true
}

fn random_points(edit rng: Rng, count: Size) -> List<Point> {
  var points = List<Point>()
  for _ in 0..count { points.push(at(rng.below(5) - 2, rng.below(5) - 2)) }
  points
}

fn random_outline(edit rng: Rng) -> List<Point> {
  count = 2 + rng.below(6)
  loop {
    points = random_points(edit rng, count)
    check_layout(outline(points)) catch _ { continue }
    return points
  }
}

// The grid's squares are 1 mm wide, or so wide that it fills the largest drawing.
fn scaled(points: [Point], is_largest: Bool) -> List<Point> {
  scale = if is_largest { 5_000_000 } else { 1 }
  points.map(point => at(scale * point.x, scale * point.z))
}

test "an awning is refused just if every step along it is underground" (
  seed: u64,
  is_largest: Bool,
) {
  var rng = random.new(seed)
  points = random_outline(edit rng)
  for _ in 0..30 {
    ends = random_points(edit rng, 2)
    if ends[0] == ends[1] { continue }

    drawn = scaled(ends, is_largest)
    section = Section {
      ..outline(scaled(points, is_largest)),
      awnings: [awning(drawn[0], drawn[1])],
    }

    if is_all_underground(ends[0], ends[1], ground_under(points)) {
      expect check_layout(section) fails :awning_is_buried(0)
    } else {
      expect check_layout(section) succeeds
    }
  }
}

test "a crown is refused just if the ground covers all of its area" (seed: u64, is_largest: Bool) {
  var rng = random.new(seed)
  points = random_outline(edit rng)
  for attempt in 0..300 {
    crown = random_points(edit rng, 3 + attempt % 3)
    planted = Tree { ..tree(at(0, 0), at(1, 1)), crown: scaled(crown, is_largest) }
    section = Section { ..outline(scaled(points, is_largest)), trees: [planted] }

    // A crown that isn't a simple shape is refused even where it's clear of the ground.
    clear = Section { ..outline([at(-9, -9), at(9, -9)]), trees: [Tree { ..planted, crown }] }
    check_layout(clear) catch _ { continue }

    if area_in_air(places(crown), places(ground_under(points))) < 1e-9 {
      expect check_layout(section) fails :crown_is_buried(0)
    } else {
      expect check_layout(section) succeeds
    }
  }
}
