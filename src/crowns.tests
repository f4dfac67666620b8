import ./fixtures { at }
import ./geometry { max_along, ray_scale }

fn box() -> List<Point> { [at(-10, 100), at(10, 100), at(10, 120), at(-10, 120)] }

// This ray is in the box's outline from 100 to 120 along the street.
const slanting = Ray { right: 0, up: 1, along: 1 }

fn is_shaded(first_mm: Int, length_mm: Int, spacing_mm: Int = 1000) -> Bool {
  ExactRow { first_mm, length_mm, spacing_mm }.blocks(box(), at(0, 0), slanting)
}

test "a crown blocks by its side or its end, and by grazing" {
  expect not is_shaded(94, 5) and is_shaded(95, 5)
  expect is_shaded(110, 1)
  expect is_shaded(120, 5) and not is_shaded(121, 5)
}

test "a ray gets through a gap that's just wide enough, however many trees away" {
  trees = each(0, 7, -400_000)
  expect not is_shaded(121 + 25 * trees, 3, 25)
  expect is_shaded(121 + 25 * trees, 4, 25)
}

test "the largest drawing and the flattest ray don't overflow" {
  far = 10_000_000
  corners = [at(-far, far), at(far, far), at(far, 1 - far)]
  ray = Ray { right: each(0, 1, ray_scale), up: ray_scale, along: each(max_along, -max_along) }
  row = ExactRow { first_mm: -far, length_mm: 1, spacing_mm: 2 * far }

  // The upright ray only touches a corner, a whole number of spacings away, which is in a gap.
  expect row.blocks(corners, at(-far, -far), ray) == (ray.right > 0)
}

// A hook, whose corners and edges many of the rays below run through or along.
fn hook() -> List<Point> {
  [at(-2, 2), at(2, 2), at(2, 6), at(-2, 6), at(0, 4), at(0, 5), at(1, 5), at(1, 3), at(-2, 3)]
}

// Walks up the ray in strides so short that it stops on each edge and each end that it meets.
fn walks_into(row: ExactRow, origin: Point, ray: Ray) -> Bool {
  stride = 12
  corners = hook().map(corner => at(stride * corner.x, stride * corner.z))
  edges = List.filled_by(9, i => Edge { from: corners[i], to: corners[(i + 1) % 9] })
  for step in 0..=6 * stride {
    point = at(stride * origin.x + step * ray.right, stride * origin.z + step * ray.up)
    is_inside =
      edges.any(edge => edge.has(point)) or edges.count(edge => edge.is_over(point)) % 2 == 1
    into_crown = (step * ray.along - stride * row.first_mm).floor_mod(stride * row.spacing_mm)
    if is_inside and into_crown <= stride * row.length_mm { return true }
  }

  false
}

test "every small ray is blocked just if a walk along it gets into a crown" {
  ray = Ray { right: each(-2..=2), up: each(1, 2), along: each(0..=3) }
  for origin in [at(0, 0), at(-2, 0), at(1, 1), at(3, 3), at(-1, 4), at(-4, 1)] {
    for first_mm in -3..5 {
      for (length_mm, spacing_mm) in [(1, 2), (1, 4), (2, 7)] {
        row = ExactRow { first_mm, length_mm, spacing_mm }
        expect row.blocks(hook(), origin, ray) == walks_into(row, origin, ray)
      }
    }
  }
}
