fn at(x: Coordinate, z: Coordinate) -> Point { Point { x, z } }

fn edge(x1: Coordinate, z1: Coordinate, x2: Coordinate, z2: Coordinate) -> Edge {
  Edge { from: at(x1, z1), to: at(x2, z2) }
}

fn is_open(edges: [Edge], origin: Point, ray: Ray) -> Bool {
  not edges.any(side => side.blocks(origin, ray))
}

const straight_up = Ray { right: 0, up: 1 }

test "a wall blocks a low ray, and one that just touches its top" {
  wall = [edge(1000, 0, 1000, 1000)]
  expect not is_open(wall, at(0, 0), Ray { right: 2, up: 1 })
  expect not is_open(wall, at(0, 0), Ray { right: 1, up: 1 })
  expect is_open(wall, at(0, 0), Ray { right: ray_scale - 1, up: ray_scale })
  expect is_open(wall, at(0, 0), Ray { right: -2, up: 1 })
}

test "what's behind the origin blocks nothing" {
  expect is_open([edge(-5, -1, 5, -1), edge(0, -9, 0, -2)], at(0, 0), straight_up)
}

test "a ray can't slip through a corner, or along an edge" {
  expect not is_open([edge(-5, 5, 0, 9), edge(0, 9, 5, 5)], at(0, 0), straight_up)
  expect not is_open([edge(0, 5, 0, 9)], at(0, 0), straight_up)
}

test "the largest drawing doesn't overflow" {
  far = 10_000_000
  top = [edge(-far, far, far, far)]
  expect not is_open(top, at(far, -far), Ray { right: -ray_scale, up: ray_scale })
  expect is_open(top, at(far, -far), Ray { right: ray_scale, up: ray_scale })
}

test "edges that are in line only touch if they meet" {
  expect not edge(0, 0, 3, 0).touches(edge(4, 0, 9, 0))
  expect edge(0, 0, 4, 0).touches(edge(4, 0, 9, 0))
}
