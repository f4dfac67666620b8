// Exact geometry in the plane of the cross section. It uses whole millimeters, so that no rounding
// can let a ray slip through the corner between two edges.

// Millimeters. The limit of 10 km keeps every product of two lengths exact.
pub type Coordinate = Int where -10_000_000 <= it <= 10_000_000

// A place in the cross section, in millimeters. x runs to the right, and z runs up.
pub data Point { x: Coordinate, z: Coordinate }

pub data Edge { from: Point, to: Point }

pub const ray_scale = 1_000_000_000

// A direction that points above the horizon. Only the ratio of its two parts matters.
pub data Ray { right: Int, up: Int } where -ray_scale <= right <= ray_scale and 0 < up <= ray_scale

// Names a point of an edge, as a weighted mean of its ends. Wherever a ray can meet an edge, there
// are whole weights for the place.
pub spec data Weights { from: Int, to: Int }

pub spec fn meets_at(edge: Edge, weights: Weights, origin: Point, ray: Ray) -> Bool {
  right = weights.from * (edge.from.x - origin.x) + weights.to * (edge.to.x - origin.x)
  up = weights.from * (edge.from.z - origin.z) + weights.to * (edge.to.z - origin.z)
  is_on_edge = weights.from >= 0 and weights.to >= 0 and weights.from + weights.to > 0
  is_on_edge and up >= 0 and right * ray.up == up * ray.right
}

// Whether the edge has any point on the ray from `origin`.
pub spec fn meets(edge: Edge, origin: Point, ray: Ray) -> Bool {
  any weights: Weights { meets_at(edge, weights, origin, ray) }
}

// Whether the ray from `origin` crosses or touches this edge.
pub fn Edge.blocks(self, origin: Point, ray: Ray) -> Bool {
  claim result == meets(self, origin, ray)

  from_up = @from.z - origin.z
  to_up = @to.z - origin.z
  from_side = (@from.x - origin.x) * ray.up - from_up * ray.right
  to_side = (@to.x - origin.x) * ray.up - to_up * ray.right

  if from_side == 0 and to_side == 0 {
    prove meets_at(self, Weights { from: 1, to: 0 }, origin, ray) == (from_up >= 0)
    prove meets_at(self, Weights { from: 0, to: 1 }, origin, ray) == (to_up >= 0)
    return from_up >= 0 or to_up >= 0
  }

  if (from_side > 0 and to_side > 0) or (from_side < 0 and to_side < 0) { return false }

  // The edge crosses the ray's line, which counts unless that's behind the origin.
  height = i128(to_side.abs()) * i128(from_up) + i128(from_side.abs()) * i128(to_up)
  spec crossing = Weights { from: to_side.abs(), to: from_side.abs() }
  prove meets_at(self, crossing, origin, ray) == (height >= 0)
  height >= 0
}
