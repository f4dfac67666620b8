// Exact geometry in the plane of the cross section. It uses whole millimeters, so that no rounding
// can let a ray slip through the corner between two edges.

// Millimeters. The limit of 10 km keeps every product of two lengths exact.
pub type Coordinate = Int where -10_000_000 <= it <= 10_000_000

// The type has the number too, so that the C header shows it.
pub const max_coordinate: Coordinate = 10_000_000

// A place in the cross section, in millimeters. x runs to the right, and z runs up.
pub data Point { x: Coordinate, z: Coordinate }

pub data Edge { from: Point, to: Point }

pub const ray_scale = 1_000_000_000

// With this, a ray can go 1,000 km along the street for each millimeter in the cross section.
pub const max_along = ray_scale * ray_scale

// A direction that points above the horizon. Only the ratios of its parts matter.
pub data Ray { right: Int, up: Int, along: Int = 0 }
  where -ray_scale <= right <= ray_scale
    and 0 < up <= ray_scale
    and -max_along <= along <= max_along

// Names a point of an edge, as a weighted mean of its ends. Wherever a ray can meet an edge, there
// are whole weights for the place.
pub spec data Weights { from: Int, to: Int }

pub spec fn meets_at(edge: Edge, weights: Weights, origin: Point, ray: Ray) -> Bool {
  right = weights.from * (edge.from.x - origin.x) + weights.to * (edge.to.x - origin.x)
  up = weights.from * (edge.from.z - origin.z) + weights.to * (edge.to.z - origin.z)
  is_on_edge = weights.from >= 0 and weights.to >= 0 and weights.from + weights.to > 0
  is_on_edge and up >= 0 and right * ray.up == up * ray.right
}

// Whether the edge has any point on the ray from `origin`.
pub spec fn meets(edge: Edge, origin: Point, ray: Ray) -> Bool {
  any weights: Weights { meets_at(edge, weights, origin, ray) }
}

// Whether the ray from `origin` crosses or touches this edge.
pub fn Edge.blocks(self, origin: Point, ray: Ray) -> Bool {
  claim result == meets(self, origin, ray)

  from_up = @from.z - origin.z
  to_up = @to.z - origin.z
  from_side = (@from.x - origin.x) * ray.up - from_up * ray.right
  to_side = (@to.x - origin.x) * ray.up - to_up * ray.right

  if from_side == 0 and to_side == 0 {
    prove meets_at(self, Weights { from: 1, to: 0 }, origin, ray) == (from_up >= 0)
    prove meets_at(self, Weights { from: 0, to: 1 }, origin, ray) == (to_up >= 0)
    return from_up >= 0 or to_up >= 0
  }

  if (from_side > 0 and to_side > 0) or (from_side < 0 and to_side < 0) { return false }

  // The edge crosses the ray's line, which counts unless that's behind the origin.
  height = i128(to_side.abs()) * i128(from_up) + i128(from_side.abs()) * i128(to_up)
  spec crossing = Weights { from: to_side.abs(), to: from_side.abs() }
  prove meets_at(self, crossing, origin, ray) == (height >= 0)
  height >= 0
}

spec fn is_just_over_at(edge: Edge, weights: Weights, other: Edge, gap: Int) -> Bool {
  total = weights.from + weights.to
  x = weights.from * edge.from.x + weights.to * edge.to.x
  z = weights.from * edge.from.z + weights.to * edge.to.z
  is_on_edge = weights.from >= 0 and weights.to >= 0 and total > 0
  is_on_edge
    and 2 * x == total * (other.from.x + other.to.x)
    and 0 < 2 * z - total * (other.from.z + other.to.z) < 2 * total * gap
}

// Whether the edge has any point straight above the middle of the other, by less than `gap`.
pub spec fn is_just_over(edge: Edge, other: Edge, gap: Int) -> Bool {
  any weights: Weights { is_just_over_at(edge, weights, other, gap) }
}

// Whether this edge passes straight above the middle of the other, by less than `gap` millimeters.
pub fn Edge.passes_just_over(self, other: Edge, gap: Coordinate) -> Bool {
  claim result == is_just_over(self, other, gap)

  // These are from the other's middle, in half millimeters.
  (x, z) = (other.from.x + other.to.x, other.from.z + other.to.z)
  (from_right, from_up) = (2 * @from.x - x, 2 * @from.z - z)
  (to_right, to_up) = (2 * @to.x - x, 2 * @to.z - z)

  if from_right == 0 and to_right == 0 {
    prove is_just_over_at(self, Weights { from: 1, to: 0 }, other, gap) == (0 < from_up < 2 * gap)
    prove is_just_over_at(self, Weights { from: 0, to: 1 }, other, gap) == (0 < to_up < 2 * gap)

    // An edge that goes through the middle has a point a quarter of a millimeter above it.
    spec barely = Weights { from: (2 * to_up - 1).abs(), to: (2 * from_up - 1).abs() }
    prove if gap > 0 and (from_up > 0) != (to_up > 0) { is_just_over_at(self, barely, other, gap) }
    return gap > 0 and max(from_up, to_up) > 0 and min(from_up, to_up) < 2 * gap
  }

  if (from_right > 0 and to_right > 0) or (from_right < 0 and to_right < 0) { return false }

  height = to_right.abs() * from_up + from_right.abs() * to_up
  spec crossing = Weights { from: to_right.abs(), to: from_right.abs() }
  is_near = 0 < height < 2 * gap * (from_right.abs() + to_right.abs())
  prove is_just_over_at(self, crossing, other, gap) == is_near
  is_near
}

// Positive if the point is to the left of someone who walks along the edge, and 0 if it's in line.
pub fn Edge.side_of(self, point: Point) -> Int {
  (@to.x - @from.x) * (point.z - @from.z) - (@to.z - @from.z) * (point.x - @from.x)
}

// Unlike the rest of this module, this is rounded.
pub fn Edge.length_mm(self) -> F64 { F64(@to.x - @from.x).hypot(F64(@to.z - @from.z)) }

pub fn Edge.is_point(self) -> Bool { @from == @to }

pub fn Edge.has(self, point: Point) -> Bool {
  @side_of(point) == 0
    and min(@from.x, @to.x) <= point.x <= max(@from.x, @to.x)
    and min(@from.z, @to.z) <= point.z <= max(@from.z, @to.z)
}

pub fn Edge.touches(self, other: Edge) -> Bool {
  @has(other.from) or @has(other.to) or other.has(@from) or other.has(@to) or @crosses(other)
}

// Whether each edge passes through the other, away from the ends of both.
pub fn Edge.crosses(self, other: Edge) -> Bool { @separates(other) and other.separates(self) }

fn Edge.separates(self, other: Edge) -> Bool {
  @side_of(other.from).sign() * @side_of(other.to).sign() < 0
}

// Whether the edge passes over the point. Its right end is left out, so that two edges which share
// a corner over the point count as one crossing, or as none or two if they turn back there.
pub fn Edge.is_over(self, point: Point) -> Bool {
  @is_over_middle_of(Edge { from: point, to: point })
}

// The same for the middle of another edge, which can be at half a millimeter.
pub fn Edge.is_over_middle_of(self, other: Edge) -> Bool {
  double_x = other.from.x + other.to.x
  side = @side_of(other.from) + @side_of(other.to)
  if 2 * @from.x <= double_x < 2 * @to.x { return side < 0 }
  2 * @to.x <= double_x < 2 * @from.x and side > 0
}

// Twice the area inside a closed chain of edges, which is negative if it runs clockwise.
pub fn signed_double_area(edges: [Edge]) -> i128 {
  edges.sum(edge => i128(edge.from.x * edge.to.z - edge.to.x * edge.from.z))
}
