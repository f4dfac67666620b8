// Finds out, exactly, whether a ray meets any of a row's separate crowns.
//
// Distances along the street are in millimeters from the ray's origin, and grow the way it's going.

part proofs/crowns

import ./geometry { Edge, Point, Ray, Weights, meets, meets_at }

// A row with gaps, as one ray meets it. Its crowns repeat forever, both ways, and one of them has
// its nearer end at `first_mm`. For all but a spot's direct sun, mesh.stet's `MeanRow` is enough.
pub data ExactRow { first_mm: Int, length_mm: Int, spacing_mm: Int }
  where 0 < length_mm < spacing_mm

// Names one crown of a row, however far away it is.
pub spec data Nth { index: Int }

// Whether the ray has no point in common with any of the row's crowns. From outside, it first meets
// a crown at its side or at its nearer end.
pub spec fn misses_row(
  corners: [Point],
  first_mm: Int,
  length_mm: Int,
  spacing_mm: Int,
  origin: Point,
  ray: Ray,
) -> Bool {
  every nth: Nth {
    near = first_mm + nth.index * spacing_mm
    not meets_end(corners, origin, ray, near) and every i in 0..corners.size {
      not meets_side(edge_of(corners, i), origin, ray, near, near + length_mm)
    }
  }
}

spec fn edge_of(corners: [Point], index: Int) -> Edge {
  require 0 <= index < corners.size

  Edge { from: corners[index], to: corners[(index + 1) % corners.size] }
}

// For a point of the edge that's on the ray: positive if it's past that distance along the street,
// and negative if it's short of it.
spec fn past(edge: Edge, weights: Weights, origin: Point, ray: Ray, distance: Int) -> Int {
  up = weights.from * (edge.from.z - origin.z) + weights.to * (edge.to.z - origin.z)
  up * ray.along.abs() - distance * (weights.from + weights.to) * ray.up
}

// Whether the ray touches the strip that the edge sweeps out from `near` to `far`.
spec fn meets_side(edge: Edge, origin: Point, ray: Ray, near: Int, far: Int) -> Bool {
  any weights: Weights {
    meets_at(edge, weights, origin, ray)
      and past(edge, weights, origin, ray, near) >= 0
      and past(edge, weights, origin, ray, far) <= 0
  }
}

// Whether the ray gets to that distance inside the outline. It does if it has an odd number of
// edges still to cross.
spec fn meets_end(corners: [Point], origin: Point, ray: Ray, distance: Int) -> Bool {
  distance >= 0 and crossings_past(corners, corners.size, origin, ray, distance) % 2 == 1
}

// Counts them among the first `count` edges.
spec fn crossings_past(
  corners: [Point],
  count: Int,
  origin: Point,
  ray: Ray,
  distance: Int,
) -> Int {
  if not 0 < count <= corners.size { return 0 }
  crossings_past(corners, count - 1, origin, ray, distance)
    + Int(crosses_past(edge_of(corners, count - 1), origin, ray, distance))
}

// A corner that's on the ray counts as left of it, so it's crossed once if the outline goes
// through.
spec fn crosses_past(edge: Edge, origin: Point, ray: Ray, distance: Int) -> Bool {
  is_right(edge.from, origin, ray) != is_right(edge.to, origin, ray) and any weights: Weights {
    meets_at(edge, weights, origin, ray) and past(edge, weights, origin, ray, distance) >= 0
  }
}

spec fn is_right(point: Point, origin: Point, ray: Ray) -> Bool {
  (point.x - origin.x) * ray.up > (point.z - origin.z) * ray.right
}

// Whether the ray from `origin` passes through or grazes a crown with these corners.
pub fn ExactRow.blocks(self, corners: [Point], origin: Point, ray: Ray) -> Bool {
  claim result == not misses_row(corners, @first_mm, @length_mm, @spacing_mm, origin, ray)

  // For each place where the ray crosses the outline in a gap, the crown before that gap.
  var passed = List<i128>()
  for index, from in corners {
    // No side so far is on the ray, and `passed` counts the crossings beyond each crown's end.
    invariant @has_passed(passed, corners, index, origin, ray)

    edge = Edge { from, to: corners[if index + 1 == corners.size { 0 } else { index + 1 }] }
    if not edge.blocks(origin, ray) {
      proof a_missed_edge_changes_nothing(self, passed, corners, index, origin, ray)
      continue
    }

    contact = Contact.new(edge, origin, ray)
    crown = (contact.last_mm - @first_mm).floor_div(@spacing_mm)
    proof the_last_crown_decides(self, passed, corners, index, origin, ray, contact, crown)
    if contact.first_mm <= @near_end(crown) + @length_mm { return true }
    if contact.is_crossing { passed.push(crown) }
  }

  proof the_ends_decide(self, passed, corners, origin, ray)
  passed.any(crown => @near_end(crown) >= 0 and passed.count(other => other >= crown) % 2 == 1)
}

fn ExactRow.near_end(self, crown: i128) -> i128 { @first_mm + crown * @spacing_mm }

// How far along the street a ray is when it meets an edge. Crowns begin and end at whole
// millimeters, so nothing is lost by rounding the first point up and the last one down.
data Contact { first_mm: i128, last_mm: i128, is_crossing: Bool }

// The edge has to block the ray.
fn Contact.new(edge: Edge, origin: Point, ray: Ray) -> Contact {
  proved require meets(edge, origin, ray)

  claim describes(result, edge, origin, ray) by { rounding_describes(result, edge, origin, ray) }

  (from_right, from_up) = (edge.from.x - origin.x, edge.from.z - origin.z)
  (to_right, to_up) = (edge.to.x - origin.x, edge.to.z - origin.z)
  from_side = from_right * ray.up - from_up * ray.right
  to_side = to_right * ray.up - to_up * ray.right

  // The two points are this many of the ray's lengths away, over `scale`. They only differ if the
  // ray runs along the edge.
  (first, last, scale) = if from_side == 0 and to_side == 0 {
    (max(min(from_up, to_up), 0), max(from_up, to_up), ray.up)
  } else {
    area = (from_right * to_up - to_right * from_up).abs()
    (area, area, from_side.abs() + to_side.abs())
  }

  along = i128(ray.along.abs())
  Contact {
    first_mm: (along * first + scale - 1) / scale,
    last_mm: along * last / scale,
    is_crossing: (from_side > 0) != (to_side > 0),
  }
}
