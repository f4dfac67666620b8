// Why `ExactRow.blocks` finds just the rays that meet a crown.

part of crowns

spec data Extent { near: Int, far: Int }

// Whether the contact says which extents along the street have the ray on this edge.
spec fn describes(contact: Contact, edge: Edge, origin: Point, ray: Ray) -> Bool {
  every extent: Extent {
    if extent.near <= extent.far {
      describes_extent(contact, edge, origin, ray, extent.near, extent.far)
    }
  }
}

spec fn describes_extent(
  contact: Contact,
  edge: Edge,
  origin: Point,
  ray: Ray,
  near: Int,
  far: Int,
) -> Bool {
  meets_side(edge, origin, ray, near, far) == (contact.first_mm <= far and near <= contact.last_mm)
    and crosses_past(edge, origin, ray, near) == (contact.is_crossing and near <= contact.last_mm)
}

spec fn offset(point: Point, origin: Point, ray: Ray) -> Int {
  (point.x - origin.x) * ray.up - (point.z - origin.z) * ray.right
}

// The ray is on the edge from `first / scale` to `last / scale` of its lengths away.
spec data Reach { first: Int, last: Int, scale: Int }

spec fn runs_along(edge: Edge, origin: Point, ray: Ray) -> Bool {
  offset(edge.from, origin, ray) == 0 and offset(edge.to, origin, ray) == 0
}

spec fn reach_of(edge: Edge, origin: Point, ray: Ray) -> Reach {
  (from_up, to_up) = (edge.from.z - origin.z, edge.to.z - origin.z)
  if runs_along(edge, origin, ray) {
    return Reach { first: max(min(from_up, to_up), 0), last: max(from_up, to_up), scale: ray.up }
  }

  area = ((edge.from.x - origin.x) * to_up - (edge.to.x - origin.x) * from_up).abs()
  scale = offset(edge.from, origin, ray).abs() + offset(edge.to, origin, ray).abs()
  Reach { first: area, last: area, scale }
}

// Each point that's on both the edge and the ray is within the reach.
proof fn is_within_reach(edge: Edge, weights: Weights, origin: Point, ray: Ray, distance: Int) {
  require meets_at(edge, weights, origin, ray)

  spec reach = reach_of(edge, origin, ray)
  spec along = ray.along.abs()
  spec beyond = past(edge, weights, origin, ray, distance)

  claim if beyond >= 0 { distance * reach.scale <= along * reach.last }
  claim if beyond <= 0 { along * reach.first <= distance * reach.scale }
  claim if beyond > 0 { distance * reach.scale < along * reach.last }
  claim if beyond < 0 { along * reach.first < distance * reach.scale }

  (from_up, to_up) = (edge.from.z - origin.z, edge.to.z - origin.z)
  (from_side, to_side) = (offset(edge.from, origin, ray), offset(edge.to, origin, ray))
  up = weights.from * from_up + weights.to * to_up
  whole = (weights.from + weights.to) * ray.up
  if not runs_along(edge, origin, ray) {
    cross = (edge.from.x - origin.x) * to_up - (edge.to.x - origin.x) * from_up
    prove weights.from * from_side + weights.to * to_side == 0
    prove reach.scale == (from_side - to_side).abs()
    prove up * (from_side - to_side) == whole * cross
    prove up * reach.scale == whole * reach.first
  }

  ratios_keep_order(up, whole, reach.last, reach.scale, along, distance)
  ratios_keep_order(-up, whole, -reach.first, reach.scale, along, -distance)
}

// If a/b is at most c/d, then whatever a/b gets to, c/d gets to.
proof fn ratios_keep_order(a: Int, b: Int, c: Int, d: Int, along: Int, distance: Int) {
  require b > 0, d > 0, along >= 0, a * d <= c * b

  claim if distance * b <= a * along { distance * d <= along * c }
  claim if distance * b < a * along { distance * d < along * c }
}

// An extent that overlaps the reach has a point that's on both.
proof fn reach_is_met(edge: Edge, weights: Weights, origin: Point, ray: Ray, near: Int, far: Int) {
  spec reach = reach_of(edge, origin, ray)
  spec along = ray.along.abs()

  require meets_at(edge, weights, origin, ray), near <= far
  require near * reach.scale <= along * reach.last, along * reach.first <= far * reach.scale

  claim meets_side(edge, origin, ray, near, far)

  if along > 0 and reach.first < reach.last {
    (from, to) = (along * (edge.from.z - origin.z), along * (edge.to.z - origin.z))
    target = max(near * ray.up, along * reach.first)
    found = Weights { from: (to - target).abs(), to: (target - from).abs() }
    prove runs_along(edge, origin, ray)
    prove target >= 0 and min(from, to) <= target <= max(from, to) and from != to
    prove near * ray.up <= target <= far * ray.up
    prove found.from * from + found.to * to == target * (found.from + found.to)
    prove found.from * offset(edge.from, origin, ray) + found.to * offset(edge.to, origin, ray) == 0
    prove meets_at(edge, found, origin, ray)
    mul_monotonic(near * ray.up, target, found.from + found.to)
  } else {
    is_within_reach(edge, weights, origin, ray, near)
    is_within_reach(edge, weights, origin, ray, far)
  }
}

proof fn side_is_reach(edge: Edge, origin: Point, ray: Ray, near: Int, far: Int) {
  spec reach = reach_of(edge, origin, ray)
  spec along = ray.along.abs()
  spec gets_to_near = near * reach.scale <= along * reach.last
  spec overlaps = gets_to_near and along * reach.first <= far * reach.scale
  spec is_crossing = is_right(edge.from, origin, ray) != is_right(edge.to, origin, ray)

  require meets(edge, origin, ray), near <= far

  claim meets_side(edge, origin, ray, near, far) == overlaps
  claim crosses_past(edge, origin, ray, near) == (is_crossing and gets_to_near)

  prove every weights: Weights {
    if meets_at(edge, weights, origin, ray) {
      (if past(edge, weights, origin, ray, near) >= 0 { gets_to_near })
        and (if is_crossing and gets_to_near { past(edge, weights, origin, ray, near) >= 0 })
        and (if past(edge, weights, origin, ray, far) <= 0 {
          along * reach.first <= far * reach.scale
        })
        and if overlaps { meets_side(edge, origin, ray, near, far) }
    }
  } by {
    is_within_reach(edge, weights, origin, ray, near)
    is_within_reach(edge, weights, origin, ray, far)
    if overlaps { reach_is_met(edge, weights, origin, ray, near, far) }
  }
}

proof fn rounding_describes(contact: Contact, edge: Edge, origin: Point, ray: Ray) {
  spec reach = reach_of(edge, origin, ray)
  spec along = ray.along.abs()

  require meets(edge, origin, ray)
  require contact.is_crossing
    == (is_right(edge.from, origin, ray) != is_right(edge.to, origin, ray))
  require (contact.first_mm - 1) * reach.scale
    < along * reach.first
    <= contact.first_mm * reach.scale
  require contact.last_mm * reach.scale <= along * reach.last < (contact.last_mm + 1) * reach.scale

  claim describes(contact, edge, origin, ray)

  prove every extent: Extent {
    if extent.near <= extent.far {
      describes_extent(contact, edge, origin, ray, extent.near, extent.far)
    }
  } by {
    side_is_reach(edge, origin, ray, extent.near, extent.far)
  }
}

spec fn ExactRow.begins(self, nth: Nth) -> Int { @first_mm + nth.index * @spacing_mm }

spec fn ExactRow.is_missed(self, corners: [Point], origin: Point, ray: Ray) -> Bool {
  misses_row(corners, @first_mm, @length_mm, @spacing_mm, origin, ray)
}

spec fn from_on(passed: [i128], crown: Int) -> Int { passed.count(other => other >= crown) }

// Whether the first `count` edges have no side on the ray, and `passed` has their crossings.
spec fn ExactRow.has_passed(
  self,
  passed: [i128],
  corners: [Point],
  count: Int,
  origin: Point,
  ray: Ray,
) -> Bool {
  0 <= count <= corners.size
    and every nth: Nth { @has_passed_one(nth, passed, corners, count, origin, ray) }
}

spec fn ExactRow.has_passed_one(
  self,
  nth: Nth,
  passed: [i128],
  corners: [Point],
  count: Int,
  origin: Point,
  ray: Ray,
) -> Bool {
  near = @begins(nth)
  0 <= count <= corners.size
    and from_on(passed, nth.index) == crossings_past(corners, count, origin, ray, near)
    and every i in 0..count {
      not meets_side(edge_of(corners, i), origin, ray, near, near + @length_mm)
    }
}

proof fn a_missed_edge_changes_nothing(
  row: ExactRow,
  passed: [i128],
  corners: [Point],
  index: Int,
  origin: Point,
  ray: Ray,
) {
  require 0 <= index < corners.size, row.has_passed(passed, corners, index, origin, ray)
  require not meets(edge_of(corners, index), origin, ray)

  claim row.has_passed(passed, corners, index + 1, origin, ray)
}

// If any crown has its side on the ray at this edge, the last one that the contact gets to does.
proof fn the_last_crown_decides(
  row: ExactRow,
  passed: [i128],
  corners: [Point],
  index: Int,
  origin: Point,
  ray: Ray,
  contact: Contact,
  crown: i128,
) {
  spec begins = row.begins(Nth { index: crown })
  spec next = if contact.is_crossing { passed + [crown] } else { passed }

  require 0 <= index < corners.size, row.has_passed(passed, corners, index, origin, ray)
  require describes(contact, edge_of(corners, index), origin, ray)
  require begins <= contact.last_mm < begins + row.spacing_mm

  claim if contact.first_mm <= begins + row.length_mm {
    not row.is_missed(corners, origin, ray)
  } else {
    row.has_passed(next, corners, index + 1, origin, ray)
  }

  edge = edge_of(corners, index)
  if contact.first_mm <= begins + row.length_mm {
    use_contact(contact, edge, origin, ray, Extent { near: begins, far: begins + row.length_mm })
    one_crown_is_enough(row, Nth { index: crown }, corners, origin, ray)
  } else {
    prove every nth: Nth {
      row.has_passed_one(nth, next, corners, index + 1, origin, ray)
    } by {
      near = row.begins(nth)
      use_contact(contact, edge, origin, ray, Extent { near, far: near + row.length_mm })
      scaling_keeps_order(nth.index, crown, row.spacing_mm)
      prove row.has_passed_one(nth, passed, corners, index, origin, ray)
      prove not meets_side(edge, origin, ray, near, near + row.length_mm)
      prove crosses_past(edge, origin, ray, near) == (contact.is_crossing and nth.index <= crown)
      prove from_on(next, nth.index)
        == from_on(passed, nth.index) + Int(crosses_past(edge, origin, ray, near))
    }
  }
}

proof fn use_contact(contact: Contact, edge: Edge, origin: Point, ray: Ray, extent: Extent) {
  require describes(contact, edge, origin, ray), extent.near <= extent.far

  claim describes_extent(contact, edge, origin, ray, extent.near, extent.far)
}

proof fn one_crown_is_enough(row: ExactRow, nth: Nth, corners: [Point], origin: Point, ray: Ray) {
  spec near = row.begins(nth)

  claim if row.is_missed(corners, origin, ray) {
    not meets_end(corners, origin, ray, near) and every i in 0..corners.size {
      not meets_side(edge_of(corners, i), origin, ray, near, near + row.length_mm)
    }
  }
}

spec fn ExactRow.has_odd_end(self, passed: [i128]) -> Bool {
  any crown in passed {
    @begins(Nth { index: crown }) >= 0 and from_on(passed, crown) % 2 == 1
  }
}

// Only the crowns just before a crossing have to be tried, since the others have the same counts.
proof fn the_ends_decide(row: ExactRow, passed: [i128], corners: [Point], origin: Point, ray: Ray) {
  require row.has_passed(passed, corners, corners.size, origin, ray)

  claim row.is_missed(corners, origin, ray) == not row.has_odd_end(passed)

  if not row.has_odd_end(passed) {
    prove every nth: Nth {
      row.has_passed_one(nth, passed, corners, corners.size, origin, ray)
        and not meets_end(corners, origin, ray, row.begins(nth))
    } by {
      an_odd_count_has_a_crown(row, passed, nth)
    }
  }
}

proof fn an_odd_count_has_a_crown(row: ExactRow, passed: [i128], nth: Nth) {
  decreases i128.max_value() - nth.index

  claim if row.begins(nth) >= 0 and from_on(passed, nth.index) % 2 == 1 { row.has_odd_end(passed) }

  if nth.index < i128.max_value() and every crown in passed { crown != nth.index } {
    an_odd_count_has_a_crown(row, passed, Nth { index: nth.index + 1 })
  }
}
