// Finds what's wrong with a drawing and its heat bands, before any physics is done on them.

import /src/bands { Bands }
import /src/faults { Fault }
import /src/geometry { Coordinate, Edge, Point, is_just_over, signed_double_area }
import /src/ground { Ground }
import /src/person { Finite }
import /src/section { Section, Tree }

// Makes every check, and returns the bands. Callers see the first fault, so the order matters.
pub fn check_design(section: Section, band_limits: [Finite]) -> Bands fails Fault {
  check_layout(section)
  bands = Bands.of(band_limits) else fail :band_limits_not_rising

  // A thin roof makes sense, and is only more than the model can do. So it's named after all that
  // makes no sense, even in the bands.
  check_roofs(section)
  bands
}

// What's asked of a drawing, but for the rules on what may touch or bury what, which are only
// tested.
pub spec fn is_well_formed(section: Section) -> Bool {
  end = section.outline.last() else return false
  (left, right) = (section.start.x, end.to.x)
  left < right
    and (every stretch in section.outline { left <= stretch.to.x <= right })
    and (every stretch in section.outline { stretch.material < section.materials.size })
    and (every awning in section.awnings { awning.from != awning.to })
    and every spot in section.spots { left < spot.x < right }
}

// Whether the shapes and the spots make sense where they are. It doesn't look for thin roofs.
pub fn check_layout(section: Section) fails Fault {
  claim if succeeds { is_well_formed(section) and is_well_placed(section) }

  check_outline(section)
  if section.awnings.find_where(awning => awning.edge().is_point()) is some(index) {
    fail :awning_has_no_length(index)
  }

  for index, tree in section.trees { check_crown(tree, index) }

  if section.spots.find_where(spot => not is_in_open_air(section, spot)) is some(index) {
    fail :spot_not_in_open_air(index)
  }

  // Settling this first keeps the search for buried shapes out of the proof, which is much quicker.
  prove is_well_formed(section)
  check_nothing_is_buried(section)
  check_placing(section)
}

fn check_outline(section: Section) fails Fault {
  (left, right) = (section.start.x, section.end().x)
  if left >= right or section.outline.any(stretch => not left <= stretch.to.x <= right) {
    fail :outline_not_left_to_right
  }

  var earlier = List<Edge>()
  for index, stretch in section.outline {
    if stretch.material >= section.materials.size { fail :unknown_material(index) }

    // Drawing tools often repeat a point, which does no harm.
    edge = section.stretch_edge(index)
    if edge.is_point() { continue }

    apart = earlier[..max(earlier.size - 1, 0)]
    if apart.any(other => other.touches(edge)) { fail :outline_touches_itself(index) }

    // The edge just before shares a corner with this one, and may share nothing more.
    if earlier.last() is some(last) and (last.has(edge.to) or edge.has(last.from)) {
      fail :outline_touches_itself(index)
    }

    earlier.push(edge)
  }
}

fn check_crown(tree: Tree, index: Size) fails Fault {
  edges = tree.crown_edges()
  for later in 2..edges.size {
    // The last edge is also next to the first.
    apart = edges[if later == edges.size - 1 { 1 } else { 0 }..later - 1]
    if apart.any(other => other.touches(edges[later])) { fail :crown_touches_itself(index) }
  }

  if signed_double_area(edges) == 0 { fail :crown_has_no_area(index) }
}

fn is_in_open_air(section: Section, spot: Point) -> Bool {
  section.start.x < spot.x < section.end().x
    and is_clear_of(section.outline_edges(), spot)
    and section.trees.all(tree => is_clear_of(tree.crown_edges(), spot))
    and not section.awnings.any(awning => awning.edge().has(spot))
}

// A point is clear of a shape if it's on no edge, and an even number of them are between it and the
// sky.
fn is_clear_of(edges: [Edge], point: Point) -> Bool {
  not edges.any(edge => edge.has(point)) and edges.count(edge => edge.is_over(point)) % 2 == 0
}

fn check_nothing_is_buried(section: Section) fails Fault {
  ground = Ground.new(section)
  for index, awning in section.awnings {
    edge = awning.edge()
    if not (ground.exposes(edge) or ground.runs_along(edge)) { fail :awning_is_buried(index) }
  }

  // All air is joined to the sky, so a crown has some inside it just if an edge runs through some.
  for index, tree in section.trees {
    if not tree.crown_edges().any(edge => ground.exposes(edge)) { fail :crown_is_buried(index) }
  }
}

// What's asked of the lengths and the positions along the street.
pub spec fn is_well_placed(section: Section) -> Bool {
  (every tree in section.trees { (tree.length_mm else 1) >= 1 })
    and (every tree in section.trees { -10_000_000 <= tree.position_mm <= 10_000_000 })
    and section.spot_positions_mm.size <= section.spots.size
    and every position in section.spot_positions_mm { -10_000_000 <= position <= 10_000_000 }
}

fn check_placing(section: Section) fails Fault {
  claim succeeds == is_well_placed(section)

  // The reason is true of the tree or the spot that it names.
  claim if fails Fault(fault) {
    match fault {
      :crown_has_no_length(index) => (section.trees[index].length_mm else 1) < 1
      :tree_position_out_of_range(index) => section.trees[index].position_mm.abs() > 10_000_000
      :spot_position_out_of_range(index) =>
        index < section.spots.size and section.spot_positions_mm[index].abs() > 10_000_000
      :more_positions_than_spots => section.spot_positions_mm.size > section.spots.size
      else => false
    }
  }

  for index, tree in section.trees {
    if tree.length_mm is some(length) and length < 1 { fail :crown_has_no_length(index) }
    if Coordinate.of(tree.position_mm) is none { fail :tree_position_out_of_range(index) }
  }

  if section.spot_positions_mm.size > section.spots.size { fail :more_positions_than_spots }
  for index, position in section.spot_positions_mm {
    if Coordinate.of(position) is none { fail :spot_position_out_of_range(index) }
  }
}

// Whether the stretch faces down, is more than 500 mm wide, and has some of the outline less than
// 50 mm above its middle. The air is on its left, so it faces down if it runs from right to left.
pub spec fn is_thin_roof(section: Section, stretch: Int) -> Bool {
  under = stretch_of(section, stretch)
  under.from.x - under.to.x > 500
    and any other in 0..section.outline.size { is_just_over(stretch_of(section, other), under, 50) }
}

spec fn stretch_of(section: Section, index: Int) -> Edge {
  from = section.outline.get(index - 1)?.to else section.start
  Edge { from, to: section.outline.get(index)?.to else from }
}

// No heat passes from one face of the outline to another, so a thin roof's underside would be far
// too cool.
fn check_roofs(section: Section) fails Fault {
  claim succeeds == every stretch in 0..section.outline.size { not is_thin_roof(section, stretch) }
  claim if fails Fault(fault) { is_true_of_roofs(fault, section) }

  edges = section.outline_edges()
  for index, under in edges {
    if under.from.x - under.to.x > 500 and edges.any(edge => edge.passes_just_over(under, 50)) {
      fail :roof_too_thin(index)
    }
  }
}

// Whether this names the first thin roof.
pub spec fn is_true_of_roofs(fault: Fault, section: Section) -> Bool {
  :roof_too_thin(stretch) = fault else return false
  is_thin_roof(section, stretch)
    and every earlier in 0..stretch { not is_thin_roof(section, earlier) }
}
