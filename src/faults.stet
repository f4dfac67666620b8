// Finds what's wrong with the caller's input, before any physics is done on it.

import ./geometry { Coordinate, Edge, Point, is_just_over, signed_double_area }
import ./ground { Ground }
import ./section { Milliliters, Section, Tree }
import ./weather { Measure, Weather }

// Why a call was refused. Each number is a position in a list, or an hour, and counts from 0.
//
// In C, the kinds are numbered from 0 in this order, and callers rely on those numbers. So a new
// kind goes at the end, and none may be moved or removed.
pub type Fault =
  // The outline doesn't run from its leftmost point to its rightmost.
  | outline_not_left_to_right
  | outline_touches_itself(Size)
  | unknown_material(Size)
  | awning_has_no_length(Size)
  | crown_has_no_area(Size)
  | crown_touches_itself(Size)
  | spot_not_in_open_air(Size)
  | band_limits_not_rising
  | weather_out_of_range(Measure)
  | watering_not_one_for_each_tree
  | watering_out_of_range(Size)
  | hours_not_stepped
  // Two simulations differ in their site, their start, their bands or how many spots they have.
  | not_comparable
  // The first spot that differs between the two isn't at the same point.
  | spot_differs(Size)
  // The first hour whose weather isn't the same in both. The first that was stepped is 0.
  | weather_differs(Size)
  // The beam is above 50 W/m2, and the sun is up in none of the hour's steps.
  | sunshine_at_night
  // It has no area outside the buildings and the ground.
  | crown_is_buried(Size)
  // It has no length outside the buildings and the ground, or along their surface.
  | awning_is_buried(Size)
  // Its length along the street is under 1 mm.
  | crown_has_no_length(Size)
  // These two are for a position that's more than 10 km from 0.
  | tree_position_out_of_range(Size)
  | spot_position_out_of_range(Size)
  | more_positions_than_spots
  | no_spots_listed
  // These two give the number as it was listed for a sidewalk, and not its place in that list.
  | unknown_spot(Int)
  | spot_listed_twice(Size)
  // The first stretch that faces down, is more than 500 mm wide, and has some of the outline less
  // than 50 mm above its middle.
  | roof_too_thin(Size)
  // The first spot that differs between the two is at the same point, but not at the same position.
  | spot_position_differs(Size)

Fault is Shown {
  fn text(self) -> Text {
    match self {
      :outline_not_left_to_right => "the outline must run from its leftmost point to its rightmost"
      :outline_touches_itself(index) => "stretch {index} touches an earlier part of the outline"
      :unknown_material(index) => "stretch {index} names a material that isn't in the list"
      :awning_has_no_length(index) => "awning {index} has no length"
      :crown_has_no_area(index) => "the crown of tree {index} has no area"
      :crown_touches_itself(index) => "the crown of tree {index} touches itself"
      :spot_not_in_open_air(index) => "spot {index} isn't in the open air of the street"
      :band_limits_not_rising => "each heat band's limit must be above the one before"
      :weather_out_of_range(measure) => "the weather's {measure.name} is out of range"
      :watering_not_one_for_each_tree => "the watering must have one amount for each tree, or none"
      :watering_out_of_range(index) => "the watering of tree {index} is out of range"
      :hours_not_stepped => "that isn't a span of the hours that have been stepped"
      :not_comparable => "the two need the same site, start, heat bands and number of spots"
      :spot_differs(index) => "spot {index} isn't at the same point in the two"
      :spot_position_differs(index) =>
        "spot {index} isn't at the same position along the street in the two"
      :weather_differs(hour) => "the two had different weather in hour {hour}"
      :sunshine_at_night =>
        "the weather has sunshine while the sun is down, so check that the start is in UTC"
      :crown_is_buried(index) => "the crown of tree {index} is buried in a building or the ground"
      :awning_is_buried(index) => "awning {index} is buried in a building or the ground"
      :crown_has_no_length(index) => "the crown of tree {index} has a length under 1 mm"
      :tree_position_out_of_range(index) => "the position of tree {index} is more than 10 km from 0"
      :spot_position_out_of_range(index) => "the position of spot {index} is more than 10 km from 0"
      :more_positions_than_spots => "there are more positions than spots"
      :no_spots_listed => "a sidewalk needs at least one spot"
      :unknown_spot(number) => "there is no spot {number}"
      :spot_listed_twice(number) => "spot {number} is listed twice"
      :roof_too_thin(index) => "stretch {index} has less than 50 mm of roof above its middle, so draw a thin roof as an awning"
    }
  }
}

// What's asked of a drawing, but for the rules on what may touch or bury what, which are only
// tested.
pub spec fn is_well_formed(section: Section) -> Bool {
  end = section.outline.last() else return false
  (left, right) = (section.start.x, end.to.x)
  left < right
    and (every stretch in section.outline { left <= stretch.to.x <= right })
    and (every stretch in section.outline { stretch.material < section.materials.size })
    and (every awning in section.awnings { awning.from != awning.to })
    and every spot in section.spots { left < spot.x < right }
}

pub fn check_section(section: Section) fails Fault {
  claim if succeeds { is_well_formed(section) and is_well_placed(section) }

  check_outline(section)
  if section.awnings.find_where(awning => awning.edge().is_point()) is some(index) {
    fail :awning_has_no_length(index)
  }

  for index, tree in section.trees { check_crown(tree, index) }

  if section.spots.find_where(spot => not is_in_open_air(section, spot)) is some(index) {
    fail :spot_not_in_open_air(index)
  }

  // Settling this first keeps the search for buried shapes out of the proof, which is much quicker.
  prove is_well_formed(section)
  check_nothing_is_buried(section)
  check_placing(section)
}

// What's asked of the lengths and the positions along the street.
pub spec fn is_well_placed(section: Section) -> Bool {
  (every tree in section.trees { (tree.length_mm else 1) >= 1 })
    and (every tree in section.trees { -10_000_000 <= tree.position_mm <= 10_000_000 })
    and section.spot_positions_mm.size <= section.spots.size
    and every position in section.spot_positions_mm { -10_000_000 <= position <= 10_000_000 }
}

fn check_placing(section: Section) fails Fault {
  claim succeeds == is_well_placed(section)

  // The reason is true of the tree or the spot that it names.
  claim if fails Fault(fault) {
    match fault {
      :crown_has_no_length(index) => (section.trees[index].length_mm else 1) < 1
      :tree_position_out_of_range(index) => section.trees[index].position_mm.abs() > 10_000_000
      :spot_position_out_of_range(index) =>
        index < section.spots.size and section.spot_positions_mm[index].abs() > 10_000_000
      :more_positions_than_spots => section.spot_positions_mm.size > section.spots.size
      else => false
    }
  }

  for index, tree in section.trees {
    if tree.length_mm is some(length) and length < 1 { fail :crown_has_no_length(index) }
    if Coordinate.of(tree.position_mm) is none { fail :tree_position_out_of_range(index) }
  }

  if section.spot_positions_mm.size > section.spots.size { fail :more_positions_than_spots }
  for index, position in section.spot_positions_mm {
    if Coordinate.of(position) is none { fail :spot_position_out_of_range(index) }
  }
}

// Whether the stretch faces down, is more than 500 mm wide, and has some of the outline less than
// 50 mm above its middle. The air is on its left, so it faces down if it runs from right to left.
pub spec fn is_thin_roof(section: Section, stretch: Int) -> Bool {
  under = stretch_of(section, stretch)
  under.from.x - under.to.x > 500
    and any other in 0..section.outline.size { is_just_over(stretch_of(section, other), under, 50) }
}

spec fn stretch_of(section: Section, index: Int) -> Edge {
  from = section.outline.get(index - 1)?.to else section.start
  Edge { from, to: section.outline.get(index)?.to else from }
}

// No heat passes from one face of the outline to another, so a thin roof's underside would be far
// too cool.
pub fn check_roofs(section: Section) fails Fault {
  claim succeeds == every stretch in 0..section.outline.size { not is_thin_roof(section, stretch) }
  claim if fails Fault(fault) { fault.is_true_of_roofs(section) }

  edges = section.outline_edges()
  for index, under in edges {
    if under.from.x - under.to.x > 500 and edges.any(edge => edge.passes_just_over(under, 50)) {
      fail :roof_too_thin(index)
    }
  }
}

// Whether this names the first thin roof.
pub spec fn Fault.is_true_of_roofs(self, section: Section) -> Bool {
  :roof_too_thin(stretch) = self else return false
  is_thin_roof(section, stretch)
    and every earlier in 0..stretch { not is_thin_roof(section, earlier) }
}

pub spec fn is_good_hour(
  weather: Weather,
  is_day: Bool,
  watering_ml: [Int],
  tree_count: Int,
) -> Bool {
  (every measure: Measure { weather.has_good(measure) })
    and (is_day or weather.direct_normal <= 50.0)
    and (watering_ml.size == 0 or watering_ml.size == tree_count)
    and every amount in watering_ml { 0 <= amount <= 1_000_000_000_000 }
}

// Whether this is really wrong with the hour.
pub spec fn Fault.is_true_of(
  self,
  weather: Weather,
  is_day: Bool,
  watering_ml: [Int],
  tree_count: Int,
) -> Bool {
  match self {
    :weather_out_of_range(measure) => not weather.has_good(measure)
    :watering_not_one_for_each_tree => watering_ml.size != 0 and watering_ml.size != tree_count
    :watering_out_of_range(index) =>
      watering_ml.get(index) is some(amount) and not 0 <= amount <= 1_000_000_000_000
    :sunshine_at_night => not is_day and weather.direct_normal > 50.0
    else => false
  }
}

// W/m2. Real weather files have a little beam just before dawn and just after dusk.
const max_night_beam = 50.0

pub fn check_hour(weather: Weather, is_day: Bool, watering_ml: [Int], tree_count: Size)
    fails Fault {
  claim fails == not is_good_hour(weather, is_day, watering_ml, tree_count)
  claim if fails Fault(fault) { fault.is_true_of(weather, is_day, watering_ml, tree_count) }

  if weather.bad_measure() is some(measure) { fail :weather_out_of_range(measure) }
  if watering_ml.size != 0 and watering_ml.size != tree_count {
    fail :watering_not_one_for_each_tree
  }

  if watering_ml.find_where(amount => Milliliters.of(amount) is none) is some(index) {
    fail :watering_out_of_range(index)
  }

  if not is_day and weather.direct_normal > max_night_beam { fail :sunshine_at_night }
}

fn check_outline(section: Section) fails Fault {
  (left, right) = (section.start.x, section.end().x)
  if left >= right or section.outline.any(stretch => not left <= stretch.to.x <= right) {
    fail :outline_not_left_to_right
  }

  var earlier = List<Edge>()
  for index, stretch in section.outline {
    if stretch.material >= section.materials.size { fail :unknown_material(index) }

    // Drawing tools often repeat a point, which does no harm.
    edge = section.stretch_edge(index)
    if edge.is_point() { continue }

    apart = earlier[..max(earlier.size - 1, 0)]
    if apart.any(other => other.touches(edge)) { fail :outline_touches_itself(index) }

    // The edge just before shares a corner with this one, and may share nothing more.
    if earlier.last() is some(last) and (last.has(edge.to) or edge.has(last.from)) {
      fail :outline_touches_itself(index)
    }

    earlier.push(edge)
  }
}

fn check_crown(tree: Tree, index: Size) fails Fault {
  edges = tree.crown_edges()
  for later in 2..edges.size {
    // The last edge is also next to the first.
    apart = edges[if later == edges.size - 1 { 1 } else { 0 }..later - 1]
    if apart.any(other => other.touches(edges[later])) { fail :crown_touches_itself(index) }
  }

  if signed_double_area(edges) == 0 { fail :crown_has_no_area(index) }
}

fn check_nothing_is_buried(section: Section) fails Fault {
  ground = Ground.new(section)
  for index, awning in section.awnings {
    edge = awning.edge()
    if not (ground.exposes(edge) or ground.runs_along(edge)) { fail :awning_is_buried(index) }
  }

  // All air is joined to the sky, so a crown has some inside it just if an edge runs through some.
  for index, tree in section.trees {
    if not tree.crown_edges().any(edge => ground.exposes(edge)) { fail :crown_is_buried(index) }
  }
}

fn is_in_open_air(section: Section, spot: Point) -> Bool {
  section.start.x < spot.x < section.end().x
    and is_outside(section.outline_edges(), spot)
    and section.trees.all(tree => is_outside(tree.crown_edges(), spot))
    and not section.awnings.any(awning => awning.edge().has(spot))
}

// A point is outside if an even number of edges are between it and the sky.
fn is_outside(edges: [Edge], point: Point) -> Bool {
  not edges.any(edge => edge.has(point)) and edges.count(edge => edge.is_over(point)) % 2 == 0
}

// Whether each number is a spot's, and none repeats.
pub spec fn are_different_spots(numbers: [Int], spot_count: Int) -> Bool {
  every index, number in numbers {
    0 <= number < spot_count and every earlier in 0..index { numbers[earlier] != number }
  }
}

// Whether this is what's wrong with a sidewalk's list, or with the first bad number in it.
pub spec fn Fault.is_true_of_sidewalk(self, spots: [Int], spot_count: Int) -> Bool {
  match self {
    :no_spots_listed => spots.is_empty()
    :unknown_spot(number) => not 0 <= number < spot_count and any index, spot in spots {
      spot == number and are_different_spots(spots[..index], spot_count)
    }
    :spot_listed_twice(number) => any index, spot in spots {
      spot == number
        and spots[..index].has(spot)
        and are_different_spots(spots[..index], spot_count)
    }
    else => false
  }
}

// `spots` lists a sidewalk's spots by number, in a street that has `spot_count`.
pub fn check_sidewalk(spots: [Int], spot_count: Size) fails Fault {
  claim succeeds == (not spots.is_empty() and are_different_spots(spots, spot_count))
  claim if fails Fault(fault) { fault.is_true_of_sidewalk(spots, spot_count) }

  if spots.is_empty() { fail :no_spots_listed }

  var is_listed = List.filled(spot_count, false)
  for index, spot in spots {
    invariant every number, is_in in is_listed { is_in == spots[..index].has(number) }

    if not 0 <= spot < spot_count { fail :unknown_spot(spot) }
    if is_listed[spot] { fail :spot_listed_twice(spot) }
    is_listed[spot] = true
  }
}
