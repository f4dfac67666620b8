// The reasons for refusing a call. The checks that find them are in checks/.

import ./weather { Measure }

// Why a call was refused. Each number is a position in a list, or an hour, and counts from 0.
//
// In C, the kinds are numbered from 0 in this order, and callers rely on those numbers. So a new
// kind goes at the end, and none may be moved or removed.
pub type Fault =
  // The outline doesn't run from its leftmost point to its rightmost.
  | outline_not_left_to_right
  | outline_touches_itself(Size)
  | unknown_material(Size)
  | awning_has_no_length(Size)
  | crown_has_no_area(Size)
  | crown_touches_itself(Size)
  | spot_not_in_open_air(Size)
  | band_limits_not_rising
  | weather_out_of_range(Measure)
  | watering_not_one_for_each_tree
  | watering_out_of_range(Size)
  | hours_not_stepped
  // Two simulations differ in their site, their start, their bands or how many spots they have.
  | not_comparable
  // The first spot that differs between the two isn't at the same point.
  | spot_differs(Size)
  // The first hour whose weather isn't the same in both. The first that was stepped is 0.
  | weather_differs(Size)
  // The beam is above 50 W/m2, and the sun is up in none of the hour's steps.
  | sunshine_at_night
  // It has no area outside the buildings and the ground.
  | crown_is_buried(Size)
  // It has no length outside the buildings and the ground, or along their surface.
  | awning_is_buried(Size)
  // Its length along the street is under 1 mm.
  | crown_has_no_length(Size)
  // These two are for a position that's more than 10 km from 0.
  | tree_position_out_of_range(Size)
  | spot_position_out_of_range(Size)
  | more_positions_than_spots
  | no_spots_listed
  // These two give the number as it was listed for a sidewalk, and not its place in that list.
  | unknown_spot(Int)
  | spot_listed_twice(Size)
  // The first stretch that faces down, is more than 500 mm wide, and has some of the outline less
  // than 50 mm above its middle.
  | roof_too_thin(Size)
  // The first spot that differs between the two is at the same point, but not at the same position.
  | spot_position_differs(Size)

Fault is Shown {
  fn text(self) -> Text {
    match self {
      :outline_not_left_to_right => "the outline must run from its leftmost point to its rightmost"
      :outline_touches_itself(index) => "stretch {index} touches an earlier part of the outline"
      :unknown_material(index) => "stretch {index} names a material that isn't in the list"
      :awning_has_no_length(index) => "awning {index} has no length"
      :crown_has_no_area(index) => "the crown of tree {index} has no area"
      :crown_touches_itself(index) => "the crown of tree {index} touches itself"
      :spot_not_in_open_air(index) => "spot {index} isn't in the open air of the street"
      :band_limits_not_rising => "each heat band's limit must be above the one before"
      :weather_out_of_range(measure) => "the weather's {measure.name} is out of range"
      :watering_not_one_for_each_tree => "the watering must have one amount for each tree, or none"
      :watering_out_of_range(index) => "the watering of tree {index} is out of range"
      :hours_not_stepped => "that isn't a span of the hours that have been stepped"
      :not_comparable => "the two need the same site, start, heat bands and number of spots"
      :spot_differs(index) => "spot {index} isn't at the same point in the two"
      :spot_position_differs(index) =>
        "spot {index} isn't at the same position along the street in the two"
      :weather_differs(hour) => "the two had different weather in hour {hour}"
      :sunshine_at_night =>
        "the weather has sunshine while the sun is down, so check that the start is in UTC"
      :crown_is_buried(index) => "the crown of tree {index} is buried in a building or the ground"
      :awning_is_buried(index) => "awning {index} is buried in a building or the ground"
      :crown_has_no_length(index) => "the crown of tree {index} has a length under 1 mm"
      :tree_position_out_of_range(index) => "the position of tree {index} is more than 10 km from 0"
      :spot_position_out_of_range(index) => "the position of spot {index} is more than 10 km from 0"
      :more_positions_than_spots => "there are more positions than spots"
      :no_spots_listed => "a sidewalk needs at least one spot"
      :unknown_spot(number) => "there is no spot {number}"
      :spot_listed_twice(number) => "spot {number} is listed twice"
      :roof_too_thin(index) => "stretch {index} has less than 50 mm of roof above its middle, so draw a thin roof as an awning"
    }
  }
}
