// Finds what's wrong with an hour's weather and watering, or with a span of hours.

import /src/faults { Fault }
import /src/section { Milliliters }
import /src/weather { Measure, Weather }

pub spec fn is_good_hour(
  weather: Weather,
  is_day: Bool,
  watering_ml: [Int],
  tree_count: Int,
) -> Bool {
  (every measure: Measure { weather.has_good(measure) })
    and (is_day or weather.direct_normal <= 50.0)
    and (watering_ml.size == 0 or watering_ml.size == tree_count)
    and every amount in watering_ml { 0 <= amount <= 1_000_000_000_000 }
}

// Whether this is really wrong with the hour.
pub spec fn is_true_of_hour(
  fault: Fault,
  weather: Weather,
  is_day: Bool,
  watering_ml: [Int],
  tree_count: Int,
) -> Bool {
  match fault {
    :weather_out_of_range(measure) => not weather.has_good(measure)
    :watering_not_one_for_each_tree => watering_ml.size != 0 and watering_ml.size != tree_count
    :watering_out_of_range(index) =>
      watering_ml.get(index) is some(amount) and not 0 <= amount <= 1_000_000_000_000
    :sunshine_at_night => not is_day and weather.direct_normal > 50.0
    else => false
  }
}

// W/m2. Real weather files have a little beam just before dawn and just after dusk.
const max_night_beam = 50.0

pub fn check_hour(weather: Weather, is_day: Bool, watering_ml: [Int], tree_count: Size)
    fails Fault {
  claim fails == not is_good_hour(weather, is_day, watering_ml, tree_count)
  claim if fails Fault(fault) {
    is_true_of_hour(fault, weather, is_day, watering_ml, tree_count)
  }

  if weather.bad_measure() is some(measure) { fail :weather_out_of_range(measure) }
  if watering_ml.size != 0 and watering_ml.size != tree_count {
    fail :watering_not_one_for_each_tree
  }

  if watering_ml.find_where(amount => Milliliters.of(amount) is none) is some(index) {
    fail :watering_out_of_range(index)
  }

  if not is_day and weather.direct_normal > max_night_beam { fail :sunshine_at_night }
}

pub fn check_span(first_hour: Int, end_hour: Int, hours_stepped: Size) fails Fault {
  if not 0 <= first_hour <= end_hour <= hours_stepped { fail :hours_not_stepped }
}
