// Finds what's wrong with a sidewalk's list of spots.

import /src/faults { Fault }

// Whether each number is a spot's, and none repeats.
pub spec fn are_different_spots(numbers: [Int], spot_count: Int) -> Bool {
  every index, number in numbers {
    0 <= number < spot_count and every earlier in 0..index { numbers[earlier] != number }
  }
}

// Whether this is what's wrong with a sidewalk's list, or with the first bad number in it.
pub spec fn is_true_of_sidewalk(fault: Fault, spots: [Int], spot_count: Int) -> Bool {
  match fault {
    :no_spots_listed => spots.is_empty()
    :unknown_spot(number) => not 0 <= number < spot_count and any index, spot in spots {
      spot == number and are_different_spots(spots[..index], spot_count)
    }
    :spot_listed_twice(number) => any index, spot in spots {
      spot == number
        and spots[..index].has(spot)
        and are_different_spots(spots[..index], spot_count)
    }
    else => false
  }
}

// `spots` lists a sidewalk's spots by number, in a street that has `spot_count`.
pub fn check_sidewalk(spots: [Int], spot_count: Size) fails Fault {
  claim succeeds == (not spots.is_empty() and are_different_spots(spots, spot_count))
  claim if fails Fault(fault) { is_true_of_sidewalk(fault, spots, spot_count) }

  if spots.is_empty() { fail :no_spots_listed }

  var is_listed = List.filled(spot_count, false)
  for index, spot in spots {
    invariant every number, is_in in is_listed { is_in == spots[..index].has(number) }

    if not 0 <= spot < spot_count { fail :unknown_spot(spot) }
    if is_listed[spot] { fail :spot_listed_twice(spot) }
    is_listed[spot] = true
  }
}
