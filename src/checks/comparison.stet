// Finds out whether two designs are alike enough to be compared.

import /src/faults { Fault }
import /src/person { Finite }
import /src/section { Section }
import /src/sun { Site }
import /src/weather { Weather }
import ./hours { check_span }

// The terms on which a design was run, which another has to share.
pub data Terms {
  site: Site,
  start_unix_seconds: Int,
  band_limits: [Finite],
  // Only its spots and their positions count.
  section: read Section,
  // One for each hour that has been stepped.
  weather: [Weather],
}

// Whether the first `count` spots are at the same points and positions in both.
pub spec fn have_same_spots(a: Section, b: Section, count: Int) -> Bool {
  count <= min(a.spots.size, b.spots.size) and every i in 0..count {
    a.spots[i] == b.spots[i]
      and (a.spot_positions_mm.get(i) else 0) == (b.spot_positions_mm.get(i) else 0)
  }
}

pub spec fn first_differ_at<T: Exact + Equal>(a: [T], b: [T], index: Int) -> Bool {
  0 <= index < min(a.size, b.size) and a[index] != b[index] and every i in 0..index { a[i] == b[i] }
}

pub fn check_comparison(baseline: Terms, design: Terms, first_hour: Int, end_hour: Int)
    fails Fault {
  is_comparable = baseline.site == design.site
    and baseline.start_unix_seconds == design.start_unix_seconds
    and baseline.band_limits == design.band_limits
    and baseline.section.spots.size == design.section.spots.size
  if not is_comparable { fail :not_comparable }

  check_span(first_hour, end_hour, baseline.weather.size)
  check_span(first_hour, end_hour, design.weather.size)
  for spot, point in design.section.spots {
    if baseline.section.spots[spot] != point { fail :spot_differs(spot) }
    if baseline.section.position_of(spot) != design.section.position_of(spot) {
      fail :spot_position_differs(spot)
    }
  }

  // Walls remember the hours before the span.
  if first_difference(baseline.weather[..end_hour], design.weather[..end_hour]) is some(hour) {
    fail :weather_differs(hour)
  }
}

fn first_difference<T: Equal>(a: [T], b: [T]) -> Size? {
  require a.size == b.size

  for index in 0..a.size {
    if a[index] != b[index] { return index }
  }

  none
}
