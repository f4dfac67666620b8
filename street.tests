import ./src/samples { at, awning, canyon }

// A street that runs north on the equator, from midnight at the March equinox of 2027.
fn equator() -> Setup {
  Setup {
    site: Site { latitude: 0.0, longitude: 0.0, bearing: 0.0 },
    start_unix_seconds: 1_805_500_800,
  }
}

fn sunny_minutes_by_hour(section: Section) -> List<Int> {
  var simulation = Simulation.new(section, equator())
  List.filled_by(24, _ => simulation.step().spots[0].sunny_minutes)
}

// The gap spans 29.3 degrees on each side of the zenith, and the sun is highest at 12:07:30.
test "the sun is on a spot from 10:10 to 14:05" {
  minutes = sunny_minutes_by_hour(canyon())
  expect minutes[10..15] == [50, 60, 60, 60, 5] and minutes.sum() == 235
}

test "an awning over the east half of the street takes the morning's sun" {
  section = Section { ..canyon(), awnings: [awning(at(5000, 4000), at(10_000, 4000))] }
  expect sunny_minutes_by_hour(section)[10..12] == [0, 0]
  expect sunny_minutes_by_hour(section)[13] == 60
}

test "a bad drawing is refused" {
  section = Section { ..canyon(), spots: [at(5000, 0)] }
  expect Simulation.new(section, equator()) fails :spot_not_in_open_air(0)
}
