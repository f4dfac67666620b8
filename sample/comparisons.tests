// Two designs are only compared at the same spots, after the same weather.

import /src/faults { Fault }
import /src/fixtures { at }
import /src/section { Section }
import /src/weather { Weather }
import /street { Setup, Simulation, compare, compare_sidewalk, describe }
import ./seville {
  Run, as_built, feel_of, north_trees, planted, separate_trees, seville, step_through, weather_at,
}

test "spots that were swapped or moved aren't compared" {
  (north, south) = (as_built().spots[0], as_built().spots[1])
  baseline = Run(as_built()).simulation

  swapped = Run(Section { ..as_built(), spots: [south, north] }).simulation
  expect compare(baseline, swapped, 48, 240) fails :spot_differs(0)

  moved = Run(Section { ..as_built(), spots: [north, at(7500, 1101)] }).simulation
  expect compare(baseline, moved, 48, 240) fails :spot_differs(1)
}

test "spots need the same positions, even where that changes no number" {
  baseline = Run(planted([], [0, 6000])).simulation
  row = separate_trees(12_000)
  expect compare(baseline, Run(planted([row], [0, 6000])).simulation, 48, 240) succeeds

  moved = Run(each(planted([row], [0, 18_000]), planted([], [0, 6001]))).simulation
  expect compare(baseline, moved, 48, 240) fails :spot_position_differs(1)
}

// The reasons for refusing the spots' changes, and a sidewalk's.
fn reasons_against(baseline: Simulation, design: Simulation) -> List<Text> {
  var reasons = List<Text>()
  _ = compare(baseline, design, 0, 0) catch Fault(fault) { reasons.push(describe(fault)) }
  _ = compare_sidewalk(baseline, design, [0], 0, 0) catch Fault(fault) {
    reasons.push(describe(fault))
  }

  reasons
}

test "the reason speaks of a spot's point only if that differs, and otherwise of its position" {
  (z, position_mm, reason) = each(
    (1100, 6001, "spot 1 isn't at the same position along the street in the two"),
    (1101, 6000, "spot 1 isn't at the same point in the two"),
    (1101, 6001, "spot 1 isn't at the same point in the two"),
  )

  var design = planted([], [0, position_mm])
  design.spots[1].z = z
  baseline = Simulation.new(planted([], [0, 6000]), seville())
  expect reasons_against(baseline, Simulation.new(design, seville())) == [reason, reason]
}

test "a position that's left out is 0, and the first spot that differs in any way is named" {
  baseline = Simulation.new(as_built(), seville())
  var design = Section { ..as_built(), spot_positions_mm: [0] }
  expect compare(baseline, Simulation.new(design, seville()), 0, 0) succeeds

  (moved_along, moved_up, wanted) =
    each((0, 1, Fault.spot_position_differs(0)), (1, 0, Fault.spot_differs(0)))
  design.spot_positions_mm = [0, 0]
  design.spot_positions_mm[moved_along] = 1
  design.spots[moved_up].z += 1
  expect compare(baseline, Simulation.new(design, seville()), 0, 0) fails Fault(fault)
    and fault == wanted
}

fn pale_paving_with(hour_100: Weather) -> Simulation {
  var section = as_built()
  for material in [1, 2] { section.materials[material].albedo = 0.45 }
  var simulation = Simulation.new(section, seville())
  _ = step_through(edit simulation, 0, 100)
  _ = simulation.step(hour_100, [])
  _ = step_through(edit simulation, 101, 240)
  simulation
}

test "a span is only compared if it ends before the weather first differs" {
  usual = weather_at(100)
  odd = each(
    Weather { ..usual, wind_speed: usual.wind_speed + 0.1 },
    Weather { ..usual, sky_infrared: 400.0 },
  )

  (baseline, design) = (Run(as_built()).simulation, pale_paving_with(odd))
  expect compare(baseline, design, 48, 100) == compare(baseline, pale_paving_with(usual), 48, 100)
  expect compare(baseline, design, 48, 101) fails :weather_differs(100)
  expect compare(baseline, design, 120, 240) fails :weather_differs(100)
  expect compare_sidewalk(baseline, design, [0], 48, 100) succeeds
  expect compare_sidewalk(baseline, design, [7], 120, 240) fails :weather_differs(100)
}

test "the drawing, the watering, the rest of the setup and refused hours may all differ" {
  setup = Setup { ..seville(), start_temperature: 30.0, street_wind_share: 0.3, patch_mm: 250 }
  var design = Simulation.new(Section { ..as_built(), trees: [north_trees()] }, setup)
  _ = step_through(edit design, 0, 10, rows: 1)
  gap = Weather { ..weather_at(10), air_temperature: 999.0 }
  expect design.step(gap, []) fails :weather_out_of_range(:air_temperature)
  _ = step_through(edit design, 10, 240, rows: 1)
  expect compare(Run(as_built()).simulation, design, 48, 240) succeeds
}

test "a cooler start still shows after two days" {
  (end_hour, wanted) = each((240, -0.1), (120, -0.21))
  cooler = Run(as_built(), setup: Setup { ..seville(), start_temperature: 20.0 })
  change = compare(Run(as_built()).simulation, cooler.simulation, 48, end_hour)[0]
  expect feel_of(change.day).is_near(wanted, 0.02) and feel_of(change.night).is_near(wanted, 0.02)
}
