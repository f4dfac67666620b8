import ./fixtures { at, tree }

// A crown that would settle at 40 C in air of 35 C, if it had no water.
const sunny_crown = Balance { drive: 100.0 * 40.0 + 400.0 * 5.0, hold: 100.0, convection: 400.0 }

test "pores are shut in the dark and in dry soil" {
  plane = tree(at(0, 0), at(1, 1))
  expect crown_openness(plane, 0.0, 1.0, 2.0) == 0.0
    and crown_openness(plane, 300.0, 0.0, 2.0) == 0.0
  expect crown_openness(plane, 300.0, 1.0, 2.0) > crown_openness(plane, 30.0, 1.0, 2.0)
}

test "a crown's cooling is what its leaves' vapor pressure drives, at the temperature that it gives" {
  var leaf = 40.0, cooling = 0.0
  for _ in 0..10 {
    cooling = Thirst.new(sunny_crown, 60.0, leaf, 17.0).watts(35.0)
    leaf = sunny_crown.temperature(35.0, cooling)
  }

  expect leaf < 37.0 and cooling.is_near(60.0 * (saturation_pressure(leaf) - 17.0), 1e-6)
}

test "the air settles where the wind carries off just what the crowns give it" {
  // The second crown is so cold that it only evaporates until the first has cooled the air.
  bodies = [sunny_crown, Balance { drive: 0.0, hold: 115.0, convection: 100.0 }]
  thirsts = [Thirst.new(bodies[0], 200.0, 35.0, 17.0), Thirst.new(bodies[1], 60.0, 15.0, 17.0)]
  dry = AirBalance.new(bodies, 35.0, 600.0)
  air = watered_air(dry, thirsts)
  expect thirsts[1].watts(dry.temperature()) > 0.0 and thirsts[1].watts(air) == 0.0

  given = [0, 1].sum(
    i => bodies[i].convection * (bodies[i].temperature(air, thirsts[i].watts(air)) - air)
  )
  expect given.is_near(600.0 * (air - 35.0), 1e-6)
}
