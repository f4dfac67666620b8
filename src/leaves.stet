// How much the trees would cool themselves, by the Penman-Monteith equation for one big leaf each.

import ./air { AirBalance, Balance, air_heat_capacity, leaf_convection, psychrometric_constant }
import ./section { Tree }
import ./weather { saturation_pressure, saturation_slope }

// Pores are half open when the crown's surface absorbs this many W/m2 of sunlight, on average.
const half_open_light = 50.0

// How easily vapor leaves the crown, in watts of cooling for each hPa and each meter of street.
// `light` is the W/m2 of sunlight that the crown's surface absorbs.
pub fn crown_openness(tree: Tree, light: F64, wetness: F64, wind_speed: F64) -> F64 {
  pores = tree.stomatal_conductance * wetness * light / (light + half_open_light)
  film = leaf_convection(wind_speed) / air_heat_capacity
  conductance = pores * film / (pores + film)
  conductance * tree.leaves_per_meter() * air_heat_capacity / psychrometric_constant
}

// The watts of cooling that a crown wants for each meter of street, as a line in the temperature of
// the street's air.
pub data Thirst { at_zero: F64, per_degree: F64, share_from_air: F64 }

// `leaf` is the leaves' last temperature, near which their vapor pressure is taken to be a line.
pub fn Thirst.new(balance: Balance, openness: F64, leaf: F64, vapor_pressure: F64) -> Thirst {
  slope = saturation_slope(leaf)
  uncooled = saturation_pressure(leaf) + slope * (balance.temperature(0.0, 0.0) - leaf)

  // Cooling lowers the leaves' vapor pressure, and so holds itself back.
  gain = openness / (1.0 + openness * slope / (balance.hold + balance.convection))
  Thirst {
    at_zero: gain * (uncooled - vapor_pressure),
    per_degree: gain * slope * balance.share_to_air(),
    share_from_air: balance.share_to_air(),
  }
}

// Dew isn't modeled, so this is never negative.
pub fn Thirst.watts(self, air: F64) -> F64 { max(@at_zero + @per_degree * air, 0.0) }

// The air's temperature if each crown gets the water that it wants. Cooler air can only stop a
// crown from evaporating, so each pass drops one or is the last.
pub fn watered_air(dry: AirBalance, thirsts: [Thirst]) -> F64 {
  var air = dry.temperature()
  loop {
    var balance = dry
    for thirst in thirsts {
      if thirst.watts(air) > 0.0 {
        balance.drive -= thirst.share_from_air * thirst.at_zero
        balance.hold += thirst.share_from_air * thirst.per_degree
      }
    }

    if not balance.temperature() < air { return air }
    air = balance.temperature()
  }
}
