// The water that one tree can reach. It's counted in whole milliliters, so its books balance
// exactly.

import ./section { Milliliters }
import ./weather { step_seconds }

// What it takes to evaporate a milliliter at about 30 C.
pub const joules_per_ml = 2430.0

// All but the first two fields are about the current hour.
pub type Soil {
  pub readonly capacity_ml: Milliliters,
  pub readonly water_ml: Milliliters,
  // What the hour began with, counting its watering.
  pub readonly supply_ml: Int,
  pub readonly drained_ml: Int = 0,
  pub readonly evaporated_ml: Int = 0,
  pub readonly cooling_joules: F64 = 0.0,
}
  claim @water_ml <= @capacity_ml and @drained_ml >= 0 and @evaporated_ml >= 0
  // No water is made or lost.
  claim @supply_ml == @water_ml + @drained_ml + @evaporated_ml
  // There's no cooling without water.
  claim if @evaporated_ml == 0 { @cooling_joules == 0.0 }

pub fn Soil.new(capacity_ml: Milliliters, water_ml: Milliliters) -> Soil {
  require water_ml <= capacity_ml

  claim result.capacity_ml == capacity_ml and result.water_ml == water_ml

  Soil { capacity_ml, water_ml, supply_ml: water_ml }
}

// The soil at the start of the next hour. What it can't hold drains away.
pub fn Soil.watered(self, poured_ml: Milliliters) -> Soil {
  claim result.supply_ml == @water_ml + poured_ml and result.capacity_ml == @capacity_ml
  claim result.drained_ml == max(@water_ml + poured_ml - @capacity_ml, 0)

  supply_ml = @water_ml + poured_ml
  water_ml = min(supply_ml, @capacity_ml)
  Soil { capacity_ml: @capacity_ml, water_ml, supply_ml, drained_ml: supply_ml - water_ml }
}

// How far the tree can open its pores, from 0 to 1. They begin to close when the soil is half
// empty. With a square root, the soil really does run dry, and doesn't just get ever closer.
pub fn Soil.wetness(self) -> F64 {
  if @water_ml == 0 { return 0.0 }
  min(2.0 * F64(@water_ml) / F64(@capacity_ml), 1.0).sqrt()
}

// Whether the two differ only in how much has evaporated.
pub spec fn Soil.has_supply_of(self, other: Soil) -> Bool {
  @supply_ml == other.supply_ml
    and @drained_ml == other.drained_ml
    and @capacity_ml == other.capacity_ml
}

// Evaporates water for one step, and returns how many of the wanted watts of cooling that gave.
pub fn Soil.evaporate(edit self, wanted_watts: F64) -> F64 {
  claim if old @water_ml == 0 { result == 0.0 }
  claim @has_supply_of(old self)

  // It never cools by more than the water that it draws can, which is 8.1 W for each milliliter.
  claim 0.0 <= result <= 8.100001 * F64(old @water_ml - @water_ml)

  wanted_ml = wanted_watts * F64(step_seconds) / joules_per_ml
  drawn_ml = wanted_ml.ceil().to_int(0, @water_ml)
    else if wanted_ml > 0.0 { Int(@water_ml) } else { panic("leaves never take water in") }

  if drawn_ml == 0 { return 0.0 }

  // A part of a milliliter costs a whole one, but doesn't cool like one.
  joules = min(wanted_ml, F64(drawn_ml)) * joules_per_ml
  @water_ml -= drawn_ml
  @evaporated_ml += drawn_ml
  @cooling_joules += joules
  joules / F64(step_seconds)
}
