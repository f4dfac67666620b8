// The air in the street, which is one well-mixed body that stores no heat. Surfaces warm it, and
// the wind swaps it for the air above the roofs.

import ./weather { Weather }

// J/(m3 K), for warm air near sea level.
pub const air_heat_capacity = 1160.0

// The hPa of vapor that it takes as much heat to evaporate as to warm the same air by 1 K.
pub const psychrometric_constant = 0.67

// The air that a pedestrian is in.
pub data Air {
  // Celsius.
  temperature: F64,
  // hPa.
  vapor_pressure: F64,
  // m/s.
  wind_speed: F64,
}

// W/(m2 K) through the street's opening to the air above. It isn't 0 in a calm, since warm air
// rises.
fn ventilation(weather: Weather) -> F64 { air_heat_capacity * (0.05 + 0.04 * weather.wind_speed) }

// W/(m2 K) between a flat surface and the air, by ISO 6946.
pub fn surface_convection(wind_speed: F64) -> F64 { 4.0 + 4.0 * wind_speed }

// W/(m2 K) between one side of a leaf and the air, for a small leaf in the shelter of a crown.
pub fn leaf_convection(wind_speed: F64) -> F64 { 4.0 + 12.0 * wind_speed.sqrt() }

// One body's heat balance over a step, for each meter of street. At a temperature t, it gains
// `drive - hold * t` watts from radiation and from its inside, and gives `convection * (t - air)`
// to the street's air. Evaporation takes whatever is left.
pub data Balance {
  drive: F64,
  hold: F64,
  convection: F64,
  // The same W/K to the air above the roofs. That air's temperature is known, so `drive` and `hold`
  // already count what it takes.
  convection_above: F64 = 0.0,
}

pub fn Balance.temperature(self, air: F64, cooling: F64) -> F64 {
  (@drive - cooling + @convection * air) / (@hold + @convection)
}

// The same body outside the street, where it only touches the air above the roofs.
pub fn Balance.outside_street(self, above: F64) -> Balance {
  Balance {
    drive: @drive + @convection * above,
    hold: @hold + @convection,
    convection: 0.0,
    convection_above: @convection,
  }
}

// The share of a crown's vapor that enters the street's air. It goes into the air that it touches.
fn Balance.share_of_vapor(self) -> F64 { @convection / (@convection + @convection_above) }

// The share of a watt given to the body that ends up in the street's air.
pub fn Balance.share_to_air(self) -> F64 { @convection / (@hold + @convection) }

// The air's own balance, with each body's temperature solved for and put in. At a temperature t, it
// gains `drive - hold * t` watts, which has to come to nothing.
pub data AirBalance { drive: F64, hold: F64 }

// `ventilation` is in W/K for each meter of street.
pub fn AirBalance.new(bodies: [Balance], above: F64, ventilation: F64) -> AirBalance {
  AirBalance {
    drive: ventilation * above + bodies.sum(body => body.share_to_air() * body.drive),
    hold: ventilation + bodies.sum(body => body.share_to_air() * body.hold),
  }
}

pub fn AirBalance.temperature(self) -> F64 { @drive / @hold }

// The street's air during one step.
pub type StreetAir {
  // That of the air above the roofs.
  weather: Weather,
  wind_speed: F64,
  // W/K to the air above, for each meter of street.
  exchange: F64,
  pub readonly balance: AirBalance,
  // The watts that went into the vapor that it's been given.
  evaporation: F64 = 0.0,
}

// The air before anything has evaporated. `vent_width` is in meters.
pub fn StreetAir.new(
  bodies: [Balance],
  weather: Weather,
  wind_speed: F64,
  vent_width: F64,
) -> StreetAir {
  exchange = ventilation(weather) * vent_width
  balance = AirBalance.new(bodies, weather.air_temperature, exchange)
  StreetAir { weather, wind_speed, exchange, balance }
}

// A crown that evaporates gives the air less heat, and more vapor.
pub fn StreetAir.add_evaporation(edit self, crown: Balance, watts: F64) {
  @balance.drive -= crown.share_to_air() * watts
  @evaporation += crown.share_of_vapor() * watts
}

pub fn StreetAir.as_felt(self) -> Air {
  Air {
    temperature: @balance.temperature(),
    vapor_pressure: @weather.vapor_pressure() + psychrometric_constant * @evaporation / @exchange,
    wind_speed: @wind_speed,
  }
}

// The watts that the air above takes, from the street's air and straight from the bodies.
pub fn StreetAir.carried_off(self, bodies: [Balance], temperatures: [F64]) -> F64 {
  above = @weather.air_temperature
  var watts = @exchange * (@balance.temperature() - above)
  for index, body in bodies {
    watts += body.convection_above * (temperatures[index] - above)
  }

  watts
}
