// Steps sunlight and stored heat around a street's cross section, for a caller in C++.

import ./src/bands { Bands }
import ./src/faults { Fault, check_hour, check_section }
import ./src/heat { Budget, Heat, Scene }
import ./src/person { Conditions, Finite, Sunshine, body_views, open_steps }
import ./src/section { Celsius, Length, Section }
import ./src/soil { Soil }
import ./src/summary { Entry, Summary }
import ./src/sun { Site, Sun, UnixSeconds }
import ./src/views { View }
import ./src/weather { Weather, step_minutes, step_seconds, steps_per_hour }

pub data Setup {
  site: Site,
  // When the first hour begins.
  start_unix_seconds: UnixSeconds,
  // How warm the walls and the ground are then, all the way through.
  start_temperature: Celsius,
  // The share of the weather's wind that blows in the street. A narrow one gets 0.3 to 0.5.
  street_wind_share: F64,
  // Surfaces are cut into patches no longer than this, and 500 suits most streets. Half the size
  // takes about four times the memory and the time.
  patch_mm: Length,
  // The "feels like" temperatures, in Celsius, at which one heat band ends and the next begins. The
  // US National Weather Service uses about 27, 32, 41 and 54, which make five bands.
  band_limits: List<Finite>,
} where 0.0 <= street_wind_share <= 1.0

// What a pedestrian at one spot met in one hour.
pub data Reading {
  // How long the line to the sun was open.
  sunny_minutes: Int,
  // The hour's mean.
  conditions: Conditions,
  // The heat band of its "feels like" temperature. 0 is the coolest.
  band: Size,
}

// What one tree of a row did in one hour.
pub data TreeReading {
  // What's left at the end.
  soil_water_ml: Int,
  evaporated_ml: Int,
  // Watering that the soil couldn't hold.
  drained_ml: Int,
  // The hour's mean evaporative cooling.
  cooling_watts: F64,
  // Celsius, at the end.
  leaf_temperature: F64,
}

pub data Hour {
  start_unix_seconds: Int,
  // Whether the sun was up for any of it.
  is_day: Bool,
  // These are in the order of the section's spots and trees.
  spots: List<Reading>,
  trees: List<TreeReading>,
  budget: Budget,
}

// One design of a street, on its way through the weather.
pub type Simulation {
  section: Section,
  setup: Setup,
  bands: Bands,
  heat: Heat,
  // One for each tree.
  soils: List<Soil>,
  // These have one for each spot.
  views: List<View>,
  histories: List<List<Entry>>,
  hours: Size = 0,
}

export fn Simulation.new(section: Section, setup: Setup) -> Simulation fails Fault {
  check_section(section)
  bands = Bands.of(setup.band_limits) else fail Fault.band_limits_not_rising
  heat = Heat.new(section, setup.patch_mm, setup.start_temperature)
  views = body_views(heat.radiation.mesh, section.spots)
  soils = section.trees.map(tree => Soil.new(tree.soil_capacity_ml, tree.soil_water_ml))
  Simulation { section, setup, bands, heat, soils, views, histories: section.spots.map(_ => []) }
}

// Moves on by one hour. `watering_ml` has what each tree of each row gets as the hour begins, from
// 0 to 10^12, or is empty.
export fn Simulation.step(edit self, weather: Weather, watering_ml: [Int]) -> Hour fails Fault {
  check_hour(weather, watering_ml, @soils.size)

  start_unix_seconds = @setup.start_unix_seconds + 3600 * @hours
  suns = suns_of_hour(@setup.site, start_unix_seconds)
  @soils = List.filled_by(@soils.size, tree => @soils[tree].watered(poured_ml(watering_ml, tree)))
  scene = @heat.run(suns, weather, @setup.street_wind_share * weather.wind_speed, edit @soils)

  is_day = suns.any(sun => sun is not none)
  spots = List.filled_by(@section.spots.size, spot => @reading(spot, suns, weather, scene))
  for spot, edit history in @histories {
    history.push(Entry { is_day, conditions: spots[spot].conditions })
  }

  @hours += 1
  trees = List.filled_by(@soils.size, tree => @tree_reading(tree))
  Hour { start_unix_seconds, is_day, spots, trees, budget: scene.budget }
}

fn poured_ml(watering_ml: [Int], tree: Size) -> Int {
  if watering_ml.is_empty() { 0 } else { watering_ml[tree] }
}

// The sun at the middle of each step.
fn suns_of_hour(site: Site, start_unix_seconds: Int) -> List<Sun?> {
  List.filled_by(steps_per_hour, step => {
    site.sun_at(start_unix_seconds + step * step_seconds + step_seconds / 2)
  })
}

fn Simulation.reading(self, spot: Size, suns: [Sun?], weather: Weather, scene: Scene) -> Reading {
  sunshine = Sunshine.new(@section, @section.spots[spot], suns, weather.direct_normal)
  conditions = Conditions.new(@views[spot], sunshine.absorbed, scene)
  Reading {
    sunny_minutes: sunshine.minutes,
    conditions,
    band: @bands.band_of(conditions.feels_like),
  }
}

fn Simulation.tree_reading(self, tree: Size) -> TreeReading {
  soil = @soils[tree]
  TreeReading {
    soil_water_ml: soil.water_ml,
    evaporated_ml: soil.evaporated_ml,
    drained_ml: soil.drained_ml,
    cooling_watts: soil.cooling_joules / 3600.0,
    leaf_temperature: @heat.temperatures[@heat.crown_of(tree)],
  }
}

// Sums up each spot's hours from `first_hour` up to, but not including, `end_hour`. The first hour
// that was stepped is 0.
export fn Simulation.summaries(self, first_hour: Int, end_hour: Int) -> List<Summary> fails Fault {
  if not 0 <= first_hour <= end_hour <= @hours { fail :hours_not_stepped }
  @histories.map(history => Summary.new(@bands, history[first_hour..end_hour]))
}

// What a design changes at each spot: its summary less the baseline's. So a negative mean is
// cooler, and each band has the hours that it gained or lost. Give the two the same weather.
export fn compare(
  baseline: Simulation,
  design: Simulation,
  first_hour: Int,
  end_hour: Int,
) -> List<Summary> fails Fault {
  is_comparable = baseline.setup.site == design.setup.site
    and baseline.setup.start_unix_seconds == design.setup.start_unix_seconds
    and baseline.setup.band_limits == design.setup.band_limits
    and baseline.section.spots.size == design.section.spots.size
  if not is_comparable { fail :not_comparable }

  before = baseline.summaries(first_hour, end_hour)
  after = design.summaries(first_hour, end_hour)
  List.filled_by(after.size, spot => after[spot].change_from(before[spot]))
}

// Words a refusal for a person.
export fn describe(fault: Fault) -> Text { "{fault}" }
