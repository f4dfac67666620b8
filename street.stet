// Steps sunlight and stored heat around a street's cross section, for a caller in C++.

import ./src/bands { Bands }
import ./src/checks/comparison { Terms, check_comparison, first_differ_at, have_same_spots }
import ./src/checks/design {
  check_design, check_layout, is_thin_roof, is_true_of_roofs, is_well_formed, is_well_placed,
}
import ./src/checks/hours { check_hour, check_span, is_good_hour, is_true_of_hour }
import ./src/checks/sidewalk { are_different_spots, check_sidewalk, is_true_of_sidewalk }
import ./src/faults { Fault }
import ./src/geometry { Point }
import ./src/heat { Budget, Heat, Scene }
import ./src/person { Conditions, Finite, Sunshine, body_views, open_beam, open_steps }
import ./src/section { Celsius, Length, Section }
import ./src/soil { Soil }
import ./src/summary { Entry, Summary, mean_of_counts }
import ./src/sun { Site, Sun, UnixSeconds }
import ./src/views { View }
import ./src/weather { Weather, step_seconds, steps_per_hour }

pub data Setup {
  site: Site,
  // When the first hour begins, in UTC and not in local time.
  start_unix_seconds: UnixSeconds,
  // How warm the walls and the ground are then, all the way through.
  start_temperature: Celsius,
  // The share of the weather's wind that blows in the street. A narrow one gets 0.3 to 0.5.
  street_wind_share: F64,
  // Surfaces are cut into patches no longer than this, and 500 suits most streets. Half the size
  // takes about four times the memory and the time. Slats get smaller ones by themselves.
  patch_mm: Length,
  // The "feels like" temperatures, in Celsius, at which one heat band ends and the next begins. The
  // US National Weather Service uses about 27, 32, 41 and 54, which make five bands.
  band_limits: List<Finite>,
} where 0.0 <= street_wind_share <= 1.0

// What a pedestrian at one spot met in one hour.
pub data Reading {
  // How long the line to the sun was open.
  sunny_minutes: Int,
  // The hour's mean.
  conditions: Conditions,
  // The heat band of its "feels like" temperature. 0 is the coolest.
  band: Size,
}

// What one tree of a row did in one hour.
pub data TreeReading {
  // What's left at the end.
  soil_water_ml: Int,
  evaporated_ml: Int,
  // Watering that the soil couldn't hold.
  drained_ml: Int,
  // The hour's mean evaporative cooling.
  cooling_watts: F64,
  // Celsius, at the end.
  leaf_temperature: F64,
}

pub data Hour {
  start_unix_seconds: Int,
  // Whether the sun was up for any of it.
  is_day: Bool,
  // These are in the order of the section's spots and trees.
  spots: List<Reading>,
  trees: List<TreeReading>,
  budget: Budget,
}

// One design of a street, on its way through the weather.
pub type Simulation {
  section: Section,
  setup: Setup,
  bands: Bands,
  heat: Heat,
  // One for each tree.
  soils: List<Soil>,
  // These have one for each spot.
  views: List<View>,
  histories: List<List<Entry>>,
  hours: Size = 0,
  // One for each hour, as it was given.
  past_weather: List<Weather> = [],
}
  claim @histories.size == @section.spots.size and @soils.size == @section.trees.size
  claim every index, soil in @soils { soil.capacity_ml == @section.trees[index].soil_capacity_ml }
  claim every history in @histories { history.size == @hours }
  // An hour is day at every spot, or at none.
  claim every history in @histories {
    every hour in 0..@hours { history[hour].is_day == @histories[0][hour].is_day }
  }
  claim @past_weather.size == @hours
  claim identical(@bands.limits, @setup.band_limits)

export fn Simulation.new(section: Section, setup: Setup) -> Simulation fails Fault {
  // It's only refused for its drawing or its bands.
  spec limits_rise = every i in 1..setup.band_limits.size {
    setup.band_limits[i - 1] < setup.band_limits[i]
  }

  spec is_otherwise_good = limits_rise and check_layout(section) succeeds

  // No heat passes from one face of the outline to another, which would make a thin roof too cool.
  spec has_thin_roof = any stretch in 0..section.outline.size { is_thin_roof(section, stretch) }

  claim succeeds == (is_otherwise_good and not has_thin_roof)
  claim if succeeds { is_well_formed(section) and is_well_placed(section) }

  // The reason is the first thin roof just when nothing else is wrong.
  claim if fails Fault(fault) { is_true_of_roofs(fault, section) == is_otherwise_good }

  claim if succeeds {
    identical(result.section, section) and identical(result.setup, setup)
  }

  claim if succeeds { result.hours == 0 }
  claim if succeeds {
    every index, tree in section.trees { result.soils[index].water_ml == tree.soil_water_ml }
  }

  bands = check_design(section, setup.band_limits)
  heat = Heat.new(section, setup.patch_mm, setup.start_temperature)
  views = body_views(heat.radiation.mesh, section.spots)
  soils = section.trees.map(tree => Soil.new(tree.soil_capacity_ml, tree.soil_water_ml))
  Simulation { section, setup, bands, heat, soils, views, histories: section.spots.map(_ => []) }
}

// Moves on by one hour. `watering_ml` has what each tree of each row gets as the hour begins, from
// 0 to 10^12, or is empty.
export fn Simulation.step(edit self, weather: Weather, watering_ml: [Int]) -> Hour fails Fault {
  // An hour is a day hour if the sun is up in any of its steps.
  spec hour_start = (old @setup).start_unix_seconds + 3600 * old @hours
  spec has_sun = suns_of_hour((old @setup).site, hour_start).any(sun => sun is not none)

  claim if succeeds { result.is_day == has_sun }

  // An hour is only refused for its weather or its watering. The reason is true, and nothing
  // changes.
  claim fails == not is_good_hour(weather, has_sun, watering_ml, @soils.size)
  claim if fails Fault(fault) {
    is_true_of_hour(fault, weather, has_sun, watering_ml, @soils.size)
  }

  claim if fails { identical(self, old self) }
  claim identical(@section, old @section) and identical(@setup, old @setup)

  // What casts shade, and what each spot sees, stay as they were drawn, however dry a tree gets.
  claim identical(@heat.radiation, old @heat.radiation) and identical(@views, old @views)

  // A spot is in the sun for just the steps when nothing is on its line to it, and gets direct sun
  // from those steps alone.
  claim if succeeds {
    result.start_unix_seconds == @setup.start_unix_seconds + 3600 * old @hours
      and result.spots.size == @section.spots.size
      and every index, reading in result.spots {
        reading.is_lit_as(
          @section,
          @section.spots[index],
          @section.spot_positions_mm.get(index) else 0,
          suns_of_hour(@setup.site, result.start_unix_seconds),
          weather.direct_normal,
        )
      }
  }

  claim if succeeds {
    every reading in result.spots { reading.conditions.exposure.adds_up() }
  }

  // Each tree's water is accounted for. Only what its soil can't hold drains away, and there's no
  // cooling unless some evaporates.
  claim if succeeds {
    result.trees.size == @section.trees.size and every index, tree in result.trees {
      tree.accounts_for(
        (old @soils)[index].water_ml + (watering_ml.get(index) else 0),
        @section.trees[index].soil_capacity_ml,
      ) and tree.soil_water_ml == @soils[index].water_ml
    }
  }

  // Each spot's hour is in the band that holds its temperature, and is recorded once.
  claim if succeeds {
    @hours == old @hours + 1 and every index, reading in result.spots {
      @bands.has(reading.band, reading.conditions.feels_like)
        and identical(
          @histories[index],
          (old @histories)[index]
            + [Entry { is_day: result.is_day, conditions: reading.conditions }],
        )
    }
  }

  // Its weather is kept, for comparisons.
  claim if succeeds { identical(@past_weather, old @past_weather + [weather]) }

  start_unix_seconds = @setup.start_unix_seconds + 3600 * @hours
  suns = suns_of_hour(@setup.site, start_unix_seconds)
  is_day = suns.any(sun => sun is not none)
  check_hour(weather, is_day, watering_ml, @soils.size)

  @soils = List.filled_by(@soils.size, tree => @soils[tree].watered(poured_ml(watering_ml, tree)))
  scene = @heat.run(suns, weather, @setup.street_wind_share * weather.wind_speed, edit @soils)

  spots = List.filled_by(@section.spots.size, spot => @reading(spot, suns, weather, scene))
  for spot, edit history in @histories {
    history.push(Entry { is_day, conditions: spots[spot].conditions })
  }

  @past_weather.push(weather)
  @hours += 1
  trees = List.filled_by(@soils.size, tree => @tree_reading(tree))
  Hour { start_unix_seconds, is_day, spots, trees, budget: scene.budget }
}

spec fn Reading.is_lit_as(
  self,
  section: Section,
  spot: Point,
  position_mm: Int,
  suns: [Sun?],
  beam: F64,
) -> Bool {
  @sunny_minutes == 5 * open_steps(section, spot, position_mm, suns)
    and identical(
      @conditions.exposure.direct_sun,
      open_beam(section, spot, position_mm, suns, beam),
    )
    and (@sunny_minutes > 0 or @conditions.exposure.direct_sun == 0.0)
}

spec fn TreeReading.accounts_for(self, supply_ml: Int, capacity_ml: Int) -> Bool {
  @soil_water_ml >= 0
    and @evaporated_ml >= 0
    and @drained_ml == max(supply_ml - capacity_ml, 0)
    and @soil_water_ml + @evaporated_ml + @drained_ml == supply_ml
    and (@evaporated_ml > 0 or @cooling_watts == 0.0)
}

fn poured_ml(watering_ml: [Int], tree: Size) -> Int {
  if watering_ml.is_empty() { 0 } else { watering_ml[tree] }
}

// The sun at the middle of each step.
fn suns_of_hour(site: Site, start_unix_seconds: Int) -> List<Sun?> {
  claim result.size == 12
  claim every step, sun in result {
    identical(sun, site.sun_at(start_unix_seconds + 300 * step + 150))
  }

  List.filled_by(steps_per_hour, step => {
    site.sun_at(start_unix_seconds + step * step_seconds + step_seconds / 2)
  })
}

fn Simulation.reading(self, spot: Size, suns: [Sun?], weather: Weather, scene: Scene) -> Reading {
  (point, position_mm) = (@section.spots[spot], @section.position_of(spot))
  sunshine = Sunshine.new(@section, point, position_mm, suns, weather.direct_normal)
  conditions = Conditions.new(@views[spot], sunshine.absorbed, scene)
  Reading {
    sunny_minutes: sunshine.minutes,
    conditions,
    band: @bands.band_of(conditions.feels_like),
  }
}

fn Simulation.tree_reading(self, tree: Size) -> TreeReading {
  soil = @soils[tree]
  TreeReading {
    soil_water_ml: soil.water_ml,
    evaporated_ml: soil.evaporated_ml,
    drained_ml: soil.drained_ml,
    cooling_watts: soil.cooling_joules / 3600.0,
    leaf_temperature: @heat.temperatures[@heat.crown_of(tree)],
  }
}

// Sums up each spot's hours from `first_hour` up to, but not including, `end_hour`. The first hour
// that was stepped is 0.
export fn Simulation.summaries(self, first_hour: Int, end_hour: Int) -> List<Summary> fails Fault {
  claim fails == not 0 <= first_hour <= end_hour <= @hours

  // Each of a spot's hours is counted once, in the band that holds its temperature.
  claim if succeeds {
    result.size == @section.spots.size and every spot, summary in result {
      summary.is_count_of(@bands, @histories[spot][first_hour..end_hour])
    }
  }

  claim if succeeds {
    every summary in result { summary.adds_up() }
  }

  check_span(first_hour, end_hour, @hours)
  @histories.map(history => Summary.new(@bands, history[first_hour..end_hour]))
}

// One summary for the spots that are listed by number, which all weigh the same. It has one spot's
// number of hours, the mean of the spots' means, and the mean of their hours in each band. Those
// are rounded to whole hours that still add up, and each is less than an hour out.
export fn Simulation.sidewalk_summary(self, spots: [Int], first_hour: Int, end_hour: Int) -> Summary
    fails Fault {
  spec is_stepped = 0 <= first_hour <= end_hour <= @hours

  claim succeeds
    == (is_stepped and not spots.is_empty() and are_different_spots(spots, @section.spots.size))

  // The span is checked first. The reason is true, and names the first bad number in the list.
  claim if fails Fault(fault) {
    if is_stepped {
      is_true_of_sidewalk(fault, spots, @section.spots.size)
    } else {
      fault == :hours_not_stepped
    }
  }

  // Each band has the mean of the listed spots' hours in it, to less than an hour, and the bands
  // add up to the hours of any one of them.
  claim if succeeds {
    result.adds_up()
      and result.is_mean_count_of(@bands, spots.map(spot => @span(spot, first_hour, end_hour)))
  }

  check_span(first_hour, end_hour, @hours)
  check_sidewalk(spots, @histories.size)

  // All spots have the same number of day hours.
  prove every history in @histories {
    history[first_hour..end_hour].count(entry => entry.is_day)
      == @histories[0][first_hour..end_hour].count(entry => entry.is_day)
  }

  // In another order, the means would round differently.
  in_order = spots.sorted()
  summaries = in_order.map(spot => Summary.new(@bands, @histories[spot][first_hour..end_hour]))
  sidewalk = Summary.across(summaries)

  spec spans = in_order.map(spot => @span(spot, first_hour, end_hour))
  spec listed = spots.map(spot => @span(spot, first_hour, end_hour))
  proof mean_of_counts(sidewalk, summaries, @bands, spans, listed)
  sidewalk
}

// A spot's hours in a span.
spec fn Simulation.span(self, spot: Int, first_hour: Int, end_hour: Int) -> [Entry] {
  history = @histories.get(spot) else return []
  if 0 <= first_hour <= end_hour <= history.size { history[first_hour..end_hour] } else { [] }
}

// Listing the spots in another order changes no bit of their summary.
pub proof fn order_is_ignored(
  simulation: Simulation,
  a: [Int],
  b: [Int],
  first_hour: Int,
  end_hour: Int,
) {
  require is_permutation(a, b)

  claim if simulation.sidewalk_summary(a, first_hour, end_hour) returns first
      and simulation.sidewalk_summary(b, first_hour, end_hour) returns second {
    identical(first, second)
  }

  prove a.sorted() == b.sorted()
}

// What a design changes at each spot: its summary less the baseline's. So a negative mean is
// cooler, and each band has the hours that it gained or lost. The two need the same spots at the
// same positions, and the same weather in every hour before `end_hour`.
export fn compare(
  baseline: Simulation,
  design: Simulation,
  first_hour: Int,
  end_hour: Int,
) -> List<Summary> fails Fault {
  // Like is always compared with like, over hours that both have stepped, and nothing else is.
  spec is_set_up_alike = baseline.setup.site == design.setup.site
    and baseline.setup.start_unix_seconds == design.setup.start_unix_seconds
    and baseline.setup.band_limits == design.setup.band_limits
    and baseline.section.spots.size == design.section.spots.size
  spec is_stepped = 0 <= first_hour <= end_hour <= min(baseline.hours, design.hours)

  claim succeeds
    == (is_set_up_alike
      and is_stepped
      and have_same_spots(baseline.section, design.section, design.section.spots.size)
      and every hour in 0..end_hour { baseline.past_weather[hour] == design.past_weather[hour] })

  // The reason is true, and names the first spot or hour that differs.
  claim if fails Fault(fault) {
    match fault {
      :not_comparable => not is_set_up_alike
      :hours_not_stepped => not is_stepped
      :spot_differs(spot) => spot < design.section.spots.size
        and have_same_spots(baseline.section, design.section, spot)
        and baseline.section.spots[spot] != design.section.spots[spot]
      :spot_position_differs(spot) => spot < design.section.spots.size
        and have_same_spots(baseline.section, design.section, spot)
        and baseline.section.spots[spot] == design.section.spots[spot]
        and not have_same_spots(baseline.section, design.section, spot + 1)
      :weather_differs(hour) =>
        hour < end_hour and first_differ_at(baseline.past_weather, design.past_weather, hour)
      else => false
    }
  }

  // Each spot is compared with its own baseline.
  claim if succeeds {
    result.size == design.section.spots.size and every spot, change in result {
      change.adds_up()
        and change.is_gain_of(
          design.summaries(first_hour, end_hour)[spot],
          baseline.summaries(first_hour, end_hour)[spot],
        )
    }
  }

  check_comparison(baseline.terms(), design.terms(), first_hour, end_hour)
  before = baseline.summaries(first_hour, end_hour)
  after = design.summaries(first_hour, end_hour)
  List.filled_by(after.size, spot => after[spot].change_from(before[spot]))
}

// What a design changes along a sidewalk: its summary for the listed spots, less the baseline's.
// The two have to be as alike as for `compare`, even at the spots that aren't listed.
export fn compare_sidewalk(
  baseline: Simulation,
  design: Simulation,
  spots: [Int],
  first_hour: Int,
  end_hour: Int,
) -> Summary fails Fault {
  // It's refused whenever `compare` is, for the same reason, and otherwise only for its list.
  claim if compare(baseline, design, first_hour, end_hour) fails Fault(reason) {
    fails Fault(fault) and fault == reason
  }

  claim if compare(baseline, design, first_hour, end_hour) succeeds {
    succeeds == (not spots.is_empty() and are_different_spots(spots, design.section.spots.size))
      and if fails Fault(fault) { is_true_of_sidewalk(fault, spots, design.section.spots.size) }
  }

  claim if succeeds {
    result.adds_up()
      and result.is_gain_of(
        design.sidewalk_summary(spots, first_hour, end_hour),
        baseline.sidewalk_summary(spots, first_hour, end_hour),
      )
  }

  check_comparison(baseline.terms(), design.terms(), first_hour, end_hour)
  before = baseline.sidewalk_summary(spots, first_hour, end_hour)
  design.sidewalk_summary(spots, first_hour, end_hour).change_from(before)
}

fn Simulation.terms(self) -> Terms {
  Terms {
    site: @setup.site,
    start_unix_seconds: @setup.start_unix_seconds,
    band_limits: @setup.band_limits,
    section: @section,
    weather: @past_weather,
  }
}

// Words a refusal for a person.
export fn describe(fault: Fault) -> Text { "{fault}" }
