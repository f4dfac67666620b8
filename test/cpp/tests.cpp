// Tests the built library from C++.
#include <cmath>
#include <cstdio>
#include <cstdlib>
#include <thread>

#include "street.hpp"

#define EXPECT(...) expect((__VA_ARGS__), #__VA_ARGS__, __LINE__)

static void expect(bool is_true, const char *what, int line) {
  if (is_true) return;
  std::fprintf(stderr, "tests.cpp:%d: failed: %s\n", line, what);
  std::exit(1);
}

// Returns the message of the Error that the action throws.
template <class Error, class Action> static std::string thrown(Action action) {
  try {
    action();
  } catch (const Error &error) {
    return error.what();
  }
  return "";
}

// Walls 10 m high and 10 m apart, with a spot in the middle.
static street::Section canyon() {
  return {
      .materials = {{.albedo = 0.2, .emissivity = 0.9, .layers = {{300, 0.8, 1.5e6}}}},
      .start = {0, 10000},
      .outline = {{{0, 0}, 0}, {{10000, 0}, 0}, {{10000, 10000}, 0}},
      .spots = {{5000, 1100}},
  };
}

// A street that runs north on the equator, from midnight at the March equinox of 2027.
static street::Setup equator() {
  return {
      .site = {.latitude = 0, .longitude = 0, .bearing = 0},
      .start_unix_seconds = 1805500800,
      .start_temperature = 30,
      .street_wind_share = 0.5,
      .patch_mm = 1000,
  };
}

// The beam is as strong at night as it may be.
static street::Weather hot_at(int hour) {
  return {35, 30, 2, 6 <= hour % 24 && hour % 24 <= 18 ? 800.0 : 50.0, 100, {}};
}

static void the_sun_crosses_the_gap_around_noon() {
  street::Simulation simulation(canyon(), equator());
  int64_t minutes = 0;
  for (int hour = 0; hour < 24; hour++) minutes += simulation.step(hot_at(hour)).spots.at(0).sunny_minutes;
  EXPECT(minutes == 235);  // The gap is 58.7 degrees wide, and the sun takes 4 minutes for each.
}

static void a_bad_drawing_is_refused_with_the_reason() {
  street::Section section = canyon();
  section.spots.push_back({5000, -1});
  auto make = [&] { street::Simulation(section, equator()); };
  EXPECT(thrown<street::Refused>(make) == "spot 1 isn't in the open air of the street");
  try {
    make();
  } catch (const street::Refused &refused) {
    EXPECT(refused.fault.kind == street_Fault_spot_not_in_open_air && refused.fault.spot_not_in_open_air == 1);
  }

  section = canyon();
  section.materials[0].albedo = 1.5;
  EXPECT(thrown<street::Stopped>(make).find("LightShare") != std::string::npos);
}

// Returns the number of the kind of fault that the action is refused for, or -1.
template <class Action> static int kind_refused(Action action) {
  try {
    action();
  } catch (const street::Refused &refused) {
    return refused.fault.kind;
  }
  return -1;
}

static void a_refusal_has_its_kinds_number() {
  street::Section backward = canyon(), roofed = canyon(), along = canyon();
  backward.start.x = 1;
  roofed.outline.insert(roofed.outline.begin(), {{{0, 8002}, 0}, {{900, 8000}, 0}, {{0, 8000}, 0}});
  along.spot_positions_mm = {1};
  street::Setup falling = equator();
  falling.band_limits = {32, 27};
  street::Simulation simulation(canyon(), equator());

  EXPECT(kind_refused([&] { street::Simulation(backward, equator()); }) == 0);
  EXPECT(kind_refused([&] { street::Simulation(canyon(), falling); }) == 7);
  EXPECT(kind_refused([&] { simulation.step(hot_at(12)); }) == 15);
  EXPECT(kind_refused([&] { street::Simulation(roofed, equator()); }) == 25);
  EXPECT(kind_refused([&] { street::Simulation(along, equator()).change_from(simulation, 0, 0); }) == 26);
}

static void a_tree_drinks_what_it_is_given_and_then_only_shades() {
  street::Section section = canyon();
  section.trees = {{
      .crown = {{1000, 3000}, {9000, 3000}, {9000, 8000}, {1000, 8000}},
      .foliage = {.albedo = 0.18, .transmittance = 0.08, .emissivity = 0.96},
      .spacing_mm = 8000,
      .leaf_area = 150,
      .stomatal_conductance = 0.004,
      .soil_capacity_ml = 20000,
      .soil_water_ml = 0,
  }};
  street::Simulation simulation(section, equator());

  street::Hour hour = simulation.step(hot_at(0), {25000});
  EXPECT(hour.trees.at(0).drained_ml == 5000 && hour.trees.at(0).cooling_watts > 0);
  int64_t evaporated = 0;
  for (int count = 0; count < 12; count++) {
    evaporated += hour.trees.at(0).evaporated_ml;
    hour = simulation.step(hot_at(count + 1));
  }
  EXPECT(evaporated == 20000 && hour.trees.at(0).cooling_watts == 0 && hour.budget.evaporation == 0);
  EXPECT(hour.is_day && hour.spots.at(0).conditions.exposure.direct_sun == 0);
}

// The sun stays in the cross section here, so each spot is either beside a crown all day or in a gap.
static void a_spot_in_a_gap_gets_the_sun() {
  street::Section section = canyon();
  std::vector<street::Point> crown = {{1000, 3000}, {9000, 3000}, {9000, 8000}, {1000, 8000}};
  section.trees = {{crown, {0.18, 0.08, 0.96}, 8000, 150, 0.004, 0, 0}};
  section.trees[0].length_mm = 3000;
  section.trees[0].position_mm = -2000;
  section.spots.assign(4, {5000, 1100});
  section.spot_positions_mm = {1200, 5800, 6200};
  street::Simulation simulation(section, equator());

  std::vector<int64_t> minutes(4);
  for (int hour = 0; hour < 24; hour++) {
    street::Hour stepped = simulation.step(hot_at(hour));
    for (size_t spot = 0; spot < 4; spot++) minutes[spot] += stepped.spots.at(spot).sunny_minutes;
  }
  EXPECT(minutes == std::vector<int64_t>{235, 235, 0, 0});
}

static void a_simulation_carries_on_after_a_refused_hour() {
  street::Simulation simulation(canyon(), equator());
  street::Weather gap = hot_at(0);
  gap.wind_speed = 999;
  EXPECT(thrown<street::Refused>([&] { simulation.step(gap); }) == "the weather's wind_speed is out of range");
  EXPECT(thrown<street::Refused>([&] { simulation.step(hot_at(12)); }) ==
         "the weather has sunshine while the sun is down, so check that the start is in UTC");
  EXPECT(simulation.step(hot_at(0)).start_unix_seconds == equator().start_unix_seconds);
}

// On open ground the sky fills half of a body's view, and the body takes in 97% of its infrared.
static void a_measured_sky_is_used() {
  street::Section ground = canyon();
  ground.start = {0, 0};
  ground.outline = {{{10000, 0}, 0}};
  double ir = 400;
  street::Weather weather = {.air_temperature = 28, .relative_humidity = 30, .wind_speed = 2,
                             .direct_normal = 0, .diffuse_horizontal = 0, .sky_infrared = ir};
  street::Hour hour = street::Simulation(ground, equator()).step(weather);
  EXPECT(std::fabs(hour.spots.at(0).conditions.exposure.sky_infrared - 0.97 * ir / 2) < 1e-6);
}

static void each_hour_is_counted_in_one_band() {
  street::Simulation simulation(canyon(), equator());
  std::vector<int64_t> counts(5);
  for (int hour = 0; hour < 48; hour++) counts.at(simulation.step(hot_at(hour)).spots.at(0).band)++;

  street::Summary summary = simulation.summaries(0, 48).at(0);
  for (size_t band = 0; band < 5; band++) {
    EXPECT(summary.day.band_hours.at(band) + summary.night.band_hours.at(band) == counts[band]);
  }
  EXPECT(summary.day.mean.value().feels_like > summary.night.mean.value().feels_like);
  EXPECT(!simulation.summaries(0, 3).at(0).day.mean);
  EXPECT(thrown<street::Refused>([&] { simulation.summaries(0, 49); }) != "");
}

static void a_span_of_one_hour_is_that_hour() {
  street::Section pale = canyon();
  pale.materials[0].albedo = 0.6;
  street::Simulation baseline(canyon(), equator()), design(pale, equator());
  for (int index = 0; index < 24; index++) {
    street::Hour before = baseline.step(hot_at(index)), after = design.step(hot_at(index));
    EXPECT(after.is_day == (6 <= index && index <= 18));
    EXPECT(after.start_unix_seconds == equator().start_unix_seconds + 3600 * index);

    auto period = after.is_day ? &street::Summary::day : &street::Summary::night;
    street::Period own = design.summaries(index, index + 1).at(0).*period;
    street::Period change = design.change_from(baseline, index, index + 1).at(0).*period;
    double feels_like = after.spots.at(0).conditions.feels_like;
    EXPECT(own.hours == 1 && own.mean.value().feels_like == feels_like);
    EXPECT(change.mean.value().feels_like == feels_like - before.spots.at(0).conditions.feels_like);
  }
}

static void running_out_of_memory_loses_only_that_simulation() {
  street::Setup too_fine = equator();
  too_fine.patch_mm = 1;
  EXPECT(thrown<std::bad_alloc>([&] { street::Simulation(canyon(), too_fine, 50'000'000); }) != "");

  street::Simulation other(canyon(), equator()), cramped(canyon(), equator(), 300'000);
  auto step_for_years = [&] {
    for (int hour = 0; hour < 20'000; hour++) cramped.step(hot_at(0));
  };
  EXPECT(thrown<std::bad_alloc>(step_for_years) != "");
  EXPECT(thrown<street::Stopped>([&] { cramped.summaries(0, 1); }) != "");
  EXPECT(thrown<street::Stopped>([&] { cramped.sidewalk_summary({0}, 0, 1); }) != "");
  EXPECT(thrown<street::Stopped>([&] { other.sidewalk_change_from(cramped, {0}, 0, 0); }) != "");
  EXPECT(thrown<street::Stopped>([&] { cramped.step(hot_at(0)); }) != "");

  street::Simulation moved = std::move(other);
  EXPECT(moved.step(hot_at(0)).spots.size() == 1);
}

static void designs_run_side_by_side_and_are_compared() {
  street::Section shaded = canyon();
  shaded.awnings = {{{0, 9000}, {10000, 9000}, {.albedo = 0.6, .transmittance = 0.1, .emissivity = 0.9}}};
  street::Simulation baseline(canyon(), equator()), same(canyon(), equator()), design(shaded, equator());

  auto run = [](street::Simulation *simulation) {
    for (int hour = 0; hour < 240; hour++) simulation->step(hot_at(hour));
  };
  std::thread first(run, &baseline), second(run, &same), third(run, &design);
  first.join(), second.join(), third.join();

  EXPECT(same.change_from(baseline, 0, 240).at(0).day.mean.value().feels_like == 0);
  street::Conditions change = design.change_from(baseline, 0, 240).at(0).day.mean.value();
  EXPECT(change.feels_like < -2);
  EXPECT(change.exposure.direct_sun == -baseline.summaries(0, 240).at(0).day.mean.value().exposure.direct_sun);
}

static void unlike_runs_are_not_compared() {
  street::Section moved = canyon();
  moved.spots[0].z += 1;
  street::Simulation baseline(canyon(), equator()), design(canyon(), equator()), elsewhere(moved, equator());
  EXPECT(thrown<street::Refused>([&] { elsewhere.change_from(baseline, 0, 0); }) ==
         "spot 0 isn't at the same point in the two");

  street::Section along = canyon();
  along.spot_positions_mm = {1};
  EXPECT(thrown<street::Refused>([&] { street::Simulation(along, equator()).change_from(baseline, 0, 0); }) ==
         "spot 0 isn't at the same position along the street in the two");

  // The number that a sky's infrared once held means nothing.
  for (bool is_given : {false, true}) {
    street::Weather weather = {28, 30, 2, 0, 0, 400};
    if (!is_given) weather.sky_infrared.reset();
    baseline.step({28, 30, 2, 0, 0, {}});
    design.step(weather);
  }
  EXPECT(design.change_from(baseline, 0, 1).at(0).night.mean.value().feels_like == 0);
  EXPECT(thrown<street::Refused>([&] { design.change_from(baseline, 0, 2); }) ==
         "the two had different weather in hour 1");
}

// The canyon after a day, with a spot by each wall as well.
static street::Simulation three_spots(street::Section section = canyon()) {
  section.spots.insert(section.spots.end(), {{500, 1100}, {9500, 1100}});
  street::Simulation simulation(section, equator());
  for (int hour = 0; hour < 24; hour++) simulation.step(hot_at(hour));
  return simulation;
}

static void a_sidewalk_is_the_mean_of_its_spots() {
  street::Simulation simulation = three_spots();
  std::vector<street::Summary> spots = simulation.summaries(2, 23);
  for (auto period : {&street::Summary::day, &street::Summary::night}) {
    street::Period a = spots.at(0).*period, b = spots.at(2).*period;
    street::Period both = simulation.sidewalk_summary({2, 0}, 2, 23).*period;
    EXPECT(both.hours == a.hours);
    EXPECT(std::fabs(2 * both.mean.value().feels_like - a.mean.value().feels_like - b.mean.value().feels_like) < 1e-9);
    for (size_t band = 0; band < 5; band++) {
      EXPECT(std::abs(2 * both.band_hours.at(band) - a.band_hours.at(band) - b.band_hours.at(band)) <= 1);
    }
  }
  EXPECT(!simulation.sidewalk_summary({0, 1}, 0, 3).day.mean);
}

static void a_sidewalks_change_is_the_design_less_the_baseline() {
  street::Section pale = canyon();
  pale.materials[0].albedo = 0.6;
  street::Simulation baseline = three_spots(), design = three_spots(pale);
  street::Period before = baseline.sidewalk_summary({1, 2}, 8, 16).day;
  street::Period after = design.sidewalk_summary({1, 2}, 8, 16).day;
  street::Period change = design.sidewalk_change_from(baseline, {1, 2}, 8, 16).day;
  EXPECT(change.hours == 8 && change.mean.value().feels_like > 0);
  EXPECT(change.mean.value().feels_like == after.mean.value().feels_like - before.mean.value().feels_like);
  for (size_t band = 0; band < 5; band++) {
    EXPECT(change.band_hours.at(band) == after.band_hours.at(band) - before.band_hours.at(band));
  }
}

static void a_bad_list_of_spots_is_refused_with_the_reason() {
  street::Simulation simulation = three_spots();
  auto expect_reason = [&](std::vector<int64_t> spots, int64_t end_hour, const std::string &reason) {
    EXPECT(thrown<street::Refused>([&] { simulation.sidewalk_summary(spots, 0, end_hour); }) == reason);
    EXPECT(thrown<street::Refused>([&] { simulation.sidewalk_change_from(simulation, spots, 0, end_hour); }) == reason);
  };
  expect_reason({}, 25, "that isn't a span of the hours that have been stepped");
  expect_reason({}, 24, "a sidewalk needs at least one spot");
  expect_reason({0, 3}, 24, "there is no spot 3");
  expect_reason({INT64_MIN}, 24, "there is no spot -9223372036854775808");
  expect_reason({1, 0, 1, 7}, 24, "spot 1 is listed twice");
}

int main() {
  the_sun_crosses_the_gap_around_noon();
  a_bad_drawing_is_refused_with_the_reason();
  a_refusal_has_its_kinds_number();
  a_tree_drinks_what_it_is_given_and_then_only_shades();
  a_spot_in_a_gap_gets_the_sun();
  a_simulation_carries_on_after_a_refused_hour();
  a_measured_sky_is_used();
  each_hour_is_counted_in_one_band();
  a_span_of_one_hour_is_that_hour();
  running_out_of_memory_loses_only_that_simulation();
  designs_run_side_by_side_and_are_compared();
  unlike_runs_are_not_compared();
  a_sidewalk_is_the_mean_of_its_spots();
  a_sidewalks_change_is_the_design_less_the_baseline();
  a_bad_list_of_spots_is_refused_with_the_reason();
  std::puts("The C++ tests passed.");
}
