// Sends the lane of plain/lane.tests through the wrapper, and holds an hour to the plain model's, which
// it reads from standard input. Every field that goes in changes that hour, so a dropped one shows.
#include <cmath>
#include <cstdio>
#include <cstdlib>
#include <iostream>

#include "street.hpp"

static const street::Section lane = {
    .materials = {
        {.albedo = 0.12, .emissivity = 0.95, .layers = {{80, 0.9, 2e6}, {300, 1.4, 1.8e6}}, .back_temperature = 19},
        {.albedo = 0.45, .emissivity = 0.88, .layers = {{40, 0.5, 1.2e6}}, .back_temperature = 23},
        {.albedo = 0.3, .emissivity = 0.92, .layers = {{60, 1.1, 1.6e6}}},
    },
    .start = {1500, 9000},
    .outline = {{{1500, 3500}, 1}, {{1500, 0}, 2}, {{4000, 0}, 2}, {{13000, 0}, 0}, {{13000, 5000}, 1},
                {{14000, 6000}, 2}},
    .awnings = {{{13000, 3200}, {11000, 2700}, {0.55, 0.15, 0.85}}, {{1500, 2900}, {2400, 2600}, {0.25, 0.05, 0.7}}},
    .trees = {
        {{{3000, 3500}, {4200, 6500}, {5500, 3300}}, {0.18, 0.08, 0.96}, 6000, 45, 0.004, 240'000, 150'000},
        {{{8500, 4000}, {10000, 4200}, {10200, 6000}, {8300, 5600}}, {0.22, 0.12, 0.93}, 4000, 11, 0.007, 8000, 2500},
    },
    .spots = {{2700, 1100}, {7000, 1200}, {12100, 900}},
};

static const street::Setup lane_setup = {
    .site = {.latitude = 37.39, .longitude = -5.99, .bearing = 25},
    .start_unix_seconds = 1816041600,
    .start_temperature = 26,
    .street_wind_share = 0.35,
    .patch_mm = 4000,
    .band_limits = {24, 38, 44, 47},
};

static street::Weather lane_weather(int hour) {
  double warmth = 12 - std::abs(hour - 15);
  return {
      .air_temperature = 28 + warmth,
      .relative_humidity = 55 - 3 * warmth,
      .wind_speed = 0.25 * hour,
      .direct_normal = 5 <= hour && hour < 20 ? 600 + 20 * warmth : 50,
      .diffuse_horizontal = 5 <= hour && hour < 20 ? 80.0 + hour : 0.0,
      .sky_infrared = hour % 3 == 0 ? std::optional(370.0 + hour) : std::nullopt,
  };
}

// The file has two decimal places, and the two models differ by a few millionths.
template <class... Numbers> static void expect_row(const std::string &name, Numbers... numbers) {
  std::string label;
  std::cin >> label;
  for (double found : {double(numbers)...}) {
    double wanted = NAN;
    if (std::cin >> wanted && label == name && std::fabs(found - wanted) <= 0.02 + 1e-5 * std::fabs(wanted)) continue;
    std::fprintf(stderr, "lane.cpp: the row \"%s\" has %.2f, and not %.2f\n", name.c_str(), found, wanted);
    std::exit(1);
  }
}

int main() {
  street::Simulation simulation(lane, lane_setup);
  for (int hour = 0; hour < 13; hour++) simulation.step(lane_weather(hour));
  street::Hour hour = simulation.step(lane_weather(13), {5000, 9000});

  for (const street::Reading &spot : hour.spots) {
    const street::Conditions &felt = spot.conditions;
    const auto &e = felt.exposure;
    expect_row("minutes", spot.sunny_minutes);
    expect_row("exposure", e.total, e.sun, e.reflections, e.warm_surfaces, e.direct_sun, e.sky_infrared);
    expect_row("temperatures", felt.air_temperature, felt.radiant_temperature, felt.feels_like);
    expect_row("band", spot.band);
  }
  for (const street::TreeReading &tree : hour.trees) {
    expect_row("water", tree.soil_water_ml, tree.evaporated_ml, tree.drained_ml);
    expect_row("leaves", tree.cooling_watts, tree.leaf_temperature);
  }
  const street::Budget &b = hour.budget;
  expect_row("radiation", b.sunlight_in, b.sunlight_out, b.infrared_out);
  expect_row("heat", b.carried_off_by_air, b.evaporation, b.stored, b.passed_behind, b.in_transit);
  std::puts("The lane's hour is the plain model's.");
}
