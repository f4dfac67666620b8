// Compares pale paving with shade trees, for a sidewalk in Seville.
#include <algorithm>
#include <cmath>
#include <cstdio>

#include "street.hpp"

// A made-up heat wave. A real caller would read this from a weather file.
static street::Weather weather_at(int hour) {
  double sun = std::max(0.214 + 0.743 * std::cos((hour % 24 - 12) * 0.2618), 0.0);
  double warmth = std::cos((hour % 24 - 16) * 0.2618);
  return {.air_temperature = 33 + 8 * warmth, .relative_humidity = 34 - 15 * warmth, .wind_speed = 2,
          .direct_normal = 900 * std::sqrt(sun), .diffuse_horizontal = 115 * std::sqrt(sun)};
}

// Every design gets the same setup and ten days of the same weather.
static street::Simulation run(const street::Section &section) {
  street::Setup setup = {
      .site = {.latitude = 37.39, .longitude = -5.99, .bearing = 90},  // It runs east, so left is north.
      .start_unix_seconds = 1816041600,                                // 00:00 UTC on 20 July 2027.
      .start_temperature = 32,
  };
  street::Simulation simulation(section, setup);
  for (int hour = 0; hour < 240; hour++) {
    // One amount for each row of trees: 150 liters a tree, at 05:00.
    std::vector<int64_t> watering_ml(section.trees.size(), hour % 24 == 5 ? 150'000 : 0);
    simulation.step(weather_at(hour), watering_ml);
  }
  return simulation;
}

int main() {
  enum { wall, road };
  street::Section as_built = {
      // A layer has a thickness, a conductivity and a heat capacity.
      .materials = {{.albedo = 0.35, .emissivity = 0.9, .layers = {{300, 0.8, 1.5e6}}},
                    {.albedo = 0.1, .emissivity = 0.95, .layers = {{1000, 1.2, 1.8e6}}}},
      // Down the left wall, across the road and up the right wall.
      .start = {0, 10000},
      .outline = {{{0, 0}, wall}, {{9000, 0}, road}, {{9000, 10000}, wall}},
  };

  // The sun varies between trees, so the sidewalk has a spot at each meter from one to the next.
  std::vector<int64_t> sidewalk;
  for (int spot = 0; spot < 12; spot++) {
    sidewalk.push_back(spot);
    as_built.spots.push_back({1500, 1100});
    as_built.spot_positions_mm.push_back(1000 * spot);
  }

  street::Section paved = as_built, planted = as_built;
  paved.materials[road].albedo = 0.45;
  planted.trees = {{
      .crown = {{300, 3000}, {5700, 3000}, {5700, 8000}, {300, 8000}},
      .foliage = {.albedo = 0.18, .transmittance = 0.08, .emissivity = 0.96},
      .spacing_mm = 12000, .leaf_area = 70, .stomatal_conductance = 0.003,
      .soil_capacity_ml = 800'000, .soil_water_ml = 800'000, .length_mm = 3600,
  }};

  // Leave out the first two days, while the walls settle.
  street::Summary change = run(planted).sidewalk_change_from(run(paved), sidewalk, 48, 240);
  street::Conditions day = change.day.mean.value(), night = change.night.mean.value();
  std::puts("With trees in place of pale paving:");
  std::printf("It feels like %+.1f C by day and %+.1f C by night.\n", day.feels_like, night.feels_like);
  std::printf("By day, sun is %+.0f, reflections %+.0f and warm surfaces %+.0f W/m2.\n", day.exposure.sun,
              day.exposure.reflections, day.exposure.warm_surfaces);
  std::printf("Day hours in the hottest band: %+d.\n", int(change.day.band_hours.back()));
}
