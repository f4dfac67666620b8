// Runs the built library at the largest sizes that a heat office is likely to ask for.
#include <chrono>
#include <cmath>
#include <cstdio>
#include <ctime>
#include <numeric>

#include "street.hpp"

// A street 12 m wide with an arcade, an awning, two rows of trees that overlap, and 50 spots.
static street::Section busy_street() {
  street::Cover cover = {.albedo = 0.2, .transmittance = 0.1, .emissivity = 0.95};
  street::Section section = {
      .materials = {{.albedo = 0.3, .emissivity = 0.9, .layers = {{400, 1.0, 1.8e6}}, .back_temperature = 25}},
      .start = {0, 18000},
      .outline = {{{2000, 18000}, 0}, {{2000, 4000}, 0}, {{0, 4000}, 0}, {{0, 0}, 0}, {{14000, 0}, 0},
                  {{14000, 12000}, 0}},
      .awnings = {{{14000, 3500}, {12000, 3000}, cover}},
  };
  for (int64_t x : {4000, 8000}) {
    std::vector<street::Point> crown = {{x - 2500, 6000}, {x, 9000}, {x + 2500, 6000}, {x, 4000}};
    section.trees.push_back({crown, cover, 6000, 60, 0.003, 900'000, 900'000});
  }
  for (int spot = 0; spot < 50; spot++) section.spots.push_back({250 + 275 * spot, 1100});
  return section;
}

static street::Simulation run(int64_t patch_mm, int hours) {
  auto start = std::chrono::steady_clock::now();
  street::Simulation simulation(busy_street(), {{37.39, -5.99, 30}, 1816041600, 30, 0.4, patch_mm});
  for (int hour = 0; hour < hours; hour++) {
    double warmth = std::cos((hour % 24 - 16) * 0.2618);
    street::Weather weather = {32 + 8 * warmth, 30, 2, 800, 6 <= hour % 24 && hour % 24 < 19 ? 100.0 : 0.0, {}};
    try {
      simulation.step(weather, {5000, 0});
    } catch (const street::Refused &refused) {
      // This made-up weather doesn't know when the sun sets in each season.
      if (refused.fault.kind != street_Fault_sunshine_at_night) throw;
      weather.direct_normal = 0;
      simulation.step(weather, {5000, 0});
    }
  }
  std::chrono::duration<double> taken = std::chrono::steady_clock::now() - start;
  std::printf("%d hours with %d mm patches took %.2f s.\n", hours, int(patch_mm), taken.count());
  return simulation;
}

// The processor's seconds for ten days of ten rows that all overlap, which is the most work for gaps.
static double seconds_for_ten_rows(std::optional<int64_t> length_mm) {
  street::Section section = busy_street();
  street::Tree row = section.trees[0];
  row.spacing_mm = 30'000;
  row.length_mm = length_mm;
  section.trees.clear();
  for (int count = 0; count < 10; count++) {
    section.trees.push_back(row);
    for (street::Point &corner : row.crown) corner = {corner.x + 300, corner.z + 70};
  }

  double least = INFINITY;
  for (int attempt = 0; attempt < 3; attempt++) {
    std::clock_t start = std::clock();
    street::Simulation simulation(section, {{37.39, -5.99, 30}, 1816041600, 30});
    for (int hour = 0; hour < 240; hour++) simulation.step({32, 30, 2, 50, 100, {}});
    least = std::fmin(least, double(std::clock() - start) / CLOCKS_PER_SEC);
  }
  return least;
}

int main() {
  double slowdown = seconds_for_ten_rows(3600) / seconds_for_ten_rows({});
  std::printf("Gaps in ten rows took %.1f times as long as hedges.\n", slowdown);
  if (slowdown > 3) return 1;

  street::Simulation year = run(500, 8760);
  std::vector<street::Summary> summaries = year.summaries(0, 8760);
  std::vector<int64_t> spots(summaries.size());
  std::iota(spots.begin(), spots.end(), 0);
  summaries.push_back(year.sidewalk_summary(spots, 0, 8760));
  if (year.sidewalk_change_from(year, spots, 0, 8760).day.mean.value().feels_like != 0) return 1;
  for (const street::Summary &summary : summaries) {
    int64_t counted = 0;
    for (const street::Period &period : {summary.day, summary.night}) {
      for (int64_t hours : period.band_hours) counted += hours;
    }
    if (counted != 8760) return 1;
  }

  // Patches a tenth of the usual size should hardly change any hour at any spot.
  street::Simulation fine = run(50, 48);
  double largest_gap = 0;
  for (int hour = 0; hour < 48; hour++) {
    for (const street::Summary &change : fine.change_from(year, hour, hour + 1)) {
      street::Conditions gap = (change.day.mean ? change.day : change.night).mean.value();
      largest_gap = std::fmax(largest_gap, std::fabs(gap.feels_like));
    }
  }
  std::printf("They differ by at most %.3f C.\n", largest_gap);
  return largest_gap < 0.1 ? 0 : 1;
}
