// Makes up slatted awnings, and holds a day with the usual patches to one with patches of 25 mm.
#include <cmath>
#include <cstdio>
#include <random>

#include "street.hpp"

// The street is small, since small patches are slow. The slats cover half of it, or all.
static street::Section slatted_street(std::mt19937 &random) {
  auto between = [&](double low, double high) { return low + (high - low) * random() / random.max(); };
  street::Section section = {
      .materials = {{.albedo = 0.3, .emissivity = 0.9, .layers = {{300, 0.8, 1.5e6}}}},
      .start = {0, 4000},
      .outline = {{{0, 0}, 0}, {{3000, 0}, 0}, {{3000, 4000}, 0}},
      .spots = {{700, 1100}, {2300, 1100}},
  };

  double length = 100 * std::pow(8, between(0, 1)), tilt = between(0.2, 2.9);
  int64_t run = length * std::cos(tilt), rise = length * std::sin(tilt), spacing = length * between(0.25, 1);
  street::Cover cloth = {.albedo = between(0.3, 0.85), .transmittance = between(0, 0.1), .emissivity = 0.9};
  for (int64_t x = 0, end = random() % 2 ? 1500 : 3000; x + std::abs(run) <= end; x += spacing) {
    street::Point foot = {x + (run < 0 ? -run : 0), 3000}, top = {foot.x + run, foot.z + rise};
    section.awnings.push_back(random() % 2 ? street::Awning{foot, top, cloth} : street::Awning{top, foot, cloth});
  }
  return section;
}

// From 08:00 to 16:00 UTC in Seville in July.
static street::Simulation after_a_day(const street::Section &section, double bearing, int64_t patch_mm) {
  street::Simulation simulation(section, {{37.39, -5.99, bearing}, 1816070400, 32, 0.4, patch_mm});
  for (int hour = 0; hour < 8; hour++) simulation.step({35, 30, 2, 800, 100});
  return simulation;
}

int main() {
  std::mt19937 random;
  int too_far = 0;
  double largest_gap = 0;
  for (int count = 0; count < 24; count++) {
    street::Section section = slatted_street(random);
    double bearing = random() % 360, gap = 0;
    street::Simulation usual = after_a_day(section, bearing, 500), fine = after_a_day(section, bearing, 25);
    for (const street::Summary &change : usual.change_from(fine, 0, 8)) {
      gap = std::fmax(gap, std::fabs(change.day.mean.value().feels_like));
    }
    too_far += gap > 0.25;
    largest_gap = std::fmax(largest_gap, gap);
  }
  std::printf("%d slatted awnings are over 0.25 C out, and the worst is %.2f C out.\n", too_far, largest_gap);
  return too_far > 0;
}
