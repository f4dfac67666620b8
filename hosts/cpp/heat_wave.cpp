// Compares five designs for a narrow street in Seville, through ten days of a made-up heat wave, and
// then four spacings of separate trees.
#include <algorithm>
#include <cmath>
#include <cstdio>
#include <numbers>
#include <numeric>

#include "street.hpp"

using std::numbers::pi;

constexpr int days = 10;
constexpr int first_counted_hour = 2 * 24;  // The walls need some days to forget how they began.

// The street runs east, so the drawing's left is north, and its left sidewalk gets the sun.
const street::Setup seville = {
    .site = {.latitude = 37.39, .longitude = -5.99, .bearing = 90},
    .start_unix_seconds = 1816041600,  // 00:00 UTC on 20 July 2027.
    .start_temperature = 32,
};

// A real caller would read this from a weather file.
static street::Weather weather_at(int hour) {
  double solar_time = hour % 24;  // At mid-hour, since noon here is at 12:30 UTC.
  double sun_height = std::max(0.214 + 0.743 * std::cos(pi * (solar_time - 12) / 12), 0.0);
  double warmth = std::cos(pi * (solar_time - 16) / 12);
  return {
      .air_temperature = 33 + 8 * warmth,
      .relative_humidity = 34 - 15 * warmth,
      .wind_speed = 2 + warmth,
      .direct_normal = sun_height > 0 ? 1000 * std::exp(-0.16 / sun_height) : 0,
      .diffuse_horizontal = 115 * std::sqrt(sun_height),
      .sky_infrared = {},
  };
}

enum { plaster, sidewalk, road };

// It's 9 m wide between 10 m walls, with a spot on each sidewalk.
static street::Section as_built() {
  street::Layer earth = {900, 1.2, 1.8e6};
  return {
      .materials = {
          {.albedo = 0.35, .emissivity = 0.9, .layers = {{300, 0.8, 1.5e6}}, .back_temperature = 27},
          {.albedo = 0.2, .emissivity = 0.92, .layers = {{100, 1.4, 2.0e6}, earth}, .back_temperature = 25},
          {.albedo = 0.1, .emissivity = 0.95, .layers = {{100, 0.9, 2.0e6}, earth}, .back_temperature = 25},
      },
      .start = {0, 10000},
      .outline = {{{0, 0}, plaster}, {{2500, 0}, sidewalk}, {{6500, 0}, road}, {{9000, 0}, sidewalk},
                  {{9000, 10000}, plaster}},
      .spots = {{1500, 1100}, {7500, 1100}},
  };
}

static street::Section with_pale_paving() {
  street::Section section = as_built();
  section.materials[sidewalk].albedo = section.materials[road].albedo = 0.45;
  return section;
}

static street::Section with_awning() {
  street::Section section = as_built();
  section.awnings = {{{0, 3600}, {2800, 3000}, {.albedo = 0.55, .transmittance = 0.1, .emissivity = 0.9}}};
  return section;
}

static street::Section with_trees() {
  std::vector<street::Point> crown;
  for (int corner = 0; corner < 16; corner++) {
    double angle = corner * pi / 8;
    crown.push_back({2800 + std::lround(2700 * std::cos(angle)), 5500 + std::lround(2500 * std::sin(angle))});
  }

  street::Section section = as_built();
  section.trees = {{
      .crown = crown,
      .foliage = {.albedo = 0.18, .transmittance = 0.08, .emissivity = 0.96},
      .spacing_mm = 6000,
      .leaf_area = 70,
      .stomatal_conductance = 0.003,
      .soil_capacity_ml = 800'000,
      .soil_water_ml = 800'000,
  }};
  return section;
}

struct Design {
  const char *name;
  street::Simulation simulation;
  int64_t daily_watering_ml = 0;
};

// What one tree did.
struct WaterUse {
  double liters;
  int last_cooling_hour;
};

static WaterUse run(Design &design) {
  int last_cooling_hour = -1;
  int64_t evaporated_ml = 0;
  for (int hour = 0; hour < 24 * days; hour++) {
    std::vector<int64_t> watering_ml;
    if (design.daily_watering_ml > 0 && hour % 24 == 5) watering_ml = {design.daily_watering_ml};

    for (const street::TreeReading &tree : design.simulation.step(weather_at(hour), watering_ml).trees) {
      evaporated_ml += tree.evaporated_ml;
      if (tree.cooling_watts > 0) last_cooling_hour = hour;
    }
  }

  return {evaporated_ml / 1000.0, last_cooling_hour};
}

static void print_bands(const street::Period &period) {
  for (int64_t hours : period.band_hours) std::printf("%4d", int(hours));
  std::puts("");
}

static void print_row(const char *name, const street::Period &period, const street::Period &change) {
  street::Conditions mean = period.mean.value();
  std::printf("%-16s%5.0f%8.0f%9.0f%7.1f%7.1f%+8.1f  ", name, mean.exposure.sun, mean.exposure.reflections,
              mean.exposure.warm_surfaces, mean.air_temperature, mean.feels_like, change.mean.value().feels_like);
  print_bands(period);
}

// Direct sun varies along the street, so the north sidewalk gets a spot at each meter of one spacing.
static street::Section along_north_sidewalk(street::Section section, int64_t spacing_mm) {
  section.spots.clear();
  for (int64_t position_mm = 0; position_mm < spacing_mm; position_mm += 1000) {
    section.spots.push_back({1500, 1100});
    section.spot_positions_mm.push_back(position_mm);
  }
  return section;
}

static void print_spacing(int64_t spacing_mm) {
  street::Section planted = with_trees();
  planted.trees[0].spacing_mm = spacing_mm;
  planted.trees[0].length_mm = 3600;  // Two thirds of the crown's width.

  Design bare = {"As built", {along_north_sidewalk(as_built(), spacing_mm), seville}};
  Design design = {"Separate trees", {along_north_sidewalk(planted, spacing_mm), seville}, 150'000};
  run(bare);
  double liters = run(design).liters;

  std::vector<int64_t> spots(spacing_mm / 1000);
  std::iota(spots.begin(), spots.end(), 0);
  auto summary = design.simulation.sidewalk_summary(spots, first_counted_hour, 24 * days);
  auto change = design.simulation.sidewalk_change_from(bare.simulation, spots, first_counted_hour, 24 * days);
  std::printf("%5d m%+10.1f%+10.1f%18.0f       ", int(spacing_mm / 1000), change.day.mean.value().feels_like,
              change.night.mean.value().feels_like, liters * 100'000 / spacing_mm);
  print_bands(summary.day);
}

int main() {
  Design designs[] = {
      {"As built", {as_built(), seville}},
      {"Pale paving", {with_pale_paving(), seville}},
      {"Awning", {with_awning(), seville}},
      {"Watered trees", {with_trees(), seville}, 150'000},
      {"Unwatered trees", {with_trees(), seville}},
  };
  for (Design &design : designs) {
    WaterUse use = run(design);
    if (use.last_cooling_hour < 0) continue;
    std::printf("%s: each evaporated %.0f liters, and last cooled itself on day %d of %d.\n", design.name, use.liters,
                use.last_cooling_hour / 24 + 1, days);
  }

  for (int spot : {0, 1}) {
    for (auto period : {&street::Summary::day, &street::Summary::night}) {
      std::printf("\n%s sidewalk by %s\n", spot == 0 ? "North" : "South",
                  period == &street::Summary::day ? "day" : "night");
      std::puts("                   Absorbed, W/m2            Celsius         Hours that feel like\n"
                "                  sun reflect surfaces    air  feels  change   <27 27+ 32+ 41+ 54+");
      for (const Design &design : designs) {
        auto summary = design.simulation.summaries(first_counted_hour, 24 * days)[spot];
        auto change = design.simulation.change_from(designs[0].simulation, first_counted_hour, 24 * days)[spot];
        print_row(design.name, summary.*period, change.*period);
      }
    }
  }

  std::puts("\nSeparate watered trees, along the north sidewalk\n"
            "         Change in feel, C  Liters evaporated   Day hours that feel like\n"
            "Spacing    by day  by night    for each 100 m        <27 27+ 32+ 41+ 54+");
  for (int64_t spacing_mm : {6000, 12'000, 25'000, 100'000}) print_spacing(spacing_mm);
}
