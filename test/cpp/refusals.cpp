// Gives the built library each kind of bad input. Only a caller in C++ can pass a number that's
// outside its type's range, so no test in Stet can try that.
#include <cmath>
#include <cstdio>
#include <functional>
#include <type_traits>

#include "street.hpp"

// Callers rely on these numbers, which come from the order of the kinds in src/faults.stet.
static_assert(street_Fault_outline_not_left_to_right == 0);
static_assert(street_Fault_outline_touches_itself == 1);
static_assert(street_Fault_unknown_material == 2);
static_assert(street_Fault_awning_has_no_length == 3);
static_assert(street_Fault_crown_has_no_area == 4);
static_assert(street_Fault_crown_touches_itself == 5);
static_assert(street_Fault_spot_not_in_open_air == 6);
static_assert(street_Fault_band_limits_not_rising == 7);
static_assert(street_Fault_weather_out_of_range == 8);
static_assert(street_Fault_watering_not_one_for_each_tree == 9);
static_assert(street_Fault_watering_out_of_range == 10);
static_assert(street_Fault_hours_not_stepped == 11);
static_assert(street_Fault_not_comparable == 12);
static_assert(street_Fault_spot_differs == 13);
static_assert(street_Fault_weather_differs == 14);
static_assert(street_Fault_sunshine_at_night == 15);
static_assert(street_Fault_crown_is_buried == 16);
static_assert(street_Fault_awning_is_buried == 17);
static_assert(street_Fault_crown_has_no_length == 18);
static_assert(street_Fault_tree_position_out_of_range == 19);
static_assert(street_Fault_spot_position_out_of_range == 20);
static_assert(street_Fault_more_positions_than_spots == 21);
static_assert(street_Fault_no_spots_listed == 22);
static_assert(street_Fault_unknown_spot == 23);
static_assert(street_Fault_spot_listed_twice == 24);
static_assert(street_Fault_roof_too_thin == 25);
static_assert(street_Fault_spot_position_differs == 26);

// A good street and a good hour, for each test to spoil in one way.
struct Input {
  street::Section section = {
      .materials = {{.albedo = 0.2, .emissivity = 0.9, .layers = {{300, 0.8, 1.5e6}}},
                    {.albedo = 0.1, .emissivity = 0.9, .layers = {{50, 1, 2e6}, {50, 1, 2e6}}, .back_temperature = 20}},
      .start = {0, 9000},
      .outline = {{{0, 0}, 0}, {{9000, 0}, 1}, {{9000, 9000}, 0}},
      .awnings = {{{0, 3000}, {2000, 3000}, {0, 0, 0.9}}, {{7000, 3000}, {9000, 3000}, {0, 0, 0.9}}},
      .trees = {{{{2000, 4000}, {3000, 6000}, {4000, 4000}}, {0, 0, 0.9}, 5000, 40, 0.004, 9000, 0},
                {{{5000, 4000}, {6000, 6000}, {7000, 4000}}, {0, 0, 0.9}, 5000, 40, 0.004, 9000, 0}},
      .spots = {{1000, 1100}, {8000, 1100}},
  };
  street::Setup setup = {{37, -6, 90}, 1816084800, 30, 0.4, 20'000'000};
  street::Weather weather = {35, 30, 2, 800, 100, 400};
  std::vector<int64_t> watering_ml = {0, 0};
};

static int failures = 0;

static void expect_outcome(const char *what, std::function<void(Input &)> change, const std::string &wanted) {
  Input input;
  change(input);
  std::string found = "accepted";
  try {
    street::Simulation(input.section, input.setup).step(input.weather, input.watering_ml);
  } catch (const street::Refused &refused) {
    found = refused.what();
  } catch (const street::Stopped &stopped) {
    found = std::string("stopped: ") + stopped.what();
  }

  // A stop's message names the type, along with a place in the source.
  bool names_type = found.starts_with("stopped: ") && found.find("isn't a valid " + wanted + " (") != std::string::npos;
  if (found == wanted || names_type) return;
  std::fprintf(stderr, "refusals.cpp: %s: got \"%s\", and not \"%s\"\n", what, found.c_str(), wanted.c_str());
  failures++;
}

// Both ends of a range are accepted. The next number beyond each is not, and nor is a NaN.
template <class T>
static void expect_range(const char *what, T &(*field)(Input &), std::type_identity_t<T> low,
                         std::type_identity_t<T> high, const std::string &reason) {
  std::vector<T> outside = {low - 1, high + 1};
  if constexpr (std::is_same_v<T, double>) {
    outside = {std::nextafter(low, -INFINITY), std::nextafter(high, INFINITY), NAN};
  }
  for (T value : {low, high}) expect_outcome(what, [&](Input &input) { field(input) = value; }, "accepted");
  for (T value : outside) expect_outcome(what, [&](Input &input) { field(input) = value; }, reason);
}

#define RANGE(field, ...) expect_range(#field, +[](Input &input) -> auto & { return input.field; }, __VA_ARGS__)
#define SPOIL(reason, ...) expect_outcome(#__VA_ARGS__, [](Input &input) { input.__VA_ARGS__; }, reason)

static void each_number_of_a_section_has_its_range() {
  RANGE(section.materials[1].albedo, 0, 0.99, "LightShare");
  RANGE(section.materials[1].emissivity, 0.01, 1, "Emissivity");
  RANGE(section.materials[1].back_temperature.value(), -100, 100, "Celsius");
  RANGE(section.materials[1].layers[1].thickness_mm, 1, 20'000'000, "Length");
  RANGE(section.materials[1].layers[1].conductivity, 0.001, 1000, "Layer");
  RANGE(section.materials[1].layers[1].heat_capacity, 100, 1e8, "Layer");
  SPOIL("Material", section.materials[1].layers.clear());
  SPOIL("Size", section.outline[1].material = -1);

  RANGE(section.awnings[1].to.x, -10'000'000, 10'000'000, "Coordinate");
  RANGE(section.awnings[1].cloth.transmittance, 0, 0.99, "LightShare");
  SPOIL("Cover", section.awnings[1].cloth = {0.5, 0.5, 0.9});

  RANGE(section.trees[1].crown[1].z, -10'000'000, 10'000'000, "Coordinate");
  RANGE(section.trees[1].foliage.emissivity, 0.01, 1, "Emissivity");
  RANGE(section.trees[1].spacing_mm, 1, 20'000'000, "Length");
  RANGE(section.trees[1].leaf_area, 0.01, 1e5, "Tree");
  RANGE(section.trees[1].stomatal_conductance, 0, 0.1, "Tree");
  RANGE(section.trees[1].soil_capacity_ml, 0, 1'000'000'000'000, "Milliliters");
  SPOIL("accepted", section.trees[1].soil_water_ml = 9000);
  SPOIL("Tree", section.trees[1].soil_water_ml = 9001);
}

static void each_length_and_position_has_its_range() {
  for (int64_t length : {int64_t(1), INT64_MAX}) {
    expect_outcome("length_mm", [&](Input &input) { input.section.trees[1].length_mm = length; }, "accepted");
  }
  SPOIL("the crown of tree 1 has a length under 1 mm", section.trees[1].length_mm = 0);
  RANGE(section.trees[1].position_mm, -10'000'000, 10'000'000, "the position of tree 1 is more than 10 km from 0");
  SPOIL("accepted", section.spot_positions_mm = {10'000'000, -10'000'000});
  SPOIL("the position of spot 1 is more than 10 km from 0", section.spot_positions_mm = {0, INT64_MIN});
  SPOIL("there are more positions than spots", section.spot_positions_mm = {0, 0, 0});
}

// For a place or a time that may be in the night, when no stronger beam is accepted.
static street::Setup &dimly_lit(Input &input) {
  input.weather.direct_normal = 50;
  return input.setup;
}

#define DIM_RANGE(field, ...) \
  expect_range(#field, +[](Input &input) -> auto & { return dimly_lit(input).field; }, __VA_ARGS__)

static void each_number_of_a_setup_has_its_range() {
  DIM_RANGE(site.latitude, -90, 90, "Site");
  DIM_RANGE(site.longitude, -180, 180, "Site");
  RANGE(setup.site.bearing, 0, 360, "Site");
  DIM_RANGE(start_unix_seconds, -5'364'662'400, 7'258'118'400, "UnixSeconds");
  RANGE(setup.start_temperature, -100, 100, "Celsius");
  RANGE(setup.street_wind_share, 0, 1, "Setup");
  SPOIL("Length", setup.patch_mm = 0);
  SPOIL("Finite", setup.band_limits = {27, NAN});
}

static void each_number_of_an_hour_has_its_range() {
  RANGE(weather.air_temperature, -100, 70, "the weather's air_temperature is out of range");
  RANGE(weather.relative_humidity, 0, 100, "the weather's relative_humidity is out of range");
  RANGE(weather.wind_speed, 0, 120, "the weather's wind_speed is out of range");
  RANGE(weather.direct_normal, 0, 1500, "the weather's direct_normal is out of range");
  RANGE(weather.diffuse_horizontal, 0, 1500, "the weather's diffuse_horizontal is out of range");
  RANGE(weather.sky_infrared.value(), 0, 1500, "the weather's sky_infrared is out of range");
  RANGE(watering_ml[1], 0, 1'000'000'000'000, "the watering of tree 1 is out of range");
  SPOIL("the watering must have one amount for each tree, or none", watering_ml = {0});
}

static void each_fault_of_a_drawing_names_its_part() {
  SPOIL("the outline must run from its leftmost point to its rightmost", section.start.x = 1);
  SPOIL("stretch 3 touches an earlier part of the outline", section.outline.push_back({{9000, 5000}, 0}));
  SPOIL("stretch 1 names a material that isn't in the list", section.outline[1].material = 2);
  SPOIL("awning 1 has no length", section.awnings[1].to = {7000, 3000});
  SPOIL("the crown of tree 1 has no area", section.trees[1].crown.pop_back());
  SPOIL("the crown of tree 1 touches itself", section.trees[1].crown.push_back({5000, 6000}));
  SPOIL("awning 1 is buried in a building or the ground", section.awnings[1].from = {11000, 3000});
  SPOIL("the crown of tree 1 is buried in a building or the ground",
        section.trees[1].crown = {{5000, -4000}, {6000, -6000}, {7000, -4000}});
  SPOIL("spot 1 isn't in the open air of the street", section.spots[1] = {6000, 5000});
  SPOIL("each heat band's limit must be above the one before", setup.band_limits = {32, 27});
  SPOIL("stretch 2 has less than 50 mm of roof above its middle, so draw a thin roof as an awning",
        section.outline.insert(input.section.outline.begin(), {{{0, 8002}, 0}, {{900, 8000}, 0}, {{0, 8000}, 0}}));
}

int main() {
  each_number_of_a_section_has_its_range();
  each_length_and_position_has_its_range();
  each_number_of_a_setup_has_its_range();
  each_number_of_an_hour_has_its_range();
  each_fault_of_a_drawing_names_its_part();
  if (failures > 0) return 1;
  std::puts("Each bad input is refused with its reason.");
}
