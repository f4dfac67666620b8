// Tests the built library from C++.
#include <cstdio>
#include <cstdlib>

#include "street.hpp"

#define EXPECT(...) expect((__VA_ARGS__), #__VA_ARGS__, __LINE__)

static void expect(bool is_true, const char *what, int line) {
  if (is_true) return;
  std::fprintf(stderr, "tests.cpp:%d: failed: %s\n", line, what);
  std::exit(1);
}

// Returns the message of the Error that the action throws.
template <class Error, class Action> static std::string thrown(Action action) {
  try {
    action();
  } catch (const Error &error) {
    return error.what();
  }
  return "";
}

// Walls 10 m high and 10 m apart, with a spot in the middle.
static street::Section canyon() {
  return {
      .materials = {{.albedo = 0.2, .emissivity = 0.9, .layers = {{300, 0.8, 1.5e6}}}},
      .start = {0, 10000},
      .outline = {{{0, 0}, 0}, {{10000, 0}, 0}, {{10000, 10000}, 0}},
      .spots = {{5000, 1100}},
  };
}

// A street that runs north on the equator, from midnight at the March equinox of 2027.
static street::Setup equator() {
  return {.site = {.latitude = 0, .longitude = 0, .bearing = 0}, .start_unix_seconds = 1805500800};
}

static void the_sun_crosses_the_gap_around_noon() {
  street::Simulation simulation(canyon(), equator());
  int64_t minutes = 0;
  for (int hour = 0; hour < 24; hour++) minutes += simulation.step().spots.at(0).sunny_minutes;
  EXPECT(minutes == 235);  // The gap is 58.7 degrees wide, and the sun takes 4 minutes for each.
}

static void a_bad_drawing_is_refused_with_the_reason() {
  street::Section section = canyon();
  section.spots.push_back({5000, -1});
  auto make = [&] { street::Simulation(section, equator()); };
  EXPECT(thrown<street::Refused>(make) == "spot 1 isn't in the open air of the street");

  section = canyon();
  section.materials[0].albedo = 1.5;
  EXPECT(thrown<street::Stopped>(make).find("LightShare") != std::string::npos);
}

int main() {
  the_sun_crosses_the_gap_around_noon();
  a_bad_drawing_is_refused_with_the_reason();
  std::puts("The C++ tests passed.");
}
