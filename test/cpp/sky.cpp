// Prints what the library takes a sky's infrared to be, when it's written as the macro SKY.
#include <cstdio>

#include "street.hpp"

// On open ground the sky fills half of a body's view, and the body takes in 97% of its infrared.
static double sky_in(const street::Weather &weather) {
  street::Section ground = {
      .materials = {{.albedo = 0.2, .emissivity = 0.9, .layers = {{300, 0.8, 1.5e6}}}},
      .start = {0, 0},
      .outline = {{{1000, 0}, 0}},
      .spots = {{500, 1100}},
  };
  street::Hour hour = street::Simulation(ground, {{37, -6, 90}, 1816041600, 30}).step(weather);
  return hour.spots.at(0).conditions.exposure.sky_infrared * 2 / 0.97;
}

int main() {
  double ir = 400;
  std::optional<double> measured = 400, missing;
  double sky = sky_in({.air_temperature = 28, .relative_humidity = 30, .sky_infrared = SKY});
  if (sky == sky_in({.air_temperature = 28, .relative_humidity = 30})) {
    std::puts("the estimate");
  } else {
    std::printf("%.0f\n", sky);
  }
}
