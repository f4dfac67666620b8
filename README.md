# One Street Through a Heat Wave

This C++ library compares what trees, awnings and pale paving do for pedestrians, by day and by
night. You give it a street's cross section, its materials, the weather and the watering. It casts
shadows, bounces sunlight, stores heat in walls and dries the trees' soil, in steps of five minutes.
For each hour at each spot on the sidewalk, it tells you how much radiation a person takes in from
sun, reflections and warm surfaces, how hot that feels, and which heat band that is in.

**It hasn't been checked against measurements in a real street.** Use it to rank designs, and not to
forecast temperatures. Read the [limits](#limits) before you rely on a small difference.

## Compare two designs
Make a simulation of each design, step both through the same weather, and ask one for its change
from the other. This program is hosts/cpp/compare.cpp. Its lengths are whole millimeters, with x to
the right and z up.
```cpp
// Compares pale paving with shade trees, for a sidewalk in Seville.
#include <algorithm>
#include <cmath>
#include <cstdio>

#include "street.hpp"

// A made-up heat wave. A real caller would read this from a weather file.
static street::Weather weather_at(int hour) {
  double sun = std::max(0.214 + 0.743 * std::cos((hour % 24 - 12) * 0.2618), 0.0);
  double warmth = std::cos((hour % 24 - 16) * 0.2618);
  return {.air_temperature = 33 + 8 * warmth, .relative_humidity = 34 - 15 * warmth, .wind_speed = 2,
          .direct_normal = 900 * std::sqrt(sun), .diffuse_horizontal = 115 * std::sqrt(sun)};
}

// Every design gets the same setup and ten days of the same weather.
static street::Simulation run(const street::Section &section) {
  street::Setup setup = {
      .site = {.latitude = 37.39, .longitude = -5.99, .bearing = 90},  // It runs east, so left is north.
      .start_unix_seconds = 1816041600,                                // 00:00 UTC on 20 July 2027.
      .start_temperature = 32,
  };
  street::Simulation simulation(section, setup);
  for (int hour = 0; hour < 240; hour++) {
    // One amount for each row of trees: 150 liters a tree, at 05:00.
    std::vector<int64_t> watering_ml(section.trees.size(), hour % 24 == 5 ? 150'000 : 0);
    simulation.step(weather_at(hour), watering_ml);
  }
  return simulation;
}

int main() {
  enum { wall, road };
  street::Section as_built = {
      // A layer has a thickness, a conductivity and a heat capacity.
      .materials = {{.albedo = 0.35, .emissivity = 0.9, .layers = {{300, 0.8, 1.5e6}}},
                    {.albedo = 0.1, .emissivity = 0.95, .layers = {{1000, 1.2, 1.8e6}}}},
      // Down the left wall, across the road and up the right wall.
      .start = {0, 10000},
      .outline = {{{0, 0}, wall}, {{9000, 0}, road}, {{9000, 10000}, wall}},
  };

  // The sun varies between trees, so the sidewalk has a spot at each meter from one to the next.
  std::vector<int64_t> sidewalk;
  for (int spot = 0; spot < 12; spot++) {
    sidewalk.push_back(spot);
    as_built.spots.push_back({1500, 1100});
    as_built.spot_positions_mm.push_back(1000 * spot);
  }

  street::Section paved = as_built, planted = as_built;
  paved.materials[road].albedo = 0.45;
  planted.trees = {{
      .crown = {{300, 3000}, {5700, 3000}, {5700, 8000}, {300, 8000}},
      .foliage = {.albedo = 0.18, .transmittance = 0.08, .emissivity = 0.96},
      .spacing_mm = 12000, .leaf_area = 70, .stomatal_conductance = 0.003,
      .soil_capacity_ml = 800'000, .soil_water_ml = 800'000, .length_mm = 3600,
  }};

  // Leave out the first two days, while the walls settle.
  street::Summary change = run(planted).sidewalk_change_from(run(paved), sidewalk, 48, 240);
  street::Conditions day = change.day.mean.value(), night = change.night.mean.value();
  std::puts("With trees in place of pale paving:");
  std::printf("It feels like %+.1f C by day and %+.1f C by night.\n", day.feels_like, night.feels_like);
  std::printf("By day, sun is %+.0f, reflections %+.0f and warm surfaces %+.0f W/m2.\n", day.exposure.sun,
              day.exposure.reflections, day.exposure.warm_surfaces);
  std::printf("Day hours in the hottest band: %+d.\n", int(change.day.band_hours.back()));
}
```
Build and run it from the top of the project. You need `stet` and a C++20 compiler.
```sh
stet release street.stet --lib c -o dist/c
(cd dist/c && cc -O2 -c street_rt.c street_try.c)
c++ -std=c++20 -O2 -Idist/c hosts/cpp/compare.cpp dist/c/*.o dist/c/libstreet.a -pthread -o dist/compare
dist/compare
```
After the build's own report, it prints this. A negative number means that the trees give less.
```text
With trees in place of pale paving:
It feels like -7.0 C by day and +0.1 C by night.
By day, sun is -47, reflections -54 and warm surfaces -8 W/m2.
Day hours in the hottest band: -45.
```
The sample, hosts/cpp/heat_wave.cpp, builds in the same way, and compares five designs and four
spacings of trees. The temperatures quoted below are "feels like" temperatures, mostly from its
street.

## Write your own caller
Include hosts/cpp/street.hpp. The generated dist/c/street.h gives each field's unit and range, and
NOTES.md has the model's finer rules. Hours and spots count from 0, and a span leaves out
`end_hour`.

| Call | What it gives |
|-|-|
| `step(weather, watering_ml)` | It steps one hour, and gives each spot's exposure and band, each tree's water and cooling, and where the energy went. |
| `summaries(first_hour, end_hour)` | It gives each spot's means and its hours in each band, by day and by night. |
| `change_from(baseline, first_hour, end_hour)` | It gives those summaries less the baseline's. |
| `sidewalk_summary(spots, first_hour, end_hour)` | It gives one summary for the spots that you list, in any order. That has one spot's number of hours, and the mean of the spots' means and of their hours in each band. |
| `sidewalk_change_from(baseline, spots, first_hour, end_hour)` | It gives that summary less the baseline's. |

**Heat bands are of Steadman's apparent ("feels like") temperature,** which takes in radiation, the
air's temperature, humidity and wind. The setup's `band_limits` are 27, 32, 41 and 54 C unless you
give others.

**Two designs are only compared if they're alike.** They need the same site, start time and bands,
and the same spots at the same points and positions in the same order, even those that a sidewalk
doesn't list. They also need exactly the same weather in every hour from 0 up to `end_hour`, since
walls remember the hours before the span. A sky's infrared that's left out differs from any that's
given, and refused hours don't count. The rest of the drawing, the watering, the starting
temperature, the share of the wind and the patch size may differ. For moved spots or other weather,
use each design's `summaries`.

**A spot has to be in the open air, which is judged in the cross section.** It must be strictly
between the outline's ends, above the outline, and outside every awning and every crown's outline.
So a spot within a crown's outline is refused even if it stands in a gap between the trees.

**A shape can't be buried.** A crown needs some area outside the buildings and the ground, and an
awning needs some length outside them or along their surface. Touching at a point isn't enough, and
the plains beyond the outline's ends are ground. Where two awnings, or two crowns, are drawn in the
same place, the later one hides the earlier.

**A row of trees is an endless hedge** unless its `length_mm` is less than its spacing. Each crown
is then the drawn outline, running that far along the street, with flat ends. One begins at
`position_mm`, and they repeat both ways forever. Positions of rows and spots grow in the direction
of the bearing, and are 0 if left out. Leaves, soil, watering and readings are for one tree. Spread
a sidewalk's spots over one whole spacing or, if rows have different spacings, until their pattern
repeats.

**The start is in UTC,** but most weather files are in local time. Take the time at which the file's
first hour begins, and subtract the file's offset from UTC, so that midnight at UTC-5 is 05:00. Many
files stamp each hour with its end, and keep to standard time all summer. A night hour is refused if
its direct beam is above 50 W/m2. A weaker beam is dropped, and diffuse light isn't checked. If you
have measured the sky's infrared, write it as `weather.sky_infrared = 400`. Otherwise it's estimated
for a clear sky.

**Bad input throws `street::Refused`,** which says what's wrong with a drawing, an hour, a span, a
list of spots or a comparison. That includes a crown's length under 1 mm and a position more than
10 km from 0. Any other number outside its range in a section or a setup throws `street::Stopped`.

## Limits

### The model
- The street is the same all along, but for the gaps between trees. Surfaces are matte, the street's
  air is well mixed, and trees and awnings don't slow the wind.
- **Shade doesn't hold the air in.** A design that closes the street's top with awnings or trees is
  likely to look cooler than it would be.
- **Two days don't quite settle the walls, so start designs at the same temperature.** Started at
  20 C in place of 32, the same street looks 0.10 C cooler over hours 48 to 240, and 0.21 C cooler
  over hours 48 to 120. That's as much as the sample's trees do at night.
- **A start that's one hour out can be accepted,** and moves the night by over 1 C. The check on a
  night's beam only catches larger errors.

### Drawing
- **Draw a thin roof as an awning,** since no heat passes from one face of the outline to another.
  An outline is refused if a stretch faces down, is more than 500 mm wide from left to right, and
  has another part of the outline less than 50 mm straight above its middle. A thicker canopy, or
  one drawn in short stretches, is accepted and may look too cool. Dark steel did by 1.4 C.
- **Draw only the part of a crown that's in the open air.** A crown isn't cut off where it runs into
  something, and its hidden part takes a share of the leaves and the filtered light. Drawing one
  2.5 m into a wall made a spot 0.2 C cooler, and drawing one through a solid canopy made it 0.7 C
  hotter.
- **Where two shapes cross, light can be misplaced** by up to a patch.
- **The answer jumps as a shape leaves the street.** A crown or an awning that's wholly beyond one
  end of the outline still shades, reflects and radiates, in the street's wind, but it only trades
  heat and vapor with the air above the roofs. One that reaches an end's x, or between the ends, is
  all in the street, however high it is. The millimeter that takes a hedge on the roof outside makes
  the night 0.3 C warmer.
- **Some slats need smaller patches.** Each patch is evenly lit, so too much light slips through a
  narrow opening. Draw each slat as an awning, since awnings that are close together are cut finer,
  into as many as five pieces and down to about 50 mm. The usual `patch_mm` of 500 then keeps most
  slats within 0.25 C of what 25 gives. These still look too hot, and more so if they're pale:
  - Slats under about 100 mm from edge to edge do. White ones of 42 mm were 0.5 C out.
  - So do slats that overlap several deep across the whole street. Sheer white ones were 0.3 C out.
  - So does fine detail in a crown or the outline, which isn't cut finer. White slats drawn as
    crowns were 1.2 C out.

  To tell, run two days with `patch_mm = 25` as well, which takes about 10 s, and look at the change
  between the two. If that's too much, use the largest size that agrees with 25. Halving 500 isn't
  enough of a test.

### Separate trees
- **Only direct sun varies along the street.** All else is a mean, so the ground under a tree is no
  cooler than that in a gap.
- **Staggering two rows only changes the spots' direct sun,** since the means take different rows'
  gaps as unrelated.
- **Two species that alternate have to be drawn as two rows, and look too hot** for that reason. A
  tree every 6 m gave 37.47 C by day as one row, 38.03 C as two rows of 12 m, and 38.27 C as four
  rows of 24 m.
- **For a round crown, give a length of about two thirds of its width,** since flat ends shade more.
- **Very pale, short crowns are the least accurate.** In trials by hand, a day's mean was within
  0.04 C of a model in three dimensions for ordinary leaves, and within 0.11 C for any. One hour was
  out by 0.47 C, for pure white crowns 300 mm long at every meter.
- **A sidewalk's bands are rounded to whole hours that add up,** which can take one past its nearest
  hour: 22.83, 34.5 and 62.67 become 23, 34 and 63. A change is the difference of two such
  roundings, so its bands can be out by almost two hours.

### Time and memory
- A year of a busy street takes about 5 s with the usual patches. Time and memory grow with the
  square of the number of patches, and the time to set up grows with its cube. Ten days under 39
  slats take about 0.3 s, and one day under 400 takes 10 s.
- Gaps take longer than a hedge. Ten days took 1.1 times as long for one row, and up to 2.5 times
  for ten rows that all overlap. With such rows, a run of a day or less can take 3 to 4 times as
  long.
- **A step that passes the memory limit loses the simulation, with its earlier hours.** The limit is
  the constructor's optional third argument. That step throws `std::bad_alloc`, and every later call
  throws `street::Stopped`.

## What's proved
These rules are proved for every call that returns. **Whether a temperature, an exposure or a mean
has the right value is only tested,** and so is its change between two designs.
- **Direct sun.** A spot's sunny minutes are exactly the five-minute steps in which its line to the
  sun touches no wall, ground, awning or crown, however far along the street that crown is. The spot
  gets the weather's beam in those steps, and in no other. The sun's position, and how much of the
  beam a body takes in, are only tested.
- **Water.** Each hour, a tree's soil water and watering equal what's left, what evaporated and what
  drained, to the milliliter. Only what the soil can't hold drains away. A tree with no water
  evaporates nothing and reports no cooling. How much it evaporates otherwise is only tested.
- **Shade.** A tree that dries out during a run shades as it did, and a dry tree blocks a spot's sun
  as a wet one does. That a tree which starts dry shades walls and paving as a wet one does is only
  tested.
- **Bands.** Each hour at each spot is in exactly one band, the one that holds its "feels like"
  temperature. A spot's summary counts each hour of its span once, in that band. An hour is day just
  when the sun is up in one of its steps.
- **Parts.** Sun, reflections and warm surfaces add up to the total, to the last bit, in each hour,
  each mean and each change.
- **Comparisons.** Two designs are compared just when they're alike and both have stepped the span.
  A refusal's reason is true, and a spot or an hour that it names is the first that differs. Each
  band of a change has the design's hours less the baseline's.
- **Sidewalks.** A sidewalk has as many day and night hours as each listed spot. Its bands add up to
  those, and each is less than an hour from the spots' mean. The list's order changes no number of
  its summary. Which bands are rounded up is only tested.
- **Refused sidewalks.** A sidewalk is refused just for a bad span or comparison, or else for a list
  that's empty, or has a number that repeats or isn't a spot's. A number that's named is the first
  bad one, and a bad comparison gets the reason that `change_from` gives.
- **Refused hours.** An hour is refused just when a measure of its weather is out of range or isn't
  a number, it's a night hour with a beam above 50 W/m2, or its watering is the wrong length or out
  of range. The reason is true, and nothing changes.
- **Thin roofs.** No accepted street has a thin roof. A street with no other fault is refused just
  when it has one, and the reason names the first. Any other fault is given before it.
- **Accepted streets.** The band limits rise, and the outline runs from its leftmost point to its
  rightmost in known materials. Each awning has two different ends, each crown's length is at least
  1 mm if it's given, each spot is between the outline's ends, and each position is within 10 km of
  0.

Two more rules are checked on every call: each number in a section or a setup is in its range, and
"feels like" is a finite number. C++ gets `street::Stopped` if not.

## What's only tested
- **Every number of an hour** is held to a slow, plain model in plain/, for made-up streets, places
  and weather, with shapes outside the street or without. Temperatures at a spot agree to 0.001 C.
  Among separate trees, where the model casts rays in three dimensions, they agree to 0.25 C and the
  water to 5%. The model solves the same equations another way, so it catches a slip but not a wrong
  belief about the physics. It shares the sun's position, and can't draw shapes that cross.
- **Each piece of the physics** is held to a known answer: shadows and views to exact geometry and
  Hottel's formula, conduction to textbook solutions, and the sun to NREL's example and NOAA's
  method. One hour on open ground was worked out by hand.
- **Each hour's energy budget closes,** even at the ends of the ranges. It needs `in_transit` to do
  so, which is the error of taking steps, and is under 0.1% of a day's sunlight in the tests'
  canyon.
- **Small changes to a drawing do little or nothing.** Gaps of a millimeter give nearly a hedge's
  hours, and a shape that touches another acts as it does from 1 mm away. Moving everything along
  the street, or a row by whole spacings, changes no number. With no beam, a shape 9 km outside the
  street changes nothing at a spot, or under 0.01 C among separate trees.
- **Made-up slats** from 100 to 800 mm, at any tilt, are held to within 0.25 C of patches of 25 mm.
  Of 400 sets tried by hand, one missed that, by 0.02 C.
- **A sidewalk's means** are held to plain sums over its spots' hours, and its change to the
  difference of its two summaries.
- **The other checks of a drawing** are held to plain models on small grids: that a spot is in the
  open air, that a crown has some area, that neither the outline nor a crown touches itself, and
  that nothing is buried. That every good drawing is accepted, and that a bad one gets the right
  reason, are only tested too.
- **The C++ wrapper** is held to an hour of the plain model's, and is given both ends of the ranges
  and each kind of bad input. The words of each reason, its number in C, the ways to write a sky's
  infrared and the example above are also only tested.

To run the proofs and the tests, use `stet prove --thorough` and `stet test --thorough --scripts`.
