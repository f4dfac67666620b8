# One Street Through a Heat Wave

A library for C++ that shows what trees, awnings and pale paving do for pedestrians by day and
night. You supply a street's cross section, its materials, the weather and the watering. It casts
shadows, bounces sunlight, stores heat in walls and dries the trees' soil, in steps of five minutes.
For each hour and each sidewalk spot, it returns the exposure from sun, reflections and warm
surfaces, how hot that feels, and its heat band.

## Build it, and run the sample
```sh
stet release street.stet --lib c -o dist/c
(cd dist/c && cc -O2 -c street_rt.c street_try.c)
c++ -std=c++20 -O2 -Idist/c hosts/cpp/heat_wave.cpp dist/c/*.o dist/c/libstreet.a -pthread -o dist/heat_wave
dist/heat_wave
```
It compares five designs for a street in Seville, through a made-up heat wave, and then four spacings
of separate trees. Here is part of what it prints. Pale paving cools the surfaces, but sends more
than it saves at the pedestrian. The trees of the first table are an unbroken hedge.
```text
North sidewalk by day
                   Absorbed, W/m2            Celsius         Hours that feel like
                  sun reflect surfaces    air  feels  change   <27 27+ 32+ 41+ 54+
As built           75      35      537   35.6   45.6    +0.0     0  16  16  56  32
Pale paving        75      73      524   35.5   47.2    +1.6     0  16  16  40  48
Awning              1      20      526   35.6   39.3    -6.4     0  24  32  64   0
Watered trees       0       9      497   35.2   36.7    -8.9     0  24  72  24   0
Unwatered trees     0       9      505   35.8   37.4    -8.3     0  24  54  42   0

Separate watered trees, along the north sidewalk
         Change in feel, C  Liters evaporated   Day hours that feel like
Spacing    by day  by night    for each 100 m        <27 27+ 32+ 41+ 54+
    6 m      -8.2      -0.2             32964          0  24  53  43   0
   12 m      -4.8      -0.0             17124          0  23  34  63   0
   25 m      -2.3      +0.0              8288          0  19  19  72  10
  100 m      -0.6      +0.0              2081          0  17  17  57  29
```

## Call it
Include hosts/cpp/street.hpp. The generated dist/c/street.h gives each field's unit and range.
Lengths are whole millimeters, with x to the right and z up.
```cpp
#include <cstdio>

#include "street.hpp"

int main() {
  street::Section section = {
      .materials = {{.albedo = 0.2, .emissivity = 0.9, .layers = {{300, 0.8, 1.5e6}}}},
      // Down the left wall, across the road and up the right wall, all in material 0.
      .start = {0, 10000},
      .outline = {{{0, 0}, 0}, {{9000, 0}, 0}, {{9000, 10000}, 0}},
      .spots = {{1500, 1100}},
  };
  street::Setup setup = {
      .site = {.latitude = 37.39, .longitude = -5.99, .bearing = 90},
      .start_unix_seconds = 1816084800,  // Noon UTC on 20 July 2027.
      .start_temperature = 32,
  };
  street::Simulation simulation(section, setup);

  street::Weather weather = {.air_temperature = 39, .relative_humidity = 20, .wind_speed = 2,
                             .direct_normal = 850, .diffuse_horizontal = 110};
  weather.sky_infrared = 400;  // As measured, in W/m2. With none, it's estimated for a clear sky.
  street::Conditions noon = simulation.step(weather).spots[0].conditions;
  std::printf("Sun %.0f, reflections %.0f and warm surfaces %.0f W/m2 feel like %.1f C.\n",
              noon.exposure.sun, noon.exposure.reflections, noon.exposure.warm_surfaces, noon.feels_like);
}
```
| Call | What it gives |
|-|-|
| `step(weather, watering_ml)` | The next hour: each spot's exposure and band, each tree's water and cooling, and where the energy went |
| `summaries(first_hour, end_hour)` | Each spot's hours in each band, and its means, by day and by night. Leave out the first two days, while the walls settle |
| `change_from(baseline, first_hour, end_hour)` | The same, less those of another design. It's refused unless the two are alike |
| `sidewalk_summary(spots, first_hour, end_hour)` | One summary for the spots that you list by number |
| `sidewalk_change_from(baseline, spots, first_hour, end_hour)` | That summary, less another design's. The two must be alike, even at spots that aren't listed |

Two designs are alike if they have the same site, start and bands, the same spots at the same points
and positions in the same order, and the same weather in every hour from 0 up to `end_hour`, since
walls remember the hours before the span. Each measure must be equal, and a sky's infrared that's
left out differs from any that's given. Refused hours don't count. The rest of the drawing, the
watering, the starting temperature, the share of the wind and the patch size may differ. For moved
spots or another year's weather, use each design's `summaries`.

A crown needs some area outside the buildings and the ground, and an awning some length outside them
or along their surface. Touching at a point isn't enough, and the plains beyond the outline's ends
are ground. A shape that's buried is refused by its number. Where two awnings, or two crowns, are
drawn in the same place, the later one hides the earlier.

A spot has to be in the open air, which is judged in the cross section. It must be strictly between
the outline's ends, above the outline, and outside every awning and every crown's outline. So a spot
within a crown's outline is refused even if it stands in a gap between the trees.

**Draw a thin roof as an awning.** No heat passes from one face of the outline to another, so the
underside of a canopy never feels the sun on its top. An outline is refused, by the first such
stretch, if one faces down, is more than 500 mm wide from left to right, and has another part of the
outline less than 50 mm straight above its middle. A thicker canopy, or one drawn in short stretches,
is accepted and may look too cool: dark steel by 1.4 C.

A bad drawing, hour, span, list of spots or comparison throws `street::Refused`, which says what's
wrong. So does a crown's length under 1, or a position more than 10 km from 0. Any other number
outside its range in a section or a setup throws `street::Stopped`. With the usual 500 mm patches, a
year of a busy street takes about 5 s. Time and memory grow with the square of the number of patches,
and the time to set up with its cube. The constructor takes an optional memory limit.

### Shapes outside the street
A crown or an awning that lies wholly beyond one end of the outline is outside the street. It still
shades, reflects and radiates, and it's in the street's wind. But it trades heat and vapor only with
the air above the roofs, and doesn't change how fast the street's air is swapped. One that reaches an
end's x, or between the ends, is in the street, all of it and however high it is.

**The answer jumps as a shape crosses that line.** With the sample's hedge up on the right roof, the
millimeter that takes it outside makes the night feel 0.3 C warmer.

### The size of the patches
Each patch is evenly lit, so light slips through an opening that's much narrower than the patches
around it, and the spot beneath looks too hot. Draw each slat as an awning. Awnings that are close
together are cut finer by themselves, into as many as five pieces, and down to about 50 mm. That
takes time: ten days under 39 slats take about 0.3 s, and one day under 400 takes 10 s. With the usual
500 mm, it keeps most slats within 0.25 C of what 25 mm gives. These still need a smaller `patch_mm`,
more so if they're pale:
- **Slats that are under about 100 mm from edge to edge.** White ones of 42 mm were 0.5 C too hot.
- **Slats that overlap several deep, across the whole street.** Sheer white ones were 0.3 C too hot.
- **Slats or other fine detail in a crown or in the outline,** which aren't cut any finer. White slats
  that were drawn as crowns were 1.2 C too hot.

To tell, run two days with `patch_mm = 25` as well, which takes about 10 s in the sample's street, and
look at `change_from` between the two. If that's more than you can accept, use the largest size that
agrees with it. Halving 500 isn't enough of a test, since a slat's pieces are already smaller than that.

### Separate trees
A row is an endless hedge unless you give it a `length_mm` that's less than its spacing. Each crown
is then the drawn outline, running that far along the street, with flat ends. One begins at
`position_mm`, and they repeat both ways forever. **For a round crown, give about two thirds of its
width,** since flat ends shade more than round ones. Positions grow in the direction of the bearing,
and are 0 if left out. Leaves, soil, watering and readings are for one tree.

A spot's sun depends on where it stands, so take a sidewalk's mean over one whole spacing. With
rows of different spacings, go on until their pattern repeats. In the example above, before the
simulation is made:
```cpp
section.trees = {{
    .crown = {{300, 3000}, {5700, 3000}, {5700, 8000}, {300, 8000}},
    .foliage = {.albedo = 0.18, .transmittance = 0.08, .emissivity = 0.96},
    .spacing_mm = 12000,
    .leaf_area = 70,
    .stomatal_conductance = 0.003,
    .soil_capacity_ml = 800'000,
    .soil_water_ml = 800'000,
    .length_mm = 3600,
    .position_mm = 0,
}};
section.spots.clear();
std::vector<int64_t> sidewalk;
for (int64_t position_mm = 0; position_mm < 12000; position_mm += 1000) {
  sidewalk.push_back(section.spots.size());  // Spots count from 0.
  section.spots.push_back({1500, 1100});
  section.spot_positions_mm.push_back(position_mm);  // In the same order as the spots.
}
```
And after the hour has been stepped:
```cpp
street::Period day = simulation.sidewalk_summary(sidewalk, 0, 1).day;
std::printf("The sidewalk feels like %.1f C.\n", day.mean.value().feels_like);
```
- **Only direct sun varies along the street.** Walls, paving, awnings and air get the mean of what
  the crowns stop, let by and give off, and so do a spot's daylight, reflections and warm surfaces.
  So the ground under a tree is no cooler than that in a gap.
- **Staggering two rows doesn't change the means,** which take different rows' gaps as unrelated.
  It only changes the spots' direct sun.
- **Gaps take longer.** Ten days took 1.1 times as long as with a hedge for one row, and up to 2.5
  times for ten rows that all overlap. Setting up is the slow part, so with such rows a run of a day
  or less can take 3 to 4 times as long.

### A whole sidewalk
`sidewalk_summary` takes any of the street's spots, in any order, and each weighs the same. By day
and by night, it has one spot's number of hours, and the mean of the spots' means.

Each band has the mean of the spots' hours in it, so a few hot gaps still show when the sidewalk's
mean temperature is mild. They're whole hours that add up to the period's, and each is less than an
hour out. That can take a band past its nearest hour: 22.83, 34.5 and 62.67 become 23, 34 and 63. A
change's bands are the difference of two such roundings, so they can be out by almost two hours.

The span and the comparison are checked first. Then an empty list is refused, and so is the first
number that isn't a spot's or that repeats an earlier one.

### Weather in local time
The start is in UTC, but most weather files are in local time. Take the time at which the file's
first hour begins, and subtract the file's offset from UTC. Many files stamp each hour with its end,
and keep to standard time all summer. For one that begins at midnight in New York, at UTC-5:
```cpp
int64_t midnight = 1816041600;  // 00:00 on 20 July 2027, read as if it were UTC.
int64_t utc_offset_hours = -5;
setup.start_unix_seconds = midnight - 3600 * utc_offset_hours;  // 05:00 UTC.
```
A night hour, with the sun up in none of its steps, is refused if its direct beam is above 50 W/m2.
A weaker beam is dropped, and diffuse light isn't checked. That catches a start that's hours out, but
**an hour's error can still pass.**

## What's proved
These rules are proved for every call that returns. **Whether a temperature, an exposure or a mean has
the right value is only tested,** and the same goes for its change between two designs. The sun's
position, the words that each reason is put in and the C++ wrapper are only tested too.
- **Direct sun.** A spot's sunny minutes are exactly the five-minute steps in which its line to the
  sun touches no wall, ground, awning or crown. A separate crown blocks it by its side or its end,
  however many trees away, and a dry tree blocks it as a wet one does. The spot gets the weather's beam
  in those steps, and in no other. How much of the beam a body takes in is only tested.
- **Water.** Each hour, a tree's soil water and watering equal what's left, what evaporated and what
  drained, to the milliliter. Only what the soil can't hold drains away. A tree with no water
  evaporates nothing, and a tree that evaporates nothing reports no cooling. How much it evaporates
  otherwise is only tested.
- **Shade.** A tree that dries out during a run shades as it did: each step's light depends only on
  the sun, the weather and the street as it was at the start. That a tree which starts dry shades
  walls and paving as a wet one does is only tested.
- **Bands.** Each hour at each spot is in exactly one band, the one that holds its "feels like"
  temperature. A spot's summary counts each hour of its span once, in that band, as day or as night.
  An hour is day just when the sun is up in one of its steps.
- **Parts.** Sun, reflections and warm surfaces add up to the total, to the last bit, in each hour,
  each mean and each change.
- **Comparisons.** Two designs are compared just when they're alike, as described above, and both
  have stepped the span. A refusal's reason is true, and a spot or an hour that it names is the first
  that differs. Each band of a change has the design's hours less the baseline's, for the same spot
  or the same sidewalk.
- **Sidewalks.** By day and by night, a sidewalk has as many hours as each listed spot, and its change
  keeps that number. Its bands add up to those hours, and each is less than an hour from the spots'
  mean. Which bands are rounded up is only tested. The list's order changes no number of the summary.
- **Refused sidewalks.** A sidewalk's summary is refused only for a bad span, or else for a bad list.
  Its change is refused whenever the comparison is, for the same reason, or else only for a bad list.
  A number that's named is the first bad one in the list.
- **Refused hours.** An hour is refused just when a measure of its weather is outside its range or
  isn't a number, it's a night hour with a beam above 50 W/m2, or its watering is the wrong length or
  out of range. The reason that's given is true, and nothing changes.
- **Thin roofs.** No accepted street has a thin roof, as described above. A street with no other fault
  is refused just when it has one, and the reason names the first. Any other fault is given before it.
- **Refused streets.** In a street that's accepted, the band limits rise, and the outline runs from its
  leftmost point to its rightmost in known materials. Each awning has two different ends, each crown's
  length is at least 1 mm if it's given, each spot is between the outline's ends, and each position is
  within 10 km of 0. The other checks are only tested: that a spot is in the open air, that a crown has
  some area, that neither the outline nor a crown touches itself, and that nothing is buried. So are
  the other reasons that are given, and that every good drawing is accepted.

## What's checked on every call
That each number in a section or a setup is in its range, and that "feels like" is a finite number.
C++ gets `street::Stopped` if not.

## What's only tested
- **Whole hours.** Every number of an hour is held to a slow, plain model in plain/, for a day in one
  street and for made-up streets, places and weather. Temperatures at a spot agree to 0.001 C. The
  model solves the same equations another way, and shares only the sun's position, so it catches a
  slip but not a wrong belief about the physics. Its shapes don't overlap. One hour on open ground is
  also held to an answer that was worked out by hand.
- **Means among separate trees.** The plain model casts rays at real crowns, in three dimensions.
  Each hour of made-up streets agrees with it to 0.25 C, and the water to 5%. So do stacked rows,
  pale leaves and shapes inside a crown's outline, but it can't draw a crown that runs into a wall.
  In trials by hand, a day's mean was within 0.04 C for ordinary leaves, and 0.11 C for any. One
  hour was out by 0.47 C, for pure white crowns 300 mm long at every meter.
- **Closing and moving the gaps.** However shapes overlap, gaps of a millimeter give nearly the
  hedges' hours. Moving everything along the street, or a row by whole spacings, changes no number.
- **A sidewalk's means.** In made-up streets, each is held to a plain sum over the listed spots' hours.
  A change's means are exactly the differences of the two summaries', except that its total exposure
  is the sum of its parts, which can differ in the last bits.
- **Each piece of the physics.** Shadows and views are held to exact geometry and Hottel's formula,
  conduction to textbook solutions, and the sun to NREL's example and NOAA's method.
- **Shapes outside the street.** Made-up ones, from an end's x to 20 m beyond it, are held to the plain
  model, and the energy's books close with them. From 9 km, they change nothing at a spot in daylight
  with no beam, or under 0.01 C if the street has separate trees.
- **Slats.** Made-up slats from 100 to 800 mm, at any tilt, are held to patches of 25 mm through the
  middle of a summer day, to 0.25 C. Of 400 sets tried by hand, one missed that, by 0.02 C.
- **Shapes that touch or overlap.** Their shadows are held to exact geometry, though where two
  cross, light can be misplaced by up to a patch. A cloth or a hedge that touches something gives
  the hour that it does from 1 mm away. Nothing below the roofs lets more light or air in. In the
  sample's street, the later of two awnings or two crowns in one place hides the earlier.
- **Energy.** Each hour's budget closes, with materials, trees, gaps and weather at the ends of their
  ranges. It needs `in_transit` to do so, which is the error of taking steps. In the tests' canyon
  that comes to under 0.1% of a day's sunlight.
- **Drawings.** Every outline of five points and crown of four, on a grid of three by three, is
  accepted just if it keeps the rules, and so are the spots around it. Made-up crowns and awnings,
  among made-up outlines on a grid of five by five, are refused as buried just if a plain model finds
  them so, at the smallest scale and the largest.
- **The C++ wrapper.** An hour that comes through it is held to the plain model's. It's also given
  both ends of the ranges, numbers just beyond them, and each kind of bad drawing and bad hour. Each
  of 18 ways to write a sky's infrared gives what it says, or doesn't compile.

**It hasn't been checked against measurements in a real street.** Use it to rank designs, and not to
forecast temperatures. The street is the same all along, but for the gaps between trees. Surfaces are
matte, the street's air is well mixed, and trees and awnings don't slow the wind. NOTES.md has the
model's other choices. Two more limits bear on how you draw:
- **A crown isn't cut off where it runs into something.** Its hidden part takes a share of the leaves
  and the filtered light, so draw only the part that's in the open air. Drawing a crown 2.5 m into a
  wall made the spot under it feel 0.2 C cooler, and drawing one through a solid canopy, 0.7 C hotter.
- **Shade doesn't hold the air in.** A design that closes the street's top with awnings or trees is
  likely to look cooler than it would be.
