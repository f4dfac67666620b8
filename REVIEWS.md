# Reviews

## 9 January 2027, at a8a8b1f: no bug found

### What I tried
All of it went through hosts/cpp/street.hpp and the built library, from callers that aren't committed.
- **The same street, drawn another way.** About 1,100 made-up streets with arcades and overlapping
  awnings, hedges and separate trees were mirrored, moved 9 km, and given with their corners reversed.
  "Feels like" agreed to 1e-10 C, and the water exactly. A street that's equally warm all over stayed so.
- **Closing the gaps,** in those streets and in alleys down to 1.5 m wide or up to 100 m deep. The
  largest jump from a hedge was 0.002 C.
- **The ends of the ranges.** About 11,600 streets from 6 mm to 6 km wide, at the poles and the equator,
  with extreme materials, trees and weather. None stopped, and the energy's books always closed.
- **Sidewalks.** 3,240 shuffled lists, with trees every 4 to 30 m, against plain means of their spots.
  Also empty, repeated and huge numbers, empty spans, and a street with no spots or band limits.
- **The wrapper.** Four threads that share a baseline, moved simulations, and 43 memory limits, with
  nothing from valgrind. README.md's examples compile and run.
- **Time.** Spacings from 2 mm to 20 km took the same time. Ten days took 1 s with 5,000 spots, 9 s
  with 30 rows that overlap, and 11 s with a jagged crown of 512 corners.

### For the owner to decide
These follow the written rules, but could mislead a user. Each is in the sample's street, for the
north sidewalk over hours 48 to 240. Temperatures are means of "feels like".
1. **Trees that alternate in one line look hotter than they are.** Take crowns from (300, 3000) to
   (5700, 8000), 3,600 long, with a spot at each of 12 meters. One row with a tree every 6 m gives
   37.47 C by day. The very same trees as two rows of 12 m, at positions 0 and 6000, give 38.03 C, and
   as four rows of 24 m, 38.27 C. Hours at 41 C or more go from 43 to 51 and 52. The ticket asked that
   rows' gaps be taken as unrelated, but that's the only way to draw two species that alternate. The
   error is two to three times the 0.25 C of rule 11 in NOTES.md, and README.md doesn't give its size.
2. **A start that's one hour out is accepted.** As built, the night is 31.93 C. It's 30.81 C with the
   start an hour early and 33.13 C with it an hour late, where no design in the sample moves it by more
   than 0.3 C. Two or three hours either way were refused.
3. **A crown that's drawn through a solid canopy carries light through it.** With a canopy 3 m deep
   from z = 4000 to 4300, the day is 37.79 C. A watered hedge from (200, 2500) to (2800, 8000) makes it
   37.91 C, and the same hedge cut at the canopy 37.34 C. So planting seems to harm where it helps.
   README.md warns of this, but the drawing isn't refused.
4. **A shape above the roofs airs the street, however far away it is.** An awning from (30000, 13600)
   to (32800, 13000), 21 m beyond the outline's end, is accepted. It takes 0.17 C off the day and
   0.18 C off the night, which is about what the sample's trees do at night.
5. **A sidewalk's change can show an hour in a band that didn't change.** With a tree every 15 m and
   all 15 spots, watered trees and trees with no water both average 21.47 day hours from 27 to 32 C.
   The change shows -1 there, since each summary is rounded by itself.

## 9 January 2027, at 3ea0be7: no bug found

### What I tried
I looked where the review above didn't, again through the wrapper, from callers that aren't committed.
- **A ray tracer of my own,** in three dimensions. In 1,500 streets with jagged separate crowns, at
  any latitude up to 85, bearing and season, all 144,000 hours at a spot had the same sunny minutes.
  In 221 streets whose opaque crowns may run into walls, paving, awnings and each other, which plain/
  can't draw, a day's mean daylight and reflections agreed to 3.7 W/m2, or about 0.24 C.
- **Redrawing shapes that overlap.** In 1,271 streets, the order of the trees and awnings changed
  nothing. Moving them by 1 mm, adding corners or splitting layers moved a day by 0.013 C at most. In
  943 more on a grid of meters, the order or a millimeter moved it by up to 0.6 C. Those that I looked
  at had two faces flush, where one hides the other.
- **Other designs and weather.** Slats and fins, a cloth from roof to roof, a crown over a low roof,
  patches from 50 mm to 20 m, and big trees in calm or humid air. Watering always cooled, and the air
  never passed saturation. Closing a gap near slats jumped by under 0.001 C.
- **Long runs.** Each of six years took 2.5 s, and a comparison for each of their days 0.3 s in all.
- **The caller's process.** Other rounding modes, floating-point traps, a stack of 64 KB, a new thread
  for each hour, and overwriting the section and the setup after they're passed changed no answer.

### For the owner to decide
These follow the written rules too, and are for the same street, sidewalk and hours as above.
1. **A thin canopy that's drawn in the outline passes no heat from its top to its underside.** Draw
   one from x = 0 to 3000 and z = 3000 to 3002, with albedo 0.1, emissivity 0.9 and one layer of steel,
   `{1, 50, 3.6e6}`. The day is 38.09 C. The same sheet as an opaque awning gives 39.51 C, and is 2.9 C
   hotter in hour 60. So dark steel seems to beat the sample's pale awning, at 39.26 C, which it
   doesn't. README.md doesn't say that a thin roof has to be drawn as an awning.
2. **The sky's infrared is easy to pass wrongly.** README.md only shows `.sky_infrared = {}`. It looks
   like the wrapper's other optional fields, but is a C pair that needs `{true, 400}`, which gives
   45.44 C by day and 31.95 C by night. With `{ir}`, for a `double` of 400, GCC only warns, and the sky
   is 0 W/m2: 37.21 C and 23.84 C. With `{.value = 400}`, even -Wall is silent, and the 400 is ignored.
3. **The usual patches are too coarse for slats.** Take 19 opaque awnings with albedo 0.55, from
   (x, 3000) to (x - 300, 3300), for x from 300 to 3000 by 150. The day is 38.95 C with patches of
   500 mm, 38.20 C with 100 and 38.19 C with 50. Hours at 41 C or more go from 64 to 48. The sample's
   designs that I tried move by under 0.02 C, and README.md doesn't say when to use smaller patches.
4. **Two days don't quite settle the walls.** Compare the street as built with itself, started at 20 C
   in place of 32. The night's change is -0.10 C, or -0.21 C over hours 48 to 120, which is what the
   sample's trees do at night. README.md lets the two starts differ, and says to leave out two days.
5. **A step that passes the memory limit loses all the earlier hours.** With a tree every 6 m and a
   limit of 2,000,000 bytes, hour 4096 throws `std::bad_alloc`, and `summaries(0, 24)` then throws
   `Stopped`. That's deliberate, but README.md and the constructor's comment don't warn of it.
