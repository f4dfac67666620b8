# Reviews

## 9 January 2027, at a8a8b1f: no bug found

### What I tried
All of it went through hosts/cpp/street.hpp and the built library, from callers that aren't committed.
- **The same street, drawn another way.** About 1,100 made-up streets with arcades and overlapping
  awnings, hedges and separate trees were mirrored, moved 9 km, and given with their corners reversed.
  "Feels like" agreed to 1e-10 C, and the water exactly. A street that's equally warm all over stayed so.
- **Closing the gaps,** in those streets and in alleys down to 1.5 m wide or up to 100 m deep. The
  largest jump from a hedge was 0.002 C.
- **The ends of the ranges.** About 11,600 streets from 6 mm to 6 km wide, at the poles and the equator,
  with extreme materials, trees and weather. None stopped, and the energy's books always closed.
- **Sidewalks.** 3,240 shuffled lists, with trees every 4 to 30 m, against plain means of their spots.
  Also empty, repeated and huge numbers, empty spans, and a street with no spots or band limits.
- **The wrapper.** Four threads that share a baseline, moved simulations, and 43 memory limits, with
  nothing from valgrind. README.md's examples compile and run.
- **Time.** Spacings from 2 mm to 20 km took the same time. Ten days took 1 s with 5,000 spots, 9 s
  with 30 rows that overlap, and 11 s with a jagged crown of 512 corners.

### For the owner to decide
These follow the written rules, but could mislead a user. Each is in the sample's street, for the
north sidewalk over hours 48 to 240. Temperatures are means of "feels like".
1. **Trees that alternate in one line look hotter than they are.** Take crowns from (300, 3000) to
   (5700, 8000), 3,600 long, with a spot at each of 12 meters. One row with a tree every 6 m gives
   37.47 C by day. The very same trees as two rows of 12 m, at positions 0 and 6000, give 38.03 C, and
   as four rows of 24 m, 38.27 C. Hours at 41 C or more go from 43 to 51 and 52. The ticket asked that
   rows' gaps be taken as unrelated, but that's the only way to draw two species that alternate. The
   error is two to three times the 0.25 C of rule 11 in NOTES.md, and README.md doesn't give its size.
2. **A start that's one hour out is accepted.** As built, the night is 31.93 C. It's 30.81 C with the
   start an hour early and 33.13 C with it an hour late, where no design in the sample moves it by more
   than 0.3 C. Two or three hours either way were refused.
3. **A crown that's drawn through a solid canopy carries light through it.** With a canopy 3 m deep
   from z = 4000 to 4300, the day is 37.79 C. A watered hedge from (200, 2500) to (2800, 8000) makes it
   37.91 C, and the same hedge cut at the canopy 37.34 C. So planting seems to harm where it helps.
   README.md warns of this, but the drawing isn't refused.
4. **A shape above the roofs airs the street, however far away it is.** An awning from (30000, 13600)
   to (32800, 13000), 21 m beyond the outline's end, is accepted. It takes 0.17 C off the day and
   0.18 C off the night, which is about what the sample's trees do at night.
5. **A sidewalk's change can show an hour in a band that didn't change.** With a tree every 15 m and
   all 15 spots, watered trees and trees with no water both average 21.47 day hours from 27 to 32 C.
   The change shows -1 there, since each summary is rounded by itself.
