# Notes

## Rules that must always hold
1. A spot receives direct sun just when its line to the sun misses every wall, awning and separate
   crown.
2. A tree with no water still shades, but gives no evaporative cooling.
3. Each spot's hours are counted in exactly one heat band apiece. A sidewalk's bands add up to its
   hours too, and each is less than an hour from its spots' mean.
4. No tree, in the street or outside it, uses water that it wasn't given, and no water goes missing.
5. All that's drawn neither makes nor loses energy: what comes in is sent back, carried off or stored.
6. Sun, reflections and warm surfaces add up to the whole exposure, in an hour, a mean or a change.
7. Input that makes no sense is refused. The reason is true, and a refused hour changes nothing.
8. Two designs are only compared at the same spots and positions, after the same weather.
9. Moving all rows and spots the same distance along the street changes no number, and nor does
   moving one row by whole spacings.
10. A row with no length, or a length of at least its spacing, is an endless hedge, whatever the
    positions. As gaps close, the means approach the hedge's, with no jump beyond 0.01 C.
11. With gaps, all but a spot's direct sun is a mean along the street, to within 0.25 C of "feels
    like" in a summary and 5% of the water. That mean takes different rows' gaps as unrelated.
12. The order of a sidewalk's list changes no number, and a list of one spot gives exactly that spot's
    summary and change. A sidewalk's change is exactly the difference of its two summaries, but for
    the last bits of its total exposure, which goes by rule 6.
13. With the usual patches, slats are within 0.25 C of what patches of 25 mm give in a summary, but for
    the drawings that README.md lists.
14. A shape that's wholly beyond an end of the outline trades no heat or vapor with the street's air,
    and doesn't change how fast that's swapped.

## Other rules that a user would notice

### Drawings and refusals
- The outline, and each crown, may not touch itself or double back along itself. A repeated point is
  ignored.
- Awnings and crowns may overlap each other and the walls, and then trade light and infrared as they
  would across a thin gap. An awning that lies along a wall, the ground or a crown is on its outside.
  A shape that's hidden inside a crown is accepted, though it only gets light in the row's gaps.
- An awning is cut finer by how near its middle is to another that it doesn't touch.
- Lengths and positions along the street are checked even if no row has gaps, and more positions than
  spots are refused. These checks come after the drawing's others, and before the bands'.
- A spot that differs between two designs in both its point and its position is refused for its point.

### Sun and heat
- The sun is placed at the middle of each five-minute step, so sunny minutes come in fives. A line
  that only grazes an edge, or a crown's end, is blocked. Nothing outside the drawing casts a shadow.
- A day hour may have any beam, which is dropped in the steps when the sun is down.
- What filters through leaves or cloth arrives as scattered light, under reflections. The sky's
  daylight counts as sun and its infrared as a warm surface. Direct sun and the sky's infrared are
  also given by themselves.
- A temperature that's right on a band's limit is in the hotter band.
- A sidewalk's bands are rounded down, and the hours left over go to those that lost the most. In a
  tie, the hotter band gets the hour.
- Beyond each end of the outline is an open plain at that end's height and the air's temperature,
  with an albedo of 0.2. All below it is solid, so nothing is lit through the back of a wall.
- All that's in the street warms one body of air, roofs included, so end the outline at their edges.
  It's swapped with the air above at 0.05 m/s plus 4% of the wind, across the whole opening.
- In an hour's budget, what a shape outside the street gives to the air above counts as carried off by
  air, and its water as evaporation.

### Trees and water
- A tree's pores open by the mean light on its crown. Its ends count, for that and for the air that
  touches it, as far as they look out of the gap, and not at the next crown's end or into a solid.
- A tree's pores close in the dark, and as the soil falls below half full. It recovers as soon as
  it's watered, and never drops its leaves. Its water use goes by the humidity above the roofs.
- Watering arrives as its hour begins. There's no rain, no dew and no evaporation from the ground, so
  pass rain as watering.
- A step that evaporates part of a milliliter uses up a whole one.
