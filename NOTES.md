# Notes

## Open questions about the spec
- Should a spot that's within a crown's outline, but in a gap between its trees, have a reason of its
  own? It's refused as one inside the crown is, with "isn't in the open air of the street". That's true
  of the cross section, but not of the place where it stands.

## Rules that must always hold
1. A spot receives direct sun just when its line to the sun misses every wall, awning and separate
   crown.
2. A tree with no water still shades, but gives no evaporative cooling.
3. Each spot's hours are counted in exactly one heat band apiece.
4. A tree never uses water that it wasn't given, and no water goes missing.
5. The street neither makes nor loses energy: what comes in is sent back, carried off or stored.
6. Sun, reflections and warm surfaces add up to a spot's whole exposure.
7. Input that makes no sense is refused. The reason is true, and a refused hour changes nothing.
8. Two designs are only compared at the same spots and positions, after the same weather.
9. Moving all rows and spots the same distance along the street changes no number, and nor does
   moving one row by whole spacings.
10. A row with no length, or a length of at least its spacing, is an endless hedge, whatever the
    positions. As gaps close, the means approach the hedge's, with no jump beyond 0.01 C.
11. With gaps, all but a spot's direct sun is a mean along the street, to within 0.25 C of "feels
    like" in a summary and 5% of the water.
12. A sidewalk's bands add up to its hours, and each is less than an hour from its spots' mean, even
    where that takes one from its nearest whole hour.
13. The order of a sidewalk's list changes no number, and a list of one spot gives exactly that
    spot's summary and change.
14. A sidewalk's change is exactly the difference of its two summaries. By rule 6, its total exposure
    is the sum of the parts' differences, as a spot's is, which can differ in the last bits.
15. With the usual patches, slats are within 0.25 C of what patches of 25 mm give in a summary, but for
    the drawings that README.md lists.
16. A shape that's wholly beyond an end of the outline trades no heat or vapor with the street's air,
    and doesn't change how fast that's swapped. Rules 4 and 5 hold for it too.

## Other rules that a user would notice
- A crown or an awning closes the line to the sun. What filters through the leaves or the cloth
  arrives as scattered light, under reflections.
- Heat bands are of Steadman's apparent ("feels like") temperature, which takes in radiation, air
  temperature, humidity and wind. The caller gives the bands' limits.
- The sky's daylight counts as sun and its infrared as a warm surface, so the three parts make up the
  whole. Direct sun and the sky's infrared are also given by themselves.
- A crown isn't cut off where it runs into something, and shade doesn't hold the street's air in.
- The sun is placed at the middle of each five-minute step, so sunny minutes come in fives. A line
  that only grazes an edge, or a crown's end, is blocked. Nothing outside the drawing casts a shadow.
- An hour is a day hour if the sun is up in any of its steps. It may then have any beam, which is
  dropped in its other steps.
- A temperature that's right on a band's limit is in the hotter band.
- A sidewalk's bands are rounded down, and the hours left over go to those that lost the most. In a
  tie, the hotter band gets the hour.
- Awnings and crowns may overlap each other and the walls. The outline, and each crown, may not
  touch itself or double back along itself. A repeated point is ignored.
- An awning is cut finer by how near its middle is to another that it doesn't touch, so one that's
  alone, or that's drawn in several joined parts of like length, has the usual patches.
- A shape that's hidden inside a crown is accepted, though it only gets light in the row's gaps.
- Shapes that touch or overlap trade light and infrared as they would across a thin gap. An awning
  that lies along a wall, the ground or a crown is on its outside. Where two awnings, or two crowns,
  are drawn in the same place, the later one hides the earlier.
- A spot has to be strictly between the outline's ends, above it, and outside every crown and awning.
  That goes by a crown's outline, so a spot in a gap is refused too.
- A length under 1 mm, or a position more than 10 km from 0, is refused by its tree or spot, even if
  no row has gaps. So are more positions than spots. These checks come after the drawing's others.
- A thin roof is only named if nothing else is wrong with the drawing or the bands.
- A spot that differs between two designs in both its point and its position is refused for its point.
- If there are fewer positions than spots, the last spots are at 0.
- A tree's pores open by the mean light on its crown. Its ends count, for that and for the air that
  touches it, as far as they look out of the gap, and not at the next crown's end or into a solid.
- Beyond each end of the outline is an open plain at that end's height and the air's temperature,
  with an albedo of 0.2. All below it is solid, so nothing is lit through the back of a wall.
- All that's in the street warms one body of air, roofs included, so end the outline at their edges.
  It's swapped with the air above at 0.05 m/s plus 4% of the wind, across the whole opening.
- An hour's budget is for all that's drawn. What a shape outside the street gives to the air above
  counts as carried off by air, and its water as evaporation.
- A tree's pores close in the dark, and as the soil falls below half full. It recovers as soon as
  it's watered, and never drops its leaves. Its water use goes by the humidity above the roofs.
- Watering arrives as its hour begins, and what the soil can't hold drains away. There's no rain,
  no dew and no evaporation from the ground, so pass rain as watering.
- A step that evaporates part of a milliliter uses up a whole one.
