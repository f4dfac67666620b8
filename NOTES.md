# Notes

## Open questions about the spec
- **Is a line through a tree's crown open?** We say no. A crown or an awning stops all direct sun,
  and what filters through the leaves or the cloth arrives as scattered light, under reflections.
- **What is a heat band a band of?** We use Steadman's apparent ("feels like") temperature, which
  takes in radiation, air temperature, humidity and wind. The caller gives the bands' limits.
- **Where does the sky go in a split among sun, reflections and warm surfaces?** Its daylight counts
  as sun and its infrared as a warm surface, so the three parts make up the whole. Direct sun and
  the sky's infrared are also given by themselves.

## Rules that must always hold
1. A spot receives direct sun only when its line to the sun is open.
2. A tree with no water still shades, but gives no evaporative cooling.
3. Each spot's hours are counted in exactly one heat band apiece.
4. A tree never uses water that it wasn't given, and no water goes missing.
5. The street neither makes nor loses energy: what comes in is sent back, carried off or stored.
6. Sun, reflections and warm surfaces add up to a spot's whole exposure.
7. Input that makes no sense is refused with the reason, and a refused hour changes nothing.
