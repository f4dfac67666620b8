// Holds streets with gaps between their trees to the plain model, which casts rays at real crowns.

import random
import /street { Simulation }
import ./heat { Model }
import ./lane { lane, seville, weather_at }
import ./light { Drawing }
import ./random_streets { random_setup, random_section_with_gaps }

test "in any street, a spot has the sun just when the plain model's ray gets to the sky" (
  seed: u64,
) {
  var rng = random.new(seed)
  (section, setup) = (random_section_with_gaps(edit rng), random_setup(edit rng))
  drawing = Drawing.without_views(section, setup.patch_mm)
  for step in 0..288 {
    sun = setup.site.sun_at(setup.start_unix_seconds + 300 * step) else continue
    for spot, point in section.spots {
      position_mm = section.spot_positions_mm[spot]
      expect section.is_open(point, sun.ray, position_mm)
        == drawing.is_sunny(point, sun, position_mm)
    }
  }
}

// This shows how far the plain model's samples can be trusted.
test "with gaps of a millimeter, the plain model's samples give the hedges' hours" {
  var section = lane()
  for edit row in section.trees { row.length_mm = row.spacing_mm - 1 }
  var simulation = Simulation.new(lane(), seville()), model = Model.new(section, seville())
  for index in 0..16 {
    (hour, wanted) = (model.step(weather_at(index), []), simulation.step(weather_at(index), []))
    for spot, reading in hour.spots {
      expect reading.conditions.feels_like.is_near(wanted.spots[spot].conditions.feels_like, 0.05)
    }
  }
}
