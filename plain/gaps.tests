// Holds streets with gaps between their trees to the plain model, which casts rays at real crowns.

import random
import /sample/seville { box, north_trees, planted, seville, weather_at }
import /src/fixtures { at, awning }
import /src/geometry { Point }
import /src/section { Awning, Cover, Section, Tree }
import /src/weather { Weather }
import /street { Setup, Simulation }
import ./heat { Model }
import ./lane { lane, lane_setup, lane_weather }
import ./light { Drawing }
import ./random_streets {
  Stepped, random_section_with_gaps, random_setup, random_weather, step_or_dim,
}

test "in any street, a spot has the sun just when the plain model's ray gets to the sky" (
  seed: u64,
) {
  var rng = random.new(seed)
  (section, setup) = (random_section_with_gaps(edit rng), random_setup(edit rng))
  drawing = Drawing.without_views(section, setup.patch_mm)
  for step in 0..288 {
    sun = setup.site.sun_at(setup.start_unix_seconds + 300 * step) else continue
    for spot, point in section.spots {
      position_mm = section.spot_positions_mm[spot]
      expect section.is_open(point, sun.ray, position_mm)
        == drawing.is_sunny(point, sun, position_mm)
    }
  }
}

// This shows how far the plain model's samples can be trusted.
test "with gaps of a millimeter, the plain model's samples give the hedges' hours" {
  var section = lane()
  for edit row in section.trees { row.length_mm = row.spacing_mm - 1 }
  var simulation = Simulation.new(lane(), lane_setup()), model = Model.new(section, lane_setup())
  for index in 0..16 {
    (hour, wanted) = (model.step(lane_weather(index), []), simulation.step(lane_weather(index), []))
    for spot, reading in hour.spots {
      expect reading.conditions.feels_like.is_near(wanted.spots[spot].conditions.feels_like, 0.05)
    }
  }
}

// Holds each hour's "feels like" to `slack`, and each tree's water to that share of it, but for a
// milliliter in each step.
fn expect_alike(section: Section, setup: Setup, weathers: [Weather], slack: F64, water_slack: F64) {
  var simulation = Simulation.new(section, setup), model = Model.new(section, setup)
  var found_ml = section.trees.map(_ => 0.0), wanted_ml = section.trees.map(_ => 0.0)
  for given in weathers {
    Stepped { weather, hour: found } = step_or_dim(edit simulation, given)
    expect (weather != given) == model.is_too_sunny(given)

    wanted = model.step(weather, [])
    for spot, reading in found.spots {
      expect reading.sunny_minutes == wanted.spots[spot].sunny_minutes
      expect reading.conditions.feels_like.is_near(wanted.spots[spot].conditions.feels_like, slack)
    }

    for tree, reading in found.trees {
      found_ml[tree] += F64(reading.evaporated_ml)
      wanted_ml[tree] += F64(wanted.trees[tree].evaporated_ml)
    }
  }

  for tree, wanted in wanted_ml {
    expect found_ml[tree].is_near(wanted, water_slack * wanted + 12.0 * F64(weathers.size))
  }
}

test "any street with gaps gives the plain model's hours, as closely as it has to" (seed: u64) {
  var rng = random.new(seed)
  (section, setup) = (random_section_with_gaps(edit rng), random_setup(edit rng))
  expect_alike(section, setup, [random_weather(edit rng), random_weather(edit rng)], 0.25, 0.05)
}

// The sample's street from 09:00 to 15:00, with a third spot high up.
fn expect_alike_at_noon(section: Section, slack: F64) {
  var setup = Setup { ..seville(), patch_mm: 2500 }
  setup.start_unix_seconds += 9 * 3600
  spots: List<Point> = [at(1500, 1100), at(7500, 1100), at(8800, 8000)]
  weathers = List.filled_by(6, hour => weather_at(9 + hour))
  expect_alike(Section { ..section, spots }, setup, weathers, slack, 0.02)
}

fn boxes(left: Int, bottom: Int, right: Int, top: Int, spacing_mm: Int, length_mm: Int) -> Tree {
  crown = box(left, bottom, right, top)
  Tree { ..north_trees(), crown, spacing_mm, length_mm }
}

test "pale crowns with narrow gaps, whose ends matter most, give the plain model's hours" {
  (spacing_mm, length_mm, slack) = each((6000, 3600, 0.15), (1000, 300, 0.25))
  foliage = Cover { albedo: 0.5, transmittance: 0.3, emissivity: 0.9 }
  row = Tree { ..boxes(500, 3000, 5000, 7500, spacing_mm, length_mm), foliage }
  expect_alike_at_noon(planted([row], []), slack)
}

test "so do four rows, one above another" {
  rows = List.filled_by(
    4,
    row => boxes(500, 2000 + 2000 * row, 8500, 3000 + 2000 * row, 5000 + 1000 * row, 3600),
  )
  expect_alike_at_noon(planted(rows, []), 0.1)
}

test "so do an awning and an earlier row that are only uncovered in a row's gaps" {
  rows: List<Tree> = [
    boxes(600, 4000, 4900, 7400, 9000, 5000),
    boxes(500, 3000, 5000, 7500, 12_000, 6000),
  ]
  awnings: List<Awning> = [awning(at(600, 3500), at(4900, 3200))]
  expect_alike_at_noon(Section { ..planted(rows, []), awnings }, 0.1)
}

test "so do separate trees on the roofs, outside the street, with a row in it or without" {
  var rows: List<Tree> = [boxes(9001, 10_500, 13_000, 14_000, 8000, 3000)]
  if each(false, true) { rows.push(boxes(500, 3000, 5000, 7500, 12_000, 6000)) }
  expect_alike_at_noon(planted(rows, []), 0.1)
}
