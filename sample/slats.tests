// With the usual patches, slats feel as they do with patches of 25 mm.

import /src/fixtures { at }
import /src/section { Awning, Cover, Section }
import ./seville { Run, as_built, north_awning }

// Slats at 45 degrees over the north sidewalk, whose tops are toward the wall or away from it.
fn slatted(rise: Int, spacing: Int, albedo: F64, leans_left: Bool = true) -> Section {
  cloth = Cover { albedo, transmittance: 0.0, emissivity: 0.9 }
  var section = as_built()
  for right in rise..=3000 by spacing {
    (foot, top) = if leans_left { (right, right - rise) } else { (right - rise, right) }
    section.awnings.push(Awning { from: at(foot, 3000), to: at(top, 3000 + rise), cloth })
  }

  section
}

// Slats may be out by 0.25 C. This asks more, so that a slip shows.
test "slats feel as they do with small patches" {
  set_time_limit(120s)
  (section, count, by_day) = each(
    (slatted(300, 150, 0.55), 19, 38.18),
    (slatted(300, 150, 0.85), 19, 38.42),
    (slatted(300, 150, 0.55, leans_left: false), 19, 38.55),
    (slatted(100, 75, 0.55), 39, 38.67),
  )

  expect section.awnings.size == count
  expect Run(section).north_feel().day.is_near(by_day, 0.1)
}

test "the sample's own awning feels as it always has" {
  run = Run(Section { ..as_built(), awnings: [north_awning()] })
  expect run.north_feel().is_near(39.25, 32.12, 0.02)
}
