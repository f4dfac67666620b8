// Sunlight and infrared in one section, given the sun, the weather and how warm each body is.

import ./bounce { Bounce, Bounced, Scattering }
import ./mesh { MeanRow, Mesh }
import ./section { Cover, Part, Section }
import ./sun { Sun }
import ./sweep { Direction, lit_widths }
import ./views { Glow, Views }
import ./weather { Weather, black_body }

// The city beyond the drawing is an open plain at the air's temperature, with this albedo.
const albedo_beyond = 0.2

pub type Radiation {
  pub readonly mesh: Mesh,
  // These have one for each body. An area is its square meters of surface for each meter of street.
  pub readonly body_areas: List<F64>,
  pub readonly emissivities: List<F64>,
  pub readonly views: Views,
  light: Bounce,
  infrared: Bounce,
}

pub fn Radiation.new(section: Section, take mesh: Mesh) -> Radiation {
  views = Views.new(mesh)
  light = Bounce.new(mesh, views, (body, ends_of) => {
    cover = cover_of(section, body.part)
    if ends_of is some(row) { return scattering_by_ends(light_from_ends(cover, row), row) }

    Scattering { reflected: cover.albedo, transmitted: cover.transmittance }
  })

  infrared = Bounce.new(mesh, views, (body, ends_of) => {
    reflected = 1.0 - cover_of(section, body.part).emissivity
    if ends_of is some(row) { scattering_by_ends(reflected, row) } else { Scattering { reflected } }
  })

  body_areas = mesh.bodies.map(body => views.areas[body.first..body.end].sum())
  emissivities = mesh.bodies.map(body => F64(cover_of(section, body.part).emissivity))
  Radiation { mesh, body_areas, emissivities, views, light, infrared }
}

// What the ends reflect and what they let through both go into a gap. Some of that lands on the
// next crown's end, and so on, so less gets out of a narrow gap.
fn light_from_ends(cover: Cover, row: MeanRow) -> F64 {
  (scattered, facing) = (cover.albedo + cover.transmittance, row.facing_share)
  scattered * (1.0 - facing) / (1.0 - scattered * facing)
}

// An end sends as much up as down. But in a narrow gap, what comes from above lands near the top,
// and gets out there more easily. The 3 is fitted to the plain model, whose ends have many
// patches.
fn scattering_by_ends(share: F64, row: MeanRow) -> Scattering {
  back = share * (1.0 + row.facing_share / 3.0) / 2.0
  Scattering { reflected: back, transmitted: share - back }
}

fn cover_of(section: Section, part: Part) -> Cover {
  match part {
    :stretch(index) => {
      material = section.materials[section.outline[index].material]
      Cover { albedo: material.albedo, transmittance: 0.0, emissivity: material.emissivity }
    }
    :awning(index) => section.awnings[index].cloth
    :crown(index) => section.trees[index].foliage
  }
}

pub fn Radiation.sunlight(self, sun: Sun?, weather: Weather) -> Bounced {
  dark = List.filled(@mesh.patches.size, 0.0)
  sky = weather.diffuse_horizontal
  up = sun else return @light.spread(
    @views,
    Glow { patches: dark, sky, beyond: albedo_beyond * sky },
    dark,
  )

  // A sun that's partly along the street spreads its beam over more of it.
  in_plane = up.right.hypot(up.up)
  slant = up.along.abs() / in_plane
  var beam = lit_widths(@mesh, Direction { x: up.right / in_plane, z: up.up / in_plane, slant })
  for patch, edit lit in beam {
    // Only the ends of a hidden crown have no area.
    area = @views.areas[patch]
    lit *= if area > 0.0 { weather.direct_normal * in_plane / area } else { 0.0 }
  }

  beyond = albedo_beyond * (sky + weather.direct_normal * up.up)
  @light.spread(@views, Glow { patches: dark, sky, beyond }, beam)
}

// Takes one temperature for each body.
pub fn Radiation.warmth(self, temperatures: [F64], weather: Weather) -> Bounced {
  var patches = List<F64>()
  for index, body in @mesh.bodies {
    patches.grow_to(body.end, @emissivities[index] * black_body(temperatures[index]))
  }

  beyond = black_body(weather.air_temperature)
  own = Glow { patches, sky: weather.infrared_from_sky(), beyond }
  @infrared.spread(@views, own, List.filled(@mesh.patches.size, 0.0))
}

// The watts that a body takes in for each meter of street.
pub fn Radiation.absorbed_by(self, body: Size, bounced: Bounced) -> F64 {
  var total = 0.0
  for patch in @mesh.bodies[body].first..@mesh.bodies[body].end {
    total += @views.areas[patch] * bounced.absorbed[patch]
  }

  total
}
