import ./fixtures { Extras, at, awning, canyon, cluttered, outline }
import ./section { Section }

type Percent = Int where 0 <= it <= 99

fn daylight(mesh: Mesh, sky: F64) -> Glow {
  Glow { patches: mesh.patches.map(_ => 0.0), sky, beyond: 0.0 }
}

test "it agrees with following the light one bounce at a time" {
  mesh = Mesh.new(canyon(), 2500)
  views = Views.new(mesh)
  beam = List.filled_by(12, patch => if patch < 6 { 700.0 } else { 0.0 })
  bounce = Bounce.new(mesh, views, (_, _) => Scattering { reflected: 0.6 })

  var in_flight = List.filled_by(12, patch => beam[patch] + 100.0 * views.of[patch].sky)
  var wanted = List.filled(12, 0.0)
  for _ in 0..60 {
    var next = List.filled(12, 0.0)
    for patch in 0..12 {
      wanted[patch] += 0.4 * in_flight[patch]
      for other in 0..12 {
        next[other] += 0.6 * in_flight[patch] * views.of[other].patches[patch]
      }
    }

    in_flight = next
  }

  for patch, absorbed in bounce.spread(views, daylight(mesh, 100.0), beam).absorbed {
    expect absorbed.is_near(wanted[patch], 1e-9)
  }
}

test "light that gets through an awning comes out underneath" {
  road = outline([at(0, 0), at(9000, 0)])
  mesh = Mesh.new(Section { ..road, awnings: [awning(at(0, 3000), at(2000, 3000))] }, 9000)
  views = Views.new(mesh)
  bounce = Bounce.new(mesh, views, (body, _) => {
    Scattering { reflected: 0.0, transmitted: if body.part is :awning(_) { 0.25 } else { 0.0 } }
  })

  glow = bounce.spread(views, daylight(mesh, 0.0), [0.0, 800.0, 0.0]).glow
  expect glow.patches[1] == 0.0 and glow.patches[2].is_near(200.0, 1e-9)
}

test "all the light that enters is absorbed or leaves" (extras: Extras, kept: Percent) {
  mesh = Mesh.new(cluttered(extras), 20_000)
  views = Views.new(mesh)
  share = F64(99 - kept) / 100.0
  bounce = Bounce.new(mesh, views, (body, _) => match body.part {
    :stretch(_) => Scattering { reflected: share }
    :awning(_) | :crown(_) => Scattering { reflected: 0.25 * share, transmitted: 0.75 * share }
  })

  light = bounce.spread(views, daylight(mesh, 100.0), mesh.patches.map(_ => 50.0))
  absorbed = List.filled_by(views.areas.size, i => views.areas[i] * light.absorbed[i]).sum()
  expect light.entering.is_near(absorbed + light.leaving, 1e-6)
  expect light.absorbed.all(each => each > 0.0)
}
