// Bounces radiation among the patches until none is left, for sunlight or for infrared. Every
// surface is matte.

import ./factors { Factors }
import ./mesh { Body, Face, MeanRow, Mesh }
import ./views { Glow, Views }

// The shares of what lands on a body that it sends back, and that it lets through.
pub data Scattering { reflected: F64, transmitted: F64 = 0.0 }

// For each W/m2 that lands on the patch `from`, the patch `to` gives off `gain`.
data Passage { from: Size, to: Size, gain: F64 }

pub type Bounce { passages: List<Passage>, absorbed_shares: List<F64>, factors: Factors }

// Where the radiation ends up.
pub data Bounced {
  glow: Glow,
  // W/m2 that each patch takes in.
  absorbed: List<F64>,
  // Watts for each meter of street that come into the drawing, and that leave it.
  entering: F64,
  leaving: F64,
}

// `scattering_of` is given a patch's body, and its row if it's the ends of some crowns.
pub fn Bounce.new(
  mesh: Mesh,
  views: Views,
  scattering_of: fn(Body, MeanRow?) -> Scattering,
) -> Bounce {
  var passages = List<Passage>(), absorbed_shares = List<F64>()
  for body in mesh.bodies {
    for patch in body.first..body.end {
      scattering = scattering_of(body, mesh.row_of_ends(patch))
      absorbed_shares.push(1.0 - scattering.reflected - scattering.transmitted)
      passages.push(Passage { from: patch, to: patch, gain: scattering.reflected })
      share = scattering.transmitted
      match mesh.patches[patch] {
        :ends(row) => passages.append(passages_through_gap(mesh.rows[row], views, patch, share))
        :face(face) => if share > 0.0 {
          passages.append(passages_through(mesh, views, body, patch, face, share))
        }
      }
    }
  }

  // What a patch gives off, less what it passes on from the others, is what starts from it.
  var matrix = mesh.patches.map(_ => List.filled(mesh.patches.size, 0.0))
  for index, edit row in matrix { row[index] = 1.0 }

  for passage in passages {
    edit row = matrix[passage.to]
    for column, share in views.of[passage.from].patches { row[column] -= passage.gain * share }
  }

  Bounce { passages, absorbed_shares, factors: Factors.new(matrix) }
}

// Light that gets through a body comes out of the patches that face the opposite way. `lit` is the
// face of the patch `from`.
fn passages_through(
  mesh: Mesh,
  views: Views,
  body: Body,
  from: Size,
  lit: Face,
  share: F64,
) -> List<Passage> {
  var passages = List<Passage>(), total = 0.0
  for to in body.first..body.end {
    :face(face) = mesh.patches[to] else continue
    weight = -alignment(lit, face)
    if weight > 0.0 {
      passages.push(Passage { from, to, gain: weight })
      total += weight * views.areas[to]
    }
  }

  for edit passage in passages { passage.gain *= share * views.areas[from] / total }
  passages
}

// Between the ends as they're seen from above and from below. Where rows overlap, one of those can
// be a little larger, and it sends its excess back. Otherwise heat would flow where all is equally
// warm.
fn passages_through_gap(row: MeanRow, views: Views, from: Size, share: F64) -> List<Passage> {
  to = row.other_ends(from)
  matched = min(views.areas[from], views.areas[to])
  if matched == 0.0 { return [Passage { from, to: from, gain: share }] }

  [
    Passage { from, to, gain: share * matched / views.areas[to] },
    Passage { from, to: from, gain: share * (1.0 - matched / views.areas[from]) },
  ]
}

// 1 for faces that look the same way, and -1 for those that look opposite ways.
fn alignment(a: Face, b: Face) -> F64 {
  dot = (a.to.x - a.from.x) * (b.to.x - b.from.x) + (a.to.z - a.from.z) * (b.to.z - b.from.z)
  dot / (a.length() * b.length())
}

// `own` is what each patch gives off by itself, and `beam` is the direct sun on it, in W/m2.
pub fn Bounce.spread(self, views: Views, take own: Glow, beam: [F64]) -> Bounced {
  var glow = own
  from_outside = List.filled_by(beam.size, patch => {
    beam[patch] + views.of[patch].from_sky(glow) + views.of[patch].beyond * glow.beyond
  })

  for passage in @passages {
    glow.patches[passage.to] += passage.gain * from_outside[passage.from]
  }

  @factors.solve(edit glow.patches)

  var absorbed = List<F64>(), entering = 0.0, leaving = 0.0
  for patch, view in views.of {
    arriving = beam[patch] + view.from_sky(glow) + view.from_surfaces(glow)
    absorbed.push(@absorbed_shares[patch] * arriving)
    entering += views.areas[patch] * from_outside[patch]
    leaving += views.areas[patch] * (view.sky + view.beyond) * glow.patches[patch]
  }

  Bounced { glow, absorbed, entering, leaving }
}
