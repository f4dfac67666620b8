// The radiation half of a slow, plain model of the street. It casts one ray at a time, and follows
// one bounce at a time. It's only for drawings whose shapes don't overlap.
//
// It shares the input's types and the sun's position with the library, and nothing else. Keep it
// so: a slip in a shared helper would change both, and they would still agree.

import math
import /src/geometry { Point }
import /src/section { Cover, Material, Section }
import /src/sun { Sun }

// In meters.
data Vector { x: F64, z: F64 }

fn Vector.of(point: Point) -> Vector { Vector { x: F64(point.x) / 1e3, z: F64(point.z) / 1e3 } }
fn Vector.minus(self, other: Vector) -> Vector { Vector { x: @x - other.x, z: @z - other.z } }
fn Vector.dot(self, other: Vector) -> F64 { @x * other.x + @z * other.z }
fn Vector.cross(self, other: Vector) -> F64 { @x * other.z - @z * other.x }

fn Vector.moved(self, by: Vector, times: F64) -> Vector {
  Vector { x: @x + times * by.x, z: @z + times * by.z }
}

// Something with one temperature at its surface.
pub type Kind = solid(Material) | cloth | crown(Size)
pub data Body { kind: Kind, cover: Cover }

pub type Patch {
  from: Vector,
  run: Vector,
  // It points to the air.
  normal: Vector,
  pub readonly length: F64,
  pub readonly body: Size,
}

fn Patch.new(from: Vector, run: Vector, body: Size) -> Patch {
  length = run.dot(run).sqrt()
  Patch { from, run, normal: Vector { x: -run.z / length, z: run.x / length }, length, body }
}

fn Patch.back(self) -> Patch {
  Patch.new(@from.moved(@run, 1.0), Vector { x: -@run.x, z: -@run.z }, @body)
}

// A view or a glow has a number for each patch, then one for the sky, and then one for the plain
// beyond the drawing.
pub type Drawing {
  pub readonly bodies: List<Body> = [],
  pub readonly patches: List<Patch> = [],
  views: List<List<F64>> = [],
}

pub fn Drawing.sky(self) -> Size { @patches.size }
pub fn Drawing.beyond(self) -> Size { @patches.size + 1 }

pub fn Drawing.area_of(self, body: Size) -> F64 {
  @patches.sum(patch => if patch.body == body { patch.length } else { 0.0 })
}

pub fn Drawing.new(section: Section, patch_mm: Int) -> Drawing {
  var drawing = Drawing {}, corner = section.start
  for stretch in section.outline {
    material = section.materials[stretch.material]
    cover = Cover { albedo: material.albedo, transmittance: 0.0, emissivity: material.emissivity }
    for piece in pieces(corner, stretch.to, patch_mm) {
      drawing.add(Body { kind: :solid(material), cover }, [piece])
    }

    corner = stretch.to
  }

  for awning in section.awnings {
    for piece in pieces(awning.from, awning.to, patch_mm) {
      drawing.add(Body { kind: :cloth, cover: awning.cloth }, [piece, piece.back()])
    }
  }

  for index, tree in section.trees {
    var sides = List<Patch>()
    for at, from in tree.crown {
      sides.append(pieces(from, tree.crown[(at + 1) % tree.crown.size], patch_mm))
    }

    faces_inward = sides.sum(side => side.normal.dot(side.from) * side.length) < 0.0
    outside = sides.map(side => if faces_inward { side.back() } else { side })
    drawing.add(Body { kind: :crown(index), cover: tree.foliage }, outside)
  }

  drawing.views = drawing.patches.map(patch => drawing.patch_view(patch))
  drawing
}

fn pieces(from: Point, to: Point, patch_mm: Int) -> List<Patch> {
  var count = 0
  while (count * patch_mm).pow(2) < (to.x - from.x).pow(2) + (to.z - from.z).pow(2) { count += 1 }

  whole = Vector.of(to).minus(Vector.of(from))
  run = Vector { x: whole.x / F64(count), z: whole.z / F64(count) }
  List.filled_by(count, index => Patch.new(Vector.of(from).moved(run, F64(index)), run, 0))
}

fn Drawing.add(edit self, take body: Body, patches: [Patch]) {
  for patch in patches { @patches.push(Patch { ..patch, body: @bodies.size }) }
  @bodies.push(body)
}

// The first thing that a ray runs into.
fn Drawing.hit(self, origin: Vector, toward: Vector) -> Size {
  var hit = if toward.z > 0.0 { @sky() } else { @beyond() }, nearest = F64.infinity()
  for index, patch in @patches {
    skew = toward.cross(patch.run)
    if skew <= 0.0 { continue }

    gap = patch.from.minus(origin)
    distance = gap.cross(patch.run) / skew
    if 1e-9 < distance < nearest and 0.0 <= gap.cross(toward) <= skew {
      (hit, nearest) = (index, distance)
    }
  }

  hit
}

// Calls `visit` with what each part of a patch sees in one direction, and with that part's share of
// it. What's seen can only change where a ray passes through a corner.
fn Drawing.look(self, patch: Patch, toward: Vector, visit: fn(Size, F64)) {
  var cuts: List<F64> = [0.0, 1.0]
  for other in @patches {
    start = other.from.minus(patch.from).cross(toward) / patch.run.cross(toward)
    for cut in [start, start + other.run.cross(toward) / patch.run.cross(toward)] {
      if 0.0 < cut < 1.0 { cuts.push(cut) }
    }
  }

  cuts.sort_by(cut => cut)
  for index in 1..cuts.size {
    share = cuts[index] - cuts[index - 1]
    if share > 1e-9 {
      visit(@hit(patch.from.moved(patch.run, cuts[index] - share / 2.0), toward), share)
    }
  }
}

// Every half a degree, all the way around.
fn compass() -> List<Vector> {
  List.filled_by(720, index => {
    angle = (0.25 + 0.5 * F64(index)).to_radians()
    Vector { x: angle.cos(), z: angle.sin() }
  })
}

fn shares_of(weights: [F64]) -> List<F64> { weights.map(weight => weight / weights.sum()) }

fn Drawing.patch_view(self, patch: Patch) -> List<F64> {
  var view = List.filled(@patches.size + 2, 0.0)
  for toward in compass() {
    cosine = patch.normal.dot(toward)
    if cosine > 0.0 {
      @look(patch, toward, (hit, share) => { view[hit] += cosine * share })
    }
  }

  shares_of(view)
}

// A person is a box, with 6% of their area at each end and 22% on each side.
pub fn Drawing.person_view(self, spot: Point) -> List<F64> {
  var view = List.filled(@patches.size + 2, 0.0)
  for toward in compass() {
    hit = @hit(Vector.of(spot), toward)
    for (x, z, area) in [(0.0, 1.0, 0.06), (0.0, -1.0, 0.06), (1.0, 0.0, 0.22), (-1.0, 0.0, 0.22)] {
      view[hit] += area * max(toward.dot(Vector { x, z }), 0.0) * math.pi / 720.0
    }

    view[hit] += 2.0 * 0.22 / 720.0  // The two sides that look along the street.
  }

  shares_of(view)
}

pub fn Drawing.is_sunny(self, spot: Point, sun: Sun) -> Bool {
  @hit(Vector.of(spot), Vector { x: sun.right, z: sun.up }) == @sky()
}

// The share of the beam's strength that lands on each patch.
fn Drawing.sunlit(self, sun: Sun) -> List<F64> {
  toward = Vector { x: sun.right, z: sun.up }
  @patches.map(patch => {
    var lit = 0.0
    cosine = patch.normal.dot(toward)
    if cosine > 0.0 {
      @look(patch, toward, (hit, share) => if hit == @sky() { lit += share })
    }

    cosine * lit
  })
}

// The meters of a patch that look out of the drawing.
fn Drawing.open_length(self, patch: Size) -> F64 {
  @patches[patch].length * (@views[patch][@sky()] + @views[patch][@beyond()])
}

pub fn Drawing.opening(self) -> F64 { List.filled_by(@sky(), patch => @open_length(patch)).sum() }

pub type Band = sunlight | infrared

// `glow` is in W/m2, and the rest are in watts for each meter of street.
pub data Flows { glow: List<F64>, absorbed_by_body: List<F64>, entering: F64, leaving: F64 }

// `own` is what everything gives off by itself, and `beam` is the W/m2 of sun on each patch.
pub fn Drawing.spread(self, band: Band, own: [F64], beam: [F64]) -> Flows {
  var glow = copy own, absorbed_by_body = @bodies.map(_ => 0.0), entering = 0.0, leaving = 0.0
  var in_flight = copy own, direct = copy beam
  while in_flight.sum() + direct.sum() > 1e-6 {
    var next = own.map(_ => 0.0)
    for index, patch in @patches {
      (view, cover) = (@views[index], @bodies[patch.body].cover)
      arriving = direct[index] + math.dot(view, in_flight)
      entering += patch.length * (direct[index] + math.dot(view[@sky()..], in_flight[@sky()..]))
      leaving += @open_length(index) * in_flight[index]

      (reflected, passed) = match band {
        :sunlight => (F64(cover.albedo), F64(cover.transmittance))
        :infrared => (1.0 - cover.emissivity, 0.0)
      }

      absorbed_by_body[patch.body] += patch.length * arriving * (1.0 - reflected - passed)
      next[index] += arriving * reflected
      if passed > 0.0 {
        @pass_through(patch, patch.length * arriving * passed, edit next)
      }
    }

    for index, watts in next { glow[index] += watts }
    (in_flight, direct) = (next, beam.map(_ => 0.0))
  }

  Flows { glow, absorbed_by_body, entering, leaving }
}

// Watts that go in at one patch come out of the same body's far side, as it's seen square on.
fn Drawing.pass_through(self, entry: Patch, watts: F64, edit glow: [F64]) {
  widths = @patches.map(exit => {
    if exit.body == entry.body {
      exit.length * max(-exit.normal.dot(entry.normal), 0.0)
    } else {
      0.0
    }
  })

  total = widths.sum()
  for index, width in widths {
    glow[index] += watts * width / total / @patches[index].length
  }
}

// Beyond the drawing, a plain reflects a fifth of what lands on it.
pub fn Drawing.sunlight(self, sun: Sun?, direct_normal: F64, diffuse: F64) -> Flows {
  dark = @patches.map(_ => 0.0)
  up = sun else return @spread(:sunlight, dark + [diffuse, 0.2 * diffuse], dark)
  beam = @sunlit(up).map(share => share * direct_normal)
  @spread(:sunlight, dark + [diffuse, 0.2 * (diffuse + direct_normal * up.up)], beam)
}
