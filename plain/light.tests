// The radiation half of a slow, plain model of the street. It casts one ray at a time, and follows
// one bounce at a time. It's only for drawings whose shapes don't overlap, unless one is wholly
// inside the outline of a row with gaps.
//
// Where there are gaps between trees, it casts rays in three dimensions at real crowns, with ends
// that are cut into patches of their own. It takes its means from a sample of those rays.
//
// It shares the input's types and the sun's position with the library, and nothing else. Keep it
// so: a slip in a shared helper would change both, and they would still agree.

import math
import /src/geometry { Point }
import /src/section { Awning, Cover, Material, Section, Tree }
import /src/sun { Sun }

// In meters. y runs along the street, and only a direction has one.
data Vector { x: F64, z: F64, y: F64 = 0.0 }

fn Vector.of(point: Point) -> Vector { Vector { x: F64(point.x) / 1e3, z: F64(point.z) / 1e3 } }
fn Vector.minus(self, other: Vector) -> Vector { Vector { x: @x - other.x, z: @z - other.z } }
fn Vector.dot(self, other: Vector) -> F64 { @x * other.x + @z * other.z + @y * other.y }
fn Vector.cross(self, other: Vector) -> F64 { @x * other.z - @z * other.x }

fn Vector.moved(self, by: Vector, times: F64) -> Vector {
  Vector { x: @x + times * by.x, z: @z + times * by.z }
}

// Something with one temperature at its surface.
pub type Kind = solid(Material) | cloth | crown(Size)
pub data Body { kind: Kind, cover: Cover, is_in_street: Bool = true }

pub type Patch {
  from: Vector,
  run: Vector,
  // It points to the air.
  normal: Vector,
  // Square meters for each meter of street.
  pub readonly area: F64,
  pub readonly body: Size,
  // A part of a crown's end has no run, but these points, which are spread evenly over it.
  points: List<Vector> = [],
}

fn Patch.new(from: Vector, run: Vector, body: Size) -> Patch {
  length = run.dot(run).sqrt()
  Patch { from, run, normal: Vector { x: -run.z / length, z: run.x / length }, area: length, body }
}

fn Patch.back(self) -> Patch {
  Patch.new(@from.moved(@run, 1.0), Vector { x: -@run.x, z: -@run.z }, @body)
}

// The separate crowns of one body, in meters.
data Row { body: Size, corners: List<Vector>, length: F64, spacing: F64, position: F64 }

// A view or a glow has a number for each patch, then one for the sky, and then one for the plain
// beyond the drawing.
pub type Drawing {
  pub readonly bodies: List<Body> = [],
  pub readonly patches: List<Patch> = [],
  views: List<List<F64>> = [],
  rows: List<Row> = [],
  // The outline's ends, where the plains begin.
  left: Vector,
  right: Vector,
}

pub fn Drawing.sky(self) -> Size { @patches.size }
pub fn Drawing.beyond(self) -> Size { @patches.size + 1 }

pub fn Drawing.area_of(self, body: Size) -> F64 {
  @patches.sum(patch => if patch.body == body { patch.area } else { 0.0 })
}

// The same, less what a crown's ends turn to each other.
pub fn Drawing.exposed_area_of(self, body: Size) -> F64 {
  var area = @area_of(body)
  ends = @ends_of(body)
  for end in ends {
    area -= @patches[end].area * ends.sum(other => @views[end][other])
  }

  area
}

fn Drawing.ends_of(self, body: Size) -> List<Int> {
  List.filled_by(@patches.size, index => index).filter(index => {
    @patches[index].body == body and @patches[index].normal.y != 0.0
  })
}

pub fn Drawing.new(section: Section, patch_mm: Int) -> Drawing {
  var drawing = Drawing.without_views(section, patch_mm)
  drawing.views = drawing.patches.map(patch => drawing.patch_view(patch))
  drawing
}

// This is enough for `is_sunny`.
pub fn Drawing.without_views(section: Section, patch_mm: Int) -> Drawing {
  last = section.outline[section.outline.size - 1].to
  var drawing = Drawing { left: Vector.of(section.start), right: Vector.of(last) }
  var corner = section.start
  for stretch in section.outline {
    material = section.materials[stretch.material]
    cover = Cover { albedo: material.albedo, transmittance: 0.0, emissivity: material.emissivity }
    for piece in pieces(corner, stretch.to, patch_mm) {
      drawing.add(Body { kind: :solid(material), cover }, [piece])
    }

    corner = stretch.to
  }

  for awning in section.awnings {
    is_in_street = drawing.is_in_street([awning.from, awning.to])
    for piece in pieces(awning.from, awning.to, patch_mm, slat_count(awning, section.awnings)) {
      drawing.add(Body { kind: :cloth, cover: awning.cloth, is_in_street }, [piece, piece.back()])
    }
  }

  for index, tree in section.trees {
    var sides = List<Patch>()
    for at, from in tree.crown {
      sides.append(pieces(from, tree.crown[(at + 1) % tree.crown.size], patch_mm))
    }

    faces_inward = sides.sum(side => side.normal.dot(side.from) * side.area) < 0.0
    var outside = sides.map(side => if faces_inward { side.back() } else { side })
    if tree.length_mm is some(length_mm) and length_mm < tree.spacing_mm {
      row = Row.new(tree, length_mm, drawing.bodies.size)
      for edit side in outside { side.area *= row.length / row.spacing }
      outside.append(row.ends())
      drawing.rows.push(row)
    }

    is_in_street = drawing.is_in_street(tree.crown)
    drawing.add(Body { kind: :crown(index), cover: tree.foliage, is_in_street }, outside)
  }

  drawing
}

// Whether the shape reaches an end's x, or between the ends.
fn Drawing.is_in_street(self, corners: [Point]) -> Bool {
  xs = corners.map(corner => Vector.of(corner).x)
  xs.any(x => x >= @left.x) and xs.any(x => x <= @right.x)
}

fn Row.new(tree: Tree, length_mm: Int, body: Size) -> Row {
  Row {
    body,
    corners: tree.crown.map(corner => Vector.of(corner)),
    length: F64(length_mm) / 1e3,
    spacing: F64(tree.spacing_mm) / 1e3,
    position: F64(tree.position_mm) / 1e3,
  }
}

fn Row.encloses(self, point: Vector) -> Bool {
  var is_inside = false, last = @corners[@corners.size - 1].minus(point)
  for corner in @corners {
    next = corner.minus(point)
    if (last.z > 0.0) != (next.z > 0.0) and (last.cross(next) > 0.0) == (next.z > 0.0) {
      is_inside = not is_inside
    }

    last = next
  }

  is_inside
}

// Numbers from 0 to 1 that spread evenly as `index` grows, whatever those of the other kinds do.
fn spread_out(index: Int, kind: Size) -> F64 {
  turns = F64(index + 1) * [2.0, 3.0, 5.0, 7.0, 11.0, 13.0, 17.0][kind].sqrt()
  turns - turns.floor()
}

const patches_of_an_end = 8

// Each patch of an end is the part that's nearest to its first point.
fn Row.ends(self) -> List<Patch> {
  center = @corners[0]
  reach = @corners.map(corner => distance(corner, center)).max() else panic("it has corners")
  tries = List.filled_by(20_000, index => Vector {
    x: center.x + reach * (2.0 * spread_out(index, 0) - 1.0),
    z: center.z + reach * (2.0 * spread_out(index, 1) - 1.0),
  })

  inside = tries.filter(point => @encloses(point))
  var parts = List.filled(patches_of_an_end, List<Vector>())
  for point in inside {
    nearest = inside[..parts.size].find_min_by(first => distance(first, point))
    parts[nearest else panic("there are parts")].push(point)
  }

  area_of_point = 4.0 * reach * reach / F64(tries.size) / @spacing
  [-1.0, 1.0].flat_map(y => parts.map(points => Patch {
    from: points[0],
    run: Vector { x: 0.0, z: 0.0 },
    normal: Vector { x: 0.0, z: 0.0, y },
    area: area_of_point * F64(points.size),
    body: @body,
    points,
  }))
}

fn distance(a: Vector, b: Vector) -> F64 { a.minus(b).dot(a.minus(b)).sqrt() }

// An awning gets up to five pieces, until they're down to 50 mm or to four fifths of the way from
// its middle to each awning that it shares no end with.
fn slat_count(slat: Awning, awnings: [Awning]) -> Int {
  (from, to) = (Vector.of(slat.from), Vector.of(slat.to))
  middle = from.moved(to.minus(from), 0.5)
  var count = 1
  for other in awnings {
    if [other.from, other.to].any(end => end == slat.from or end == slat.to) { continue }

    (a, b) = (Vector.of(other.from).minus(middle), Vector.of(other.to).minus(middle))
    is_alongside = a.dot(b.minus(a)) < 0.0 < b.dot(b.minus(a))
    gap = if is_alongside {
      a.cross(b).abs() / distance(a, b)
    } else {
      min(a.dot(a), b.dot(b)).sqrt()
    }

    while count < 5 and distance(from, to) / F64(count) > max(0.05, 0.8 * gap) { count += 1 }
  }

  count
}

fn pieces(from: Point, to: Point, patch_mm: Int, at_least: Int = 0) -> List<Patch> {
  var count = at_least
  while (count * patch_mm).pow(2) < (to.x - from.x).pow(2) + (to.z - from.z).pow(2) { count += 1 }

  whole = Vector.of(to).minus(Vector.of(from))
  run = Vector { x: whole.x / F64(count), z: whole.z / F64(count) }
  List.filled_by(count, index => Patch.new(Vector.of(from).moved(run, F64(index)), run, 0))
}

fn Drawing.add(edit self, take body: Body, patches: [Patch]) {
  for patch in patches { @patches.push(Patch { ..patch, body: @bodies.size }) }
  @bodies.push(body)
}

// The first thing that a ray runs into. For each row, `offsets` has how far along the street the
// origin is from where a crown begins.
fn Drawing.hit(self, origin: Vector, toward: Vector, offsets: [F64] = []) -> Size {
  var hit = if toward.z > 0.0 { @sky() } else { @beyond() }, nearest = F64.infinity()
  for (end, outward) in [(@left, -1.0), (@right, 1.0)] {
    away = (end.z - origin.z) / toward.z
    is_on_plain = outward * (origin.moved(toward, away).x - end.x) > 0.0
    if toward.z < 0.0 < away and is_on_plain { nearest = min(nearest, away) }
  }

  for index, patch in @patches {
    skew = toward.cross(patch.run)
    if skew <= 0.0 { continue }

    gap = patch.from.minus(origin)
    away = gap.cross(patch.run) / skew
    if 1e-9 < away < nearest and 0.0 <= gap.cross(toward) <= skew {
      is_in_gap = @rows.find_where(row => row.body == patch.body) is some(at)
        and (offsets[at] + away * toward.y).floor_mod(@rows[at].spacing) > @rows[at].length
      if not is_in_gap { (hit, nearest) = (index, away) }
    }
  }

  for at, row in @rows {
    away = row.first_end(origin, toward, offsets[at]) else continue
    if away > nearest { continue }

    facing = @ends_of(row.body).filter(end => @patches[end].normal.y * toward.y < 0.0)
    end = facing.min_by(end => distance(@patches[end].from, origin.moved(toward, away)))
    (hit, nearest) = (end else panic("a crown has two ends"), away)
  }

  hit
}

// How far away the ray first meets an end, trying one tree after another.
fn Row.first_end(self, origin: Vector, toward: Vector, offset: F64) -> F64? {
  var ahead = (if toward.y > 0.0 { -offset } else { offset - @length }).floor_mod(@spacing)
  while true {
    away = ahead / toward.y.abs()
    point = origin.moved(toward, away)
    if not @corners.any(corner => corner.minus(point).dot(toward) > 0.0) { break }
    if @encloses(point) { return away }
    ahead += @spacing
  }

  none
}

// One of a sample of rays from all over a patch. The rows' gaps are unrelated. It returns none if
// the ray starts inside a crown.
fn Drawing.hit_from(self, patch: Patch, toward: Vector, sample: Int) -> Size? {
  var origin = patch.from.moved(patch.run, spread_out(sample, 2))
  if patch.normal.y != 0.0 { origin = patch.points[sample % patch.points.size] }

  offsets = List.filled_by(@rows.size, at => {
    (row, share) = (@rows[at], spread_out(sample, 3 + at))
    if row.body != patch.body { return share * row.spacing }
    if patch.normal.y == 0.0 { return share * row.length }
    if patch.normal.y > 0.0 { row.length + 1e-9 } else { -1e-9 }
  })

  for at, row in @rows {
    if row.body != patch.body and offsets[at] <= row.length and row.encloses(origin) { return none }
  }

  @hit(origin, toward, offsets)
}

// One of a sample of directions from all over the sphere.
fn direction(sample: Int) -> Vector {
  (y, angle) = (2.0 * spread_out(sample, 0) - 1.0, math.tau * spread_out(sample, 1))
  Vector { x: (1.0 - y * y).sqrt() * angle.cos(), z: (1.0 - y * y).sqrt() * angle.sin(), y }
}

const view_samples = 8000
const beam_samples = 100

fn Drawing.sampled_view(self, patch: Patch, weight_of: fn(Vector) -> F64) -> List<F64> {
  var view = List.filled(@patches.size + 2, 0.0)
  for sample in 0..view_samples {
    toward = direction(sample)
    weight = weight_of(toward)
    if weight <= 0.0 { continue }

    // What's hidden sees only itself.
    seen = @hit_from(patch, toward, sample) else @patches.find(patch) else panic("it's a patch")
    view[seen] += weight
  }

  shares_of(view)
}

// Calls `visit` with what each part of a patch sees in one direction, and with that part's share of
// it. What's seen can only change where a ray passes through a corner.
fn Drawing.look(self, patch: Patch, toward: Vector, visit: fn(Size, F64)) {
  var cuts: List<F64> = [0.0, 1.0]
  for other in @patches {
    start = other.from.minus(patch.from).cross(toward) / patch.run.cross(toward)
    for cut in [start, start + other.run.cross(toward) / patch.run.cross(toward)] {
      if 0.0 < cut < 1.0 { cuts.push(cut) }
    }
  }

  cuts.sort_by(cut => cut)
  for index in 1..cuts.size {
    share = cuts[index] - cuts[index - 1]
    if share > 1e-9 {
      visit(@hit(patch.from.moved(patch.run, cuts[index] - share / 2.0), toward), share)
    }
  }
}

// Every half a degree, all the way around.
fn compass() -> List<Vector> {
  List.filled_by(720, index => {
    angle = (0.25 + 0.5 * F64(index)).to_radians()
    Vector { x: angle.cos(), z: angle.sin() }
  })
}

fn shares_of(weights: [F64]) -> List<F64> { weights.map(weight => weight / weights.sum()) }

fn Drawing.patch_view(self, patch: Patch) -> List<F64> {
  if not @rows.is_empty() {
    return @sampled_view(patch, toward => patch.normal.dot(toward))
  }

  var view = List.filled(@patches.size + 2, 0.0)
  for toward in compass() {
    cosine = patch.normal.dot(toward)
    if cosine > 0.0 {
      @look(patch, toward, (hit, share) => { view[hit] += cosine * share })
    }
  }

  shares_of(view)
}

// A person is a box, with 6% of their area at each end and 22% on each side.
pub fn Drawing.person_view(self, spot: Point) -> List<F64> {
  if not @rows.is_empty() {
    still = Vector { x: 0.0, z: 0.0 }
    person = Patch {
      from: Vector.of(spot),
      run: still,
      normal: still,
      area: 0.0,
      body: @bodies.size,
    }

    return @sampled_view(person, to => 0.06 * to.z.abs() + 0.22 * (to.x.abs() + to.y.abs()))
  }

  var view = List.filled(@patches.size + 2, 0.0)
  for toward in compass() {
    hit = @hit(Vector.of(spot), toward)
    for (x, z, area) in [(0.0, 1.0, 0.06), (0.0, -1.0, 0.06), (1.0, 0.0, 0.22), (-1.0, 0.0, 0.22)] {
      view[hit] += area * max(toward.dot(Vector { x, z }), 0.0) * math.pi / 720.0
    }

    view[hit] += 2.0 * 0.22 / 720.0  // The two sides that look along the street.
  }

  shares_of(view)
}

pub fn Drawing.is_sunny(self, spot: Point, sun: Sun, position_mm: Int = 0) -> Bool {
  offsets = @rows.map(row => F64(position_mm) / 1e3 - row.position)
  @hit(Vector.of(spot), Vector { x: sun.right, z: sun.up, y: sun.along }, offsets) == @sky()
}

// The share of the beam's strength that lands on each patch.
fn Drawing.sunlit(self, sun: Sun) -> List<F64> {
  toward = Vector { x: sun.right, z: sun.up, y: sun.along }
  @patches.map(patch => {
    var lit = 0.0
    cosine = patch.normal.dot(toward)
    if cosine > 0.0 and @rows.is_empty() {
      @look(patch, toward, (hit, share) => if hit == @sky() { lit += share })
    } else if cosine > 0.0 {
      // Each sun gets other samples, so that their errors don't add up.
      first = Int(sun.up.bits() % 1_000_000)
      for sample in first..first + beam_samples {
        if @hit_from(patch, toward, sample) == @sky() { lit += 1.0 / F64(beam_samples) }
      }
    }

    cosine * lit
  })
}

// The meters of a patch that look out of the drawing.
fn Drawing.open_length(self, patch: Size) -> F64 {
  @patches[patch].area * (@views[patch][@sky()] + @views[patch][@beyond()])
}

// The meters through which the street's air is swapped, as if nothing were drawn outside it.
pub fn Drawing.opening(self, section: Section, patch_mm: Int) -> F64 {
  if @bodies.all(body => body.is_in_street) {
    return List.filled_by(@sky(), patch => @open_length(patch)).sum()
  }

  var street = copy section
  street.awnings.retain(awning => @is_in_street([awning.from, awning.to]))
  street.trees.retain(tree => @is_in_street(tree.crown))
  Drawing.new(street, patch_mm).opening(street, patch_mm)
}

pub type Band = sunlight | infrared

// `glow` is in W/m2, and the rest are in watts for each meter of street.
pub data Flows { glow: List<F64>, absorbed_by_body: List<F64>, entering: F64, leaving: F64 }

// `own` is what everything gives off by itself, and `beam` is the W/m2 of sun on each patch.
pub fn Drawing.spread(self, band: Band, own: [F64], beam: [F64]) -> Flows {
  var glow = copy own, absorbed_by_body = @bodies.map(_ => 0.0), entering = 0.0, leaving = 0.0
  var in_flight = copy own, direct = copy beam
  while in_flight.sum() + direct.sum() > 1e-6 {
    var next = own.map(_ => 0.0)
    for index, patch in @patches {
      (view, cover) = (@views[index], @bodies[patch.body].cover)
      arriving = direct[index] + math.dot(view, in_flight)
      entering += patch.area * (direct[index] + math.dot(view[@sky()..], in_flight[@sky()..]))
      leaving += @open_length(index) * in_flight[index]

      (reflected, passed) = match band {
        :sunlight => (F64(cover.albedo), F64(cover.transmittance))
        :infrared => (1.0 - cover.emissivity, 0.0)
      }

      absorbed_by_body[patch.body] += patch.area * arriving * (1.0 - reflected - passed)
      next[index] += arriving * reflected
      if passed > 0.0 {
        @pass_through(patch, patch.area * arriving * passed, edit next)
      }
    }

    for index, watts in next { glow[index] += watts }
    (in_flight, direct) = (next, beam.map(_ => 0.0))
  }

  Flows { glow, absorbed_by_body, entering, leaving }
}

// Watts that go in at one patch come out of the same body's far side, as it's seen square on.
fn Drawing.pass_through(self, entry: Patch, watts: F64, edit glow: [F64]) {
  widths = @patches.map(exit => {
    if exit.body == entry.body { exit.area * max(-exit.normal.dot(entry.normal), 0.0) } else { 0.0 }
  })

  total = widths.sum()
  for index, width in widths { glow[index] += watts * width / total / @patches[index].area }
}

// Beyond the drawing, a plain reflects a fifth of what lands on it.
pub fn Drawing.sunlight(self, sun: Sun?, direct_normal: F64, diffuse: F64) -> Flows {
  dark = @patches.map(_ => 0.0)
  up = sun else return @spread(:sunlight, dark + [diffuse, 0.2 * diffuse], dark)
  beam = @sunlit(up).map(share => share * direct_normal)
  @spread(:sunlight, dark + [diffuse, 0.2 * (diffuse + direct_normal * up.up)], beam)
}
