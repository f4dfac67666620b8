// Finds what each patch faces along one direction.
//
// Lines in that direction through every corner cut the section into strips. In each strip, the
// faces are put in order, and two that have only air between them see each other across the
// strip's whole width. So whatever leaves one arrives at the other, and no light is lost or made.
//
// A strip that goes through a row with gaps is shared out by pairs.stet, which keeps that promise.

import ./mesh { Face, Mesh, Place, Sight }
import ./pairs { Pairing }
import ./tracer as gaps { Crossing, Start, Tracer }

// A unit vector that points above the horizon. The lines that it stands for go `slant` meters along
// the street for each meter in the section, which only matters where there are gaps.
pub data Direction { x: F64, z: F64, slant: F64 = 0.0 }

fn Direction.offset_of(self, place: Place) -> F64 { place.x * @z - place.z * @x }
fn Direction.height_of(self, place: Place) -> F64 { place.x * @x + place.z * @z }

// A face, measured across the direction (offsets) and along it (heights).
data Span {
  sight: Sight,
  rank: Size,
  left: F64,
  right: F64,
  left_height: F64,
  slope: F64,
  faces_up: Bool,
}

// Each shape is grown by this many meters for each rank. That gives an awning an inside, and puts
// faces that lie flush in a steady order.
const skin = 1e-8

fn Span.new(face: Face, sight: Sight, direction: Direction) -> Span {
  faces_up = direction.offset_of(face.from) < direction.offset_of(face.to)
  (first, last) = if faces_up { (face.from, face.to) } else { (face.to, face.from) }
  (left, right) = (direction.offset_of(first), direction.offset_of(last))
  growth = skin * F64(face.rank + 1)
  Span {
    sight,
    rank: face.rank,
    left,
    right,
    left_height: direction.height_of(first) + if faces_up { growth } else { -growth },
    slope: (direction.height_of(last) - direction.height_of(first)) / (right - left),
    faces_up,
  }
}

fn Span.height_at(self, offset: F64) -> F64 { @left_height + @slope * (offset - @left) }

// A face that's exactly edge-on has no width, and is left out.
fn spans_of(mesh: Mesh, direction: Direction) -> List<Span> {
  var spans = List<Span>()
  spans.reserve(mesh.patches.size + mesh.base.size)
  for index, patch in mesh.patches {
    if patch is :face(face) { spans.push(Span.new(face, :patch(index), direction)) }
  }

  for face in mesh.base { spans.push(Span.new(face, :beyond, direction)) }
  spans.retain(span => span.left < span.right)
  spans
}

// Calls `visit` with a patch, what it sees, and the width in meters over which it sees that. With
// gaps, that's a mean along the street.
pub fn sweep(mesh: Mesh, direction: Direction, visit: fn(Size, Sight, F64)) {
  var pairing = Pairing.new(mesh.rows, direction.slant), line = List<Crossing>()
  each_strip(mesh, direction, (strip, middle, width) => if has_gaps(mesh, strip) {
    set_line(edit line, mesh, strip, middle)
    pairing.pair_up(line, (patch, sight, share) => visit(patch, sight, share * width))
  } else {
    visit_strip(strip, width, visit)
  })
}

// Calls `visit` with the faces of each strip from the lowest up, its middle's offset, and its
// width.
fn each_strip(mesh: Mesh, direction: Direction, visit: fn([Span], F64, F64)) {
  var spans = spans_of(mesh, direction)
  spans.sort_by(span => span.left)

  var strip = List<Span>(), next = 0, left = -F64.infinity()
  while next < spans.size or not strip.is_empty() {
    var right = if next < spans.size { spans[next].left } else { F64.infinity() }
    for span in strip { right = min(right, span.right) }

    put_in_order(edit strip, (left + right) / 2.0)
    visit(strip, (left + right) / 2.0, right - left)

    strip.retain(span => span.right > right)
    while next < spans.size and spans[next].left == right {
      strip.push(spans[next])
      next += 1
    }

    left = right
  }
}

// Sorts from the lowest up. An insertion sort suits, since one strip is much like the last.
fn put_in_order(edit strip: [Span], offset: F64) {
  for index in 1..strip.size {
    var at = index
    while at > 0 and strip[at - 1].height_at(offset) > strip[at].height_at(offset) {
      strip.swap(at - 1, at)
      at -= 1
    }
  }
}

fn visit_strip(strip: [Span], width: F64, visit: fn(Size, Sight, F64)) {
  var shapes_inside = 0
  for index, span in strip {
    if span.faces_up { shapes_inside -= 1 }

    if span.sight is :patch(patch) {
      sight: Sight = if shapes_inside != 0 {
        covered_sight(strip, index)
      } else if span.faces_up {
        strip.get(index + 1)?.sight else :sky
      } else {
        strip.get(index - 1)?.sight else :beyond
      }

      visit(patch, sight, width)
    }

    if not span.faces_up { shapes_inside += 1 }
  }
}

// Where two shapes touch or overlap, the face at which a line enters one sees the face at which it
// leaves the other, as it would across a thin gap. Such faces pair up like brackets, so each sees
// the other. One whose partner is of its own shape is wholly enclosed there, and sees itself.
fn covered_sight(strip: [Span], index: Size) -> Sight {
  own = strip[index]
  var at: Int = index, unmatched = 0
  while strip.get(at) is some(span) {
    unmatched += if span.faces_up == own.faces_up { 1 } else { -1 }
    if unmatched == 0 {
      return if span.rank == own.rank { own.sight } else { span.sight }
    }

    at += if own.faces_up { -1 } else { 1 }
  }

  // Rounding can misorder the faces of a strip that has next to no width.
  own.sight
}

fn Span.row_in(self, mesh: Mesh) -> Size? {
  if @sight is :patch(patch) and mesh.patches[patch] is :face(face) { face.row } else { none }
}

fn has_gaps(mesh: Mesh, strip: [Span]) -> Bool {
  not mesh.rows.is_empty() and strip.any(span => span.row_in(mesh) is not none)
}

// Lists what the line at that offset crosses, between the city below and the sky above.
fn set_line(edit line: List<Crossing>, mesh: Mesh, strip: [Span], offset: F64) {
  line.clear()
  line.push(Crossing {
    sight: :beyond,
    rank: 0,
    height: strip[0].height_at(offset),
    faces_up: true,
  })

  for span in strip {
    (height, row) = (span.height_at(offset), span.row_in(mesh))
    line.push(Crossing { sight: span.sight, rank: span.rank, height, faces_up: span.faces_up, row })
  }

  line.push(Crossing { sight: :sky, rank: 0, height: line[strip.size].height, faces_up: false })
}

// One of the slants at which a place looks, and how much that counts.
pub data Glance { slant: F64, weight: F64 }

// For places in the open air. Calls `visit` with a place's index, something that it sees along the
// direction or against it, and its weight. With gaps, that's a mean along the street.
pub fn sights_from(
  mesh: Mesh,
  places: [Place],
  direction: Direction,
  glances: [Glance],
  visit: fn(Size, Sight, F64),
) {
  spans = spans_of(mesh, direction)
  whole_weight = glances.sum(glance => glance.weight)
  var tracers = glances.map(glance => Tracer.new(mesh.rows, glance.slant))
  var strip = List<Span>(), line = List<Crossing>()
  for index, place in places {
    (offset, height) = (direction.offset_of(place), direction.height_of(place))
    set_strip(edit strip, mesh, spans, offset, height)
    if has_gaps(mesh, strip) {
      put_in_order(edit strip, offset)
      set_line(edit line, mesh, strip, offset)
      for at, edit tracer in tracers {
        weight = glances[at].weight
        tracer.look_both_ways(line, height, stop => visit(index, stop.sight, weight * stop.share))
      }
    } else {
      // Every glance sees the same.
      (above, below) = nearest_sights(strip, offset, height)
      visit(index, above, whole_weight)
      visit(index, below, whole_weight)
    }
  }
}

// Lists the faces on the line through a place, in no order. Unless the street has gaps, no line
// gets into a shape, so those that are turned away from the place are left out.
fn set_strip(edit strip: List<Span>, mesh: Mesh, spans: [Span], offset: F64, height: F64) {
  strip.clear()
  for span in spans {
    if not span.left <= offset < span.right { continue }
    if not mesh.rows.is_empty() or span.faces_up == (span.height_at(offset) <= height) {
      strip.push(span)
    }
  }
}

// What's next above that height, and what's next below it.
fn nearest_sights(strip: [Span], offset: F64, height: F64) -> (Sight, Sight) {
  var above = Sight.sky, ceiling = F64.infinity(), below = Sight.beyond, floor = -F64.infinity()
  for span in strip {
    crossed = span.height_at(offset)
    if floor < crossed <= height { (below, floor) = (span.sight, crossed) }
    if height < crossed < ceiling { (above, ceiling) = (span.sight, crossed) }
  }

  (above, below)
}

// The width of the beam from that direction that lands on each patch, in meters.
pub fn lit_widths(mesh: Mesh, direction: Direction) -> List<F64> {
  var widths = List.filled(mesh.patches.size, 0.0)
  var tracer = Tracer.new(mesh.rows, direction.slant), line = List<Crossing>()
  each_strip(mesh, direction, (strip, middle, width) => if has_gaps(mesh, strip) {
    set_line(edit line, mesh, strip, middle)
    tracer.look(line, Start.at_face(line, line.size - 1), [], stop => {
      if stop.sight is :patch(patch) { widths[patch] += stop.share * width }
    })
  } else {
    visit_strip(strip, width, (patch, sight, lit) => if sight is :sky { widths[patch] += lit })
  })

  widths
}
