// Finds what each patch faces along one direction.
//
// Lines in that direction through every corner cut the section into strips. In each strip, the
// faces are put in order, and two that have only air between them see each other across the
// strip's whole width. So whatever leaves one arrives at the other, and no light is lost or made.

import ./mesh { Face, Mesh, Place, Sight }

// A unit vector that points above the horizon.
pub data Direction { x: F64, z: F64 }

fn Direction.offset_of(self, place: Place) -> F64 { place.x * @z - place.z * @x }
fn Direction.height_of(self, place: Place) -> F64 { place.x * @x + place.z * @z }

// A face, measured across the direction (offsets) and along it (heights).
data Span {
  sight: Sight,
  rank: Size,
  left: F64,
  right: F64,
  left_height: F64,
  slope: F64,
  faces_up: Bool,
}

// Each shape is grown by this many meters for each rank. That gives an awning an inside, and puts
// faces that lie flush in a steady order.
const skin = 1e-8

fn Span.new(face: Face, sight: Sight, direction: Direction) -> Span {
  faces_up = direction.offset_of(face.from) < direction.offset_of(face.to)
  (first, last) = if faces_up { (face.from, face.to) } else { (face.to, face.from) }
  (left, right) = (direction.offset_of(first), direction.offset_of(last))
  growth = skin * F64(face.rank + 1)
  Span {
    sight,
    rank: face.rank,
    left,
    right,
    left_height: direction.height_of(first) + if faces_up { growth } else { -growth },
    slope: (direction.height_of(last) - direction.height_of(first)) / (right - left),
    faces_up,
  }
}

fn Span.height_at(self, offset: F64) -> F64 { @left_height + @slope * (offset - @left) }

// A face that's exactly edge-on has no width, and is left out.
fn spans_of(mesh: Mesh, direction: Direction) -> List<Span> {
  var spans = List.filled_by(mesh.patches.size, index => {
    Span.new(mesh.patches[index], :patch(index), direction)
  })

  for face in mesh.base { spans.push(Span.new(face, :beyond, direction)) }
  spans.retain(span => span.left < span.right)
  spans
}

// Calls `visit` with a patch, what it sees, and the width in meters over which it sees that.
pub fn sweep(mesh: Mesh, direction: Direction, visit: fn(Size, Sight, F64)) {
  var spans = spans_of(mesh, direction)
  spans.sort_by(span => span.left)

  var strip = List<Span>(), next = 0, left = -F64.infinity()
  while next < spans.size or not strip.is_empty() {
    var right = if next < spans.size { spans[next].left } else { F64.infinity() }
    for span in strip { right = min(right, span.right) }

    put_in_order(edit strip, (left + right) / 2.0)
    visit_strip(strip, right - left, visit)

    strip.retain(span => span.right > right)
    while next < spans.size and spans[next].left == right {
      strip.push(spans[next])
      next += 1
    }

    left = right
  }
}

// Sorts from the lowest up. An insertion sort suits, since one strip is much like the last.
fn put_in_order(edit strip: [Span], offset: F64) {
  for index in 1..strip.size {
    var at = index
    while at > 0 and strip[at - 1].height_at(offset) > strip[at].height_at(offset) {
      strip.swap(at - 1, at)
      at -= 1
    }
  }
}

fn visit_strip(strip: [Span], width: F64, visit: fn(Size, Sight, F64)) {
  var shapes_inside = 0
  for index, span in strip {
    if span.faces_up { shapes_inside -= 1 }

    if span.sight is :patch(patch) {
      sight: Sight = if shapes_inside != 0 {
        buried_sight(strip, index)
      } else if span.faces_up {
        strip.get(index + 1)?.sight else :sky
      } else {
        strip.get(index - 1)?.sight else :beyond
      }

      visit(patch, sight, width)
    }

    if not span.faces_up { shapes_inside += 1 }
  }
}

// Where two shapes touch or overlap, the face at which a line enters one sees the face at which it
// leaves the other, as it would across a thin gap. Such faces pair up like brackets, so each sees
// the other. One whose partner is of its own shape is wholly enclosed there, and sees itself.
fn buried_sight(strip: [Span], index: Size) -> Sight {
  own = strip[index]
  var at: Int = index, unmatched = 0
  while strip.get(at) is some(span) {
    unmatched += if span.faces_up == own.faces_up { 1 } else { -1 }
    if unmatched == 0 {
      return if span.rank == own.rank { own.sight } else { span.sight }
    }

    at += if own.faces_up { -1 } else { 1 }
  }

  // Rounding can misorder the faces of a strip that has next to no width.
  own.sight
}

// For each place in the open air, what it sees along the direction, and what it sees against it.
pub fn sights_from(mesh: Mesh, places: [Place], direction: Direction) -> List<(Sight, Sight)> {
  spans = spans_of(mesh, direction)
  places.map(place => {
    (offset, own_height) = (direction.offset_of(place), direction.height_of(place))
    var above = Sight.sky, ceiling = F64.infinity(), below = Sight.beyond, floor = -F64.infinity()
    for span in spans {
      if not span.left <= offset < span.right { continue }

      height = span.height_at(offset)
      if span.faces_up and floor < height <= own_height { (below, floor) = (span.sight, height) }
      if not span.faces_up and own_height <= height < ceiling {
        (above, ceiling) = (span.sight, height)
      }
    }

    (above, below)
  })
}

// The width of the beam from that direction that lands on each patch, in meters.
pub fn lit_widths(mesh: Mesh, direction: Direction) -> List<F64> {
  var widths = List.filled(mesh.patches.size, 0.0)
  sweep(mesh, direction, (patch, sight, width) => {
    if sight is :sky { widths[patch] += width }
  })

  widths
}
