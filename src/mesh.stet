// Cuts a drawing into short patches, each of which is taken to be evenly lit and evenly warm.

import ./geometry { Edge, Point, signed_double_area }
import ./section { Length, Part, Section, Tree }
import ./slats { slat_pieces }

// A place in the cross section, in meters.
pub data Place { x: F64, z: F64 }

// One side of something solid. The air is on the left of someone who walks from `from` to `to`. The
// ends of a row's crowns are two faces with no length, since the section has them edge-on.
pub data Face {
  from: Place,
  to: Place,
  // Each shape has its own, and the outline and its base are one shape. Where two lie flush, the
  // one with the higher rank is in front: an awning before a crown, and a crown before a wall.
  rank: Size,
  // For a crown with gaps, its position in the mesh's rows.
  row: Size? = none,
}

// The patches from `first` up to `end`, which share one temperature. They're a piece of the
// outline, the two sides of a piece of awning, or a whole crown.
pub data Body { part: Part, first: Size, end: Size }

// Where a line of sight ends. `beyond` is the rest of the city, outside the drawing.
pub type Sight = patch(Size) | sky | beyond

// A row with gaps, as a mean along the street, so it has no position. The lengths are in meters.
pub data MeanRow {
  gap: F64,
  spacing: F64,
  // The patch that's the crowns' ends as they're seen from above. The next is them from below.
  ends: Size,
  // The share of an end's view that the next crown's end fills.
  facing_share: F64 = 0.0,
}

fn MeanRow.new(tree: Tree, length_mm: Int, sides: [Face], ends: Size) -> MeanRow {
  gap = F64(tree.spacing_mm - length_mm) / 1000.0

  // This is the formula for two discs, with the crown's ratio of area to outline.
  radius =
    F64(signed_double_area(tree.crown_edges()).abs()) / 1e6 / sides.sum(side => side.length())
  facing_share = (2.0 * radius / (gap + gap.hypot(2.0 * radius))).powi(2)
  MeanRow { gap, spacing: tree.spacing_meters(), ends, facing_share }
}

// The share of the street that has no crown.
pub fn MeanRow.open_share(self) -> F64 { @gap / @spacing }

pub fn MeanRow.ends_seen(self, from_above: Bool) -> Sight {
  :patch(if from_above { @ends } else { @ends + 1 })
}

pub data Mesh {
  patches: List<Face> = [],
  bodies: List<Body> = [],
  // The plain beyond each end, two sides and a bottom, which close the outline. They stand for the
  // rest of the city.
  base: List<Face> = [],
  rows: List<MeanRow> = [],
}

// The section has to have passed `check_design`.
pub fn Mesh.new(section: Section, patch_mm: Length) -> Mesh {
  var mesh = Mesh {}
  for index in 0..section.outline.size {
    for face in cut(section.stretch_edge(index), patch_mm, 0) { mesh.add(:stretch(index), [face]) }
  }

  for index, awning in section.awnings {
    pieces = slat_pieces(awning.edge(), section.awnings)
    for face in cut(awning.edge(), patch_mm, 1 + section.trees.size + index, pieces) {
      mesh.add(:awning(index), [face, face.reversed()])
    }
  }

  for index, tree in section.trees {
    edges = tree.crown_edges()
    faces = edges.flat_map(edge => cut(edge, patch_mm, 1 + index))
    is_clockwise = signed_double_area(edges) < 0
    var crown = faces.map(face => if is_clockwise { face } else { face.reversed() })
    if tree.separate_length_mm() is some(length_mm) {
      row = MeanRow.new(tree, length_mm, crown, mesh.patches.size + crown.size)
      crown.grow_by(2, Face { ..faces[0], to: faces[0].from })
      for edit face in crown { face.row = mesh.rows.size }
      mesh.rows.push(row)
    }

    mesh.add(:crown(index), crown)
  }

  mesh.base = base_around(mesh.patches, place_of(section.start), place_of(section.end()))
  mesh
}

// The row whose ends this patch is, if any.
pub fn Mesh.row_of_ends(self, patch: Size) -> MeanRow? {
  row = @rows[try @patches[patch].row]
  if patch >= row.ends { row } else { none }
}

fn Mesh.add(edit self, part: Part, faces: [Face]) {
  @bodies.push(Body { part, first: @patches.size, end: @patches.size + faces.size })
  @patches.extend(faces)
}

// Cuts it into patches, and into at least `pieces`. Neighbors get exactly the same corner, so no
// light leaks between them.
fn cut(edge: Edge, patch_mm: Length, rank: Size, pieces: Int = 0) -> List<Face> {
  patches = (edge.length_mm() / F64(patch_mm)).ceil().to_int(0, 1 << 30)
    else panic("a drawing is 20 km wide")
  count = max(patches, pieces)
  (from, to) = (place_of(edge.from), place_of(edge.to))
  List.filled_by(count, index => Face {
    from: between(from, to, F64(index) / F64(count)),
    to: between(from, to, F64(index + 1) / F64(count)),
    rank,
  })
}

fn between(from: Place, to: Place, share: F64) -> Place {
  Place { x: from.x * (1.0 - share) + to.x * share, z: from.z * (1.0 - share) + to.z * share }
}

// It reaches past all that's drawn, so that nothing can stick out behind a wall or under the ground
// and be lit there.
fn base_around(patches: [Face], start: Place, end: Place) -> List<Face> {
  // Every corner but `end` begins a patch.
  var left = start.x, right = end.x, bottom = end.z
  for patch in patches {
    left = min(left, patch.from.x)
    right = max(right, patch.from.x)
    bottom = min(bottom, patch.from.z)
  }

  corners = [
    end,
    Place { x: right + 1.0, z: end.z },
    Place { x: right + 1.0, z: bottom - 1.0 },
    Place { x: left - 1.0, z: bottom - 1.0 },
    Place { x: left - 1.0, z: start.z },
    start,
  ]

  List.filled_by(5, index => Face { from: corners[index], to: corners[index + 1], rank: 0 })
}

pub fn place_of(point: Point) -> Place {
  Place { x: F64(point.x) / 1000.0, z: F64(point.z) / 1000.0 }
}

// In meters, which is also its area for each meter of street.
pub fn Face.length(self) -> F64 { (@to.x - @from.x).hypot(@to.z - @from.z) }

fn Face.reversed(self) -> Face { Face { from: @to, to: @from, rank: @rank } }
