// Cuts a drawing into short patches, each of which is taken to be evenly lit and evenly warm.

import ./geometry { Edge, Point, signed_double_area }
import ./section { Length, Part, Section, Tree }
import ./slats { slat_pieces }

// A place in the cross section, in meters.
pub data Place { x: F64, z: F64 }

// One side of something solid. The air is on the left of someone who walks from `from` to `to`.
pub data Face {
  from: Place,
  to: Place,
  // Which shape it's of, and which is in front where two lie flush. See `rank_of`.
  rank: Size,
  // For a crown with gaps, its position in the mesh's rows.
  row: Size? = none,
}

pub type Patch =
  | face(Face)
  // The flat ends of this row's crowns, as they're seen from above or from below. The section has
  // them edge-on, so they have no place in it, and only a slanting line gets to them.
  | ends(Size)

// The patches from `first` up to `end`, which share one temperature. They're a piece of the
// outline, the two sides of a piece of awning, or a whole crown.
pub data Body { part: Part, first: Size, end: Size }

// Where a line of sight ends. `beyond` is the rest of the city, outside the drawing.
pub type Sight = patch(Size) | sky | beyond

// A row with gaps, as a mean along the street, so it has no position. The lengths are in meters.
pub data MeanRow {
  gap: F64,
  spacing: F64,
  // The two patches that are the crowns' ends.
  ends_from_above: Size,
  ends_from_below: Size,
  // The share of an end's view that the next crown's end fills.
  facing_share: F64 = 0.0,
}

// The share of an end's view that the next crown's end fills, `gap` meters away. This is the
// formula for two discs, with the crown's ratio of area to outline.
fn facing_share(tree: Tree, sides: [Face], gap: F64) -> F64 {
  area = F64(signed_double_area(tree.crown_edges()).abs()) / 2e6
  radius = 2.0 * area / sides.sum(side => side.length())
  (2.0 * radius / (gap + gap.hypot(2.0 * radius))).powi(2)
}

// The share of the street that has no crown.
pub fn MeanRow.open_share(self) -> F64 { @gap / @spacing }

pub fn MeanRow.ends_seen(self, from_above: Bool) -> Sight {
  :patch(if from_above { @ends_from_above } else { @ends_from_below })
}

// Given one of the two patches that are its ends, returns the other.
pub fn MeanRow.other_ends(self, patch: Size) -> Size {
  if patch == @ends_from_above { @ends_from_below } else { @ends_from_above }
}

pub data Mesh {
  patches: List<Patch> = [],
  bodies: List<Body> = [],
  // The plain beyond each end, two sides and a bottom, which close the outline. They stand for the
  // rest of the city.
  base: List<Face> = [],
  rows: List<MeanRow> = [],
}

// The section has to have passed `check_design`.
pub fn Mesh.new(section: Section, patch_mm: Length) -> Mesh {
  var mesh = Mesh {}
  for index in 0..section.outline.size {
    for face in cut(section.stretch_edge(index), patch_mm, outline_rank) {
      mesh.add_body(:stretch(index), [face])
    }
  }

  for index, awning in section.awnings {
    pieces = slat_pieces(awning.edge(), section.awnings)
    for face in cut(awning.edge(), patch_mm, rank_of(section, :awning(index)), pieces) {
      mesh.add_body(:awning(index), [face, face.reversed()])
    }
  }

  for index, tree in section.trees {
    sides = crown_sides(tree, patch_mm, rank_of(section, :crown(index)))
    if tree.separate_length_mm() is some(length_mm) {
      mesh.add_row(:crown(index), tree, length_mm, sides)
    } else {
      mesh.add_body(:crown(index), sides)
    }
  }

  mesh.base = base_around(mesh.patches, place_of(section.start), place_of(section.end()))
  mesh
}

// The outline and its base are one shape.
const outline_rank = 0

// Each shape has a rank of its own. Where two lie flush, the one with the higher rank is in front:
// an awning before a crown, a crown before a wall, and a later one before an earlier of its kind.
fn rank_of(section: Section, part: Part) -> Size {
  first_crown = outline_rank + 1
  first_awning = first_crown + section.trees.size
  match part {
    :stretch(_) => outline_rank
    :crown(index) => first_crown + index
    :awning(index) => first_awning + index
  }
}

// The row whose ends this patch is, if any.
pub fn Mesh.row_of_ends(self, patch: Size) -> MeanRow? {
  :ends(row) = @patches[patch] else return none
  @rows[row]
}

fn Mesh.add_body(edit self, part: Part, faces: [Face]) {
  first = @patches.size
  for face in faces { @patches.push(:face(face)) }
  @bodies.push(Body { part, first, end: @patches.size })
}

// Adds separate crowns, whose sides and ends are one body.
fn Mesh.add_row(edit self, part: Part, tree: Tree, length_mm: Int, sides: [Face]) {
  (first, row) = (@patches.size, @rows.size)
  for side in sides { @patches.push(:face(Face { ..side, row })) }
  ends_from_above = @add_ends(row)
  ends_from_below = @add_ends(row)
  @bodies.push(Body { part, first, end: @patches.size })

  gap = F64(tree.spacing_mm - length_mm) / 1000.0
  @rows.push(MeanRow {
    gap,
    spacing: tree.spacing_meters(),
    ends_from_above,
    ends_from_below,
    facing_share: facing_share(tree, sides, gap),
  })
}

// Returns the new patch.
fn Mesh.add_ends(edit self, row: Size) -> Size {
  @patches.push(:ends(row))
  @patches.size - 1
}

// They face outward, whichever way the crown was drawn.
fn crown_sides(tree: Tree, patch_mm: Length, rank: Size) -> List<Face> {
  edges = tree.crown_edges()
  sides = edges.flat_map(edge => cut(edge, patch_mm, rank))
  if signed_double_area(edges) < 0 { sides } else { sides.map(side => side.reversed()) }
}

// Cuts it into patches, and into at least `pieces`. Neighbors get exactly the same corner, so no
// light leaks between them.
fn cut(edge: Edge, patch_mm: Length, rank: Size, pieces: Int = 0) -> List<Face> {
  patches = (edge.length_mm() / F64(patch_mm)).ceil().to_int(0, 1 << 30)
    else panic("a drawing is 20 km wide")
  count = max(patches, pieces)
  (from, to) = (place_of(edge.from), place_of(edge.to))
  List.filled_by(count, index => Face {
    from: between(from, to, F64(index) / F64(count)),
    to: between(from, to, F64(index + 1) / F64(count)),
    rank,
  })
}

fn between(from: Place, to: Place, share: F64) -> Place {
  Place { x: from.x * (1.0 - share) + to.x * share, z: from.z * (1.0 - share) + to.z * share }
}

// It reaches past all that's drawn, so that nothing can stick out behind a wall or under the ground
// and be lit there.
fn base_around(patches: [Patch], start: Place, end: Place) -> List<Face> {
  // Every corner but `end` begins a face.
  var left = start.x, right = end.x, bottom = end.z
  for patch in patches {
    :face(face) = patch else continue
    left = min(left, face.from.x)
    right = max(right, face.from.x)
    bottom = min(bottom, face.from.z)
  }

  corners = [
    end,
    Place { x: right + 1.0, z: end.z },
    Place { x: right + 1.0, z: bottom - 1.0 },
    Place { x: left - 1.0, z: bottom - 1.0 },
    Place { x: left - 1.0, z: start.z },
    start,
  ]

  List.filled_by(5, index => Face {
    from: corners[index],
    to: corners[index + 1],
    rank: outline_rank,
  })
}

pub fn place_of(point: Point) -> Place {
  Place { x: F64(point.x) / 1000.0, z: F64(point.z) / 1000.0 }
}

// In meters, which is also its area for each meter of street.
pub fn Face.length(self) -> F64 { (@to.x - @from.x).hypot(@to.z - @from.z) }

fn Face.reversed(self) -> Face { Face { from: @to, to: @from, rank: @rank } }
