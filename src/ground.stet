// Finds out, exactly, whether a line is buried in the buildings and the ground.

import ./geometry { Edge, Point, max_coordinate }
import ./section { Section }

// All that's below the outline, and below the plain beyond each of its ends.
pub type Ground { surface: List<Edge>, end: Point }

// The section's outline has to have passed its check.
pub fn Ground.new(section: Section) -> Ground {
  (start, end) = (section.start, section.end())
  var surface = section.outline_edges()
  surface.push(Edge { from: Point { x: -max_coordinate, z: start.z }, to: start })
  surface.push(Edge { from: end, to: Point { x: max_coordinate, z: end.z } })
  Ground { surface, end }
}

// Whether some length of the edge is in the air, clear of the surface.
pub fn Ground.exposes(self, edge: Edge) -> Bool {
  @surface.any(face => face.crosses(edge))
    or @pieces_of(edge).any(piece => not @has_on_surface(piece) and @has_in_air(piece))
}

// Whether some length of the edge lies along the surface.
pub fn Ground.runs_along(self, edge: Edge) -> Bool {
  @pieces_of(edge).any(piece => @has_on_surface(piece))
}

// Cuts the edge at each corner of the surface that's on it. Unless the edge crosses a face, each
// piece is then all in the air, all on the surface or all buried, apart from its ends.
fn Ground.pieces_of(self, edge: Edge) -> List<Edge> {
  var cuts: List<Point> = [edge.from, edge.to]
  for face in @surface {
    for corner in [face.from, face.to] {
      if edge.has(corner) { cuts.push(corner) }
    }
  }

  cuts.sort_by(cut => (cut.x, cut.z))
  cuts.dedup()
  List.filled_by(cuts.size - 1, index => Edge { from: cuts[index], to: cuts[index + 1] })
}

fn Ground.has_on_surface(self, piece: Edge) -> Bool {
  @surface.any(face => face.has(piece.from) and face.has(piece.to))
}

// For a piece that isn't on the surface: whether an even number of faces are over its middle.
fn Ground.has_in_air(self, piece: Edge) -> Bool {
  // Counting would miss the right plain at its far end, which `is_over_middle_of` leaves out.
  if piece.from.x + piece.to.x >= 2 * @end.x { return piece.from.z + piece.to.z > 2 * @end.z }
  @surface.count(face => face.is_over_middle_of(piece)) % 2 == 0
}
