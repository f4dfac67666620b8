// The cross section that the caller draws. The street is taken to look the same all along, but for
// the gaps between trees.

import ./crowns { ExactRow, misses_row }
import ./geometry { Edge, Point, Ray, meets }

// Degrees Celsius, within a little more than the range that Earth's weather has had.
pub type Celsius = F64 where -100.0 <= it <= 100.0

// Millimeters.
pub type Length = Int where 1 <= it <= 20_000_000

// Milliliters, up to a million cubic meters.
pub type Milliliters = Int where 0 <= it <= 1_000_000_000_000

// A share of sunlight. It stops short of 1, or light could bounce forever.
pub type LightShare = F64 where 0.0 <= it <= 0.99

// How well a surface gives off and takes in infrared. Bare metal has 0.1, and most things 0.9.
pub type Emissivity = F64 where 0.01 <= it <= 1.0

// One layer of a wall or of the ground.
pub data Layer {
  thickness_mm: Length,
  // W/(m K).
  conductivity: F64,
  // J/(m3 K).
  heat_capacity: F64,
} where 0.001 <= conductivity <= 1000.0 and 100.0 <= heat_capacity <= 1e8

// What a wall, a roof or the paving is made of.
pub data Material {
  // The share of sunlight that it reflects.
  albedo: LightShare,
  emissivity: Emissivity,
  // From the street inward. There has to be at least one.
  layers: List<Layer>,
  // The temperature of the room or the deep ground behind the last layer. With none, no heat
  // passes there.
  back_temperature: Celsius?,
} where not layers.is_empty()

// A straight part of the outline, which begins where the one before it ends.
pub data Stretch {
  to: Point,
  // A position in the section's materials.
  material: Size,
}

// How an awning's cloth or a tree's crown treats light.
pub data Cover {
  // The share of sunlight that it reflects.
  albedo: LightShare,
  // The share of sunlight that comes out on its far side, as scattered light.
  transmittance: LightShare,
  emissivity: Emissivity,
} where albedo + transmittance <= 0.99

// A thin sheet that stores no heat. It needs some length outside the buildings and the ground, or
// along their surface.
pub data Awning { from: Point, to: Point, cloth: Cover }

// A row of like trees along the street.
pub data Tree {
  // The corners of the crown, in either direction. It may overlap walls and other crowns, but needs
  // some area outside the buildings and the ground.
  crown: List<Point>,
  foliage: Cover,
  // The distance from one trunk to the next.
  spacing_mm: Length,
  // Square meters of leaves on one tree, counting one side.
  leaf_area: F64,
  // How easily wide-open leaves give off water, in m/s. Most trees have 0.002 to 0.008.
  stomatal_conductance: F64,
  // The most water that one tree's soil can hold for its roots, and what it holds at the start.
  soil_capacity_ml: Milliliters,
  soil_water_ml: Milliliters,
  // How far each crown runs along the street, which has to be at least 1. Its ends are flat. With
  // none, or at least the spacing, the row is an endless hedge.
  length_mm: Int? = none,
  // Where along the street one crown begins. A position grows in the direction of the bearing, and
  // has to be within 10 km of 0.
  position_mm: Int = 0,
}
  where 0.01 <= leaf_area <= 1e5
    and 0.0 <= stomatal_conductance <= 0.1
    and soil_water_ml <= soil_capacity_ml

pub data Section {
  materials: List<Material>,
  // The outline of the buildings and the ground runs from its leftmost point, `start`, to its
  // rightmost, with the air above it. It may have overhangs.
  start: Point,
  outline: List<Stretch>,
  awnings: List<Awning>,
  trees: List<Tree>,
  // Where pedestrians stand. Give the middle of the body, about 1,100 mm above the sidewalk.
  spots: List<Point>,
  // Where along the street each spot is, in the same order. Those that are left out are at 0.
  spot_positions_mm: List<Int> = [],
}

// What a surface was drawn as, with its position in the section's outline, awnings or trees.
pub type Part = stretch(Size) | awning(Size) | crown(Size)

// Where along the street a spot is.
pub fn Section.position_of(self, spot: Size) -> Int { @spot_positions_mm.get(spot) else 0 }

pub fn Section.stretch_edge(self, index: Size) -> Edge {
  require index < @outline.size

  Edge { from: if index == 0 { @start } else { @outline[index - 1].to }, to: @outline[index].to }
}

pub fn Section.outline_edges(self) -> List<Edge> {
  List.filled_by(@outline.size, index => @stretch_edge(index))
}

pub fn Section.end(self) -> Point { @outline.last()?.to else @start }

// A crown or an awning is outside the street if it lies wholly beyond one end of the outline.
pub fn Section.is_in_street(self, part: Part) -> Bool {
  match part {
    :stretch(_) => true
    :awning(index) => not @is_beyond_an_end([@awnings[index].from, @awnings[index].to])
    :crown(index) => not @is_beyond_an_end(@trees[index].crown)
  }
}

fn Section.is_beyond_an_end(self, corners: [Point]) -> Bool {
  corners.all(corner => corner.x < @start.x) or corners.all(corner => corner.x > @end().x)
}

// The section without the shapes that are outside the street.
pub fn Section.street_alone(self) -> Section {
  var street = Section { ..self, awnings: [], trees: [] }
  for index, awning in @awnings {
    if @is_in_street(:awning(index)) { street.awnings.push(awning) }
  }

  for index, tree in @trees {
    if @is_in_street(:crown(index)) { street.trees.push(tree) }
  }

  street
}

pub fn Awning.edge(self) -> Edge { Edge { from: @from, to: @to } }

pub fn Tree.crown_edge(self, index: Size) -> Edge {
  require index < @crown.size

  Edge { from: @crown[index], to: @crown[if index + 1 == @crown.size { 0 } else { index + 1 }] }
}

// Whether the ray has no point in common with any wall, ground, awning or crown. This is written
// from the drawing itself, and shares no helper with the code.
pub spec fn Section.nothing_is_on(self, origin: Point, position_mm: Int, ray: Ray) -> Bool {
  misses_first = every first in @outline.first_items(1) {
    not meets(Edge { from: @start, to: first.to }, origin, ray)
  }

  misses_rest = every i in 1..@outline.size {
    not meets(Edge { from: @outline[i - 1].to, to: @outline[i].to }, origin, ray)
  }

  misses_awnings = every awning in @awnings {
    not meets(Edge { from: awning.from, to: awning.to }, origin, ray)
  }

  misses_crowns = every tree in @trees { misses_tree(tree, origin, position_mm, ray) }
  misses_first and misses_rest and misses_awnings and misses_crowns
}

spec fn misses_tree(tree: Tree, origin: Point, position_mm: Int, ray: Ray) -> Bool {
  length_mm = tree.length_mm else tree.spacing_mm
  if not 0 < length_mm < tree.spacing_mm { return misses_polygon(tree.crown, origin, ray) }

  begins = tree.position_mm - position_mm
  first_mm = if ray.along >= 0 { begins } else { -(begins + length_mm) }
  misses_row(tree.crown, first_mm, length_mm, tree.spacing_mm, origin, ray)
}

spec fn misses_polygon(corners: [Point], origin: Point, ray: Ray) -> Bool {
  every i in 0..corners.size {
    not meets(Edge { from: corners[i], to: corners[(i + 1) % corners.size] }, origin, ray)
  }
}

// Whether the line to the sun is open, from `origin` at that position along the street. A tree
// blocks it whatever is in its soil.
pub fn Section.is_open(self, origin: Point, ray: Ray, position_mm: Int = 0) -> Bool {
  claim result == @nothing_is_on(origin, position_mm, ray)

  for index in 0..@outline.size {
    if @stretch_edge(index).blocks(origin, ray) { return false }
  }

  not @awnings.any(awning => awning.edge().blocks(origin, ray))
    and not @trees.any(tree => tree.blocks(origin, position_mm, ray))
}

fn Tree.blocks(self, origin: Point, position_mm: Int, ray: Ray) -> Bool {
  claim result == not misses_tree(self, origin, position_mm, ray)

  if @separate_length_mm() is some(length_mm) {
    begins = @position_mm - position_mm
    first_mm = if ray.along >= 0 { begins } else { -(begins + length_mm) }
    return ExactRow { first_mm, length_mm, spacing_mm: @spacing_mm }.blocks(@crown, origin, ray)
  }

  for index in 0..@crown.size {
    if @crown_edge(index).blocks(origin, ray) { return true }
  }

  false
}

// The crown's edges, leaving out any from a corner to a repeat of itself.
pub fn Tree.crown_edges(self) -> List<Edge> {
  List.filled_by(@crown.size, index => @crown_edge(index)).filter(edge => not edge.is_point())
}

// A crown's length, or none for a hedge.
pub fn Tree.separate_length_mm(self) -> Int? {
  length_mm = try @length_mm
  if 0 < length_mm < @spacing_mm { length_mm } else { none }
}

pub fn Tree.spacing_meters(self) -> F64 { F64(@spacing_mm) / 1000.0 }

// Square meters of leaves for each meter of street.
pub fn Tree.leaves_per_meter(self) -> F64 { @leaf_area / @spacing_meters() }
