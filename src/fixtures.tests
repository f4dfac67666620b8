// Simple streets and their parts, for the other tests to share. The sample's street is in sample/.

import ./geometry { Coordinate, Point }
import ./mesh { Face, Patch }
import ./section { Awning, Cover, Layer, Material, Milliliters, Section, Stretch, Tree }
import ./weather { Weather }

pub fn at(x: Coordinate, z: Coordinate) -> Point { Point { x, z } }

pub fn brick() -> Material {
  layer = Layer { thickness_mm: 300, conductivity: 0.8, heat_capacity: 1.5e6 }
  Material { albedo: 0.3, emissivity: 0.9, layers: [layer], back_temperature: none }
}

pub fn asphalt() -> Material {
  top = Layer { thickness_mm: 100, conductivity: 0.9, heat_capacity: 2e6 }
  base = Layer { thickness_mm: 900, conductivity: 1.4, heat_capacity: 1.8e6 }
  Material { albedo: 0.1, emissivity: 0.95, layers: [top, base], back_temperature: none }
}

// A bare outline through the points, in brick.
pub fn outline(points: [Point]) -> Section {
  Section {
    materials: [brick(), asphalt()],
    start: points[0],
    outline: points[1..].map(to => Stretch { to, material: 0 }),
    awnings: [],
    trees: [],
    spots: [],
  }
}

// Two brick walls 10 m high and 10 m apart, with asphalt between them and a spot in the middle.
pub fn canyon() -> Section {
  var section = outline([at(0, 10_000), at(0, 0), at(10_000, 0), at(10_000, 10_000)])
  section.outline[1].material = 1
  section.spots = [at(5000, 1100)]
  section
}

pub fn awning(from: Point, to: Point) -> Awning {
  Awning { from, to, cloth: Cover { albedo: 0.5, transmittance: 0.1, emissivity: 0.9 } }
}

// A tree whose crown is the box between two opposite corners.
pub fn tree(low: Point, high: Point, soil_water_ml: Milliliters = 500_000) -> Tree {
  Tree {
    crown: [low, at(low.x, high.z), high, at(high.x, low.z)],
    foliage: Cover { albedo: 0.18, transmittance: 0.08, emissivity: 0.96 },
    spacing_mm: 5000,
    leaf_area: 60.0,
    stomatal_conductance: 0.004,
    soil_capacity_ml: 500_000,
    soil_water_ml,
  }
}

// A place on a coarse grid, so that generated shapes often touch, overlap or lie flush.
pub type Cell = Int where 0 <= it <= 10

pub type Extra = awning(Cell, Cell, Cell, Cell) | tree(Cell, Cell, Cell, Cell)
pub type Extras = List<Extra> where it.size <= 5

// The canyon with an arcade on the left, a lower building on the right, and anything at all in it.
pub fn cluttered(extras: Extras) -> Section {
  left: List<Point> = [at(0, 12_000), at(2000, 12_000), at(2000, 4000), at(0, 4000), at(0, 0)]
  var section = outline(left + [at(9000, 0), at(9000, 6000), at(10_000, 7000)])
  for extra in extras {
    match extra {
      :awning(x1, z1, x2, z2) => if (x1, z1) != (x2, z2) {
        section.awnings.push(awning(at(1000 * x1, 1000 * z1), at(1000 * x2, 1000 * z2)))
      }
      :tree(x, z, width, height) => {
        high = at(1000 * (x + width + 1), 1000 * (z + height + 2))
        section.trees.push(tree(at(1000 * x, 1000 * (z + 1)), high))
      }
    }
  }

  section.spots = [at(4501, 703)]
  section
}

// The length of the crowns of each of the first five rows, whose spacing is 5,000.
pub type CrownLength = Int where 1 <= it <= 5000
pub type CrownLengths = [CrownLength; 5]

pub fn with_gaps(take section: Section, lengths: CrownLengths) -> Section {
  var planted = section
  for index, edit row in planted.trees { row.length_mm = lengths[index] }
  planted
}

// For a mesh that has no rows with gaps.
pub fn face_of(patch: Patch) -> Face {
  :face(face) = patch else panic("it's the ends of some crowns")
  face
}

// A hot, dry, clear day with a light wind.
pub fn hot_day() -> Weather {
  Weather {
    air_temperature: 35.0,
    relative_humidity: 30.0,
    wind_speed: 2.0,
    direct_normal: 800.0,
    diffuse_horizontal: 100.0,
    sky_infrared: none,
  }
}
