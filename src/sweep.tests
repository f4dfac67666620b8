import ./fixtures { Extras, at, awning, canyon, cluttered, face_of, tree }
import ./geometry { Point, Ray }
import ./mesh { place_of }
import ./section { Section }

type Slant = Int where -40 <= it <= 40

// These rays pass through no corner of a fixture from its spot.
fn ray_of(slant: Slant) -> Ray { Ray { right: 1009 * slant + 1, up: 10_007 } }

fn toward(ray: Ray) -> Direction {
  length = F64(ray.right).hypot(F64(ray.up))
  Direction { x: F64(ray.right) / length, z: F64(ray.up) / length }
}

fn is_close(found: [F64], wanted: [F64]) -> Bool {
  found.size == wanted.size
    and List.filled_by(found.size, i => found[i] - wanted[i]).all(gap => gap.abs() < 1e-9)
}

test "a wall's shadow falls where it should" {
  // The sun is to the right at 2 up for 1 across, so the right wall shades 5 m of the road.
  direction = toward(Ray { right: 1, up: 2 })
  (wall, road) = (5.0 * direction.x, 5.0 * direction.z)
  expect is_close(lit_widths(Mesh.new(canyon(), 5000), direction), [
    wall,
    wall,
    road,
    0.0,
    0.0,
    0.0,
  ])
}

test "an awning takes the light of the road under it, even if it's lying on it" {
  z = each(0, 3000)
  section = Section { ..canyon(), awnings: [awning(at(0, z), at(2000, z))] }
  lit = lit_widths(Mesh.new(section, 10_000), Direction { x: 0.0, z: 1.0 })
  expect is_close(lit, [0.0, 8.0, 0.0, 2.0, 0.0])
}

test "crowns that overlap cast one shadow" {
  trees = [tree(at(2000, 3000), at(5000, 6000)), tree(at(4000, 3000), at(7000, 6000))]
  lit = lit_widths(Mesh.new(Section { ..canyon(), trees }, 10_000), Direction { x: 0.0, z: 1.0 })
  expect lit[1].is_near(5.0, 1e-9) and lit.sum().is_near(10.0, 1e-9)
}

test "a crown that reaches past the outline's end is lit above the roof, and not below it" {
  section = Section { ..canyon(), trees: [tree(at(-3000, 6000), at(2000, 12_000))] }
  direction = toward(Ray { right: -1, up: 1 })
  crown = copy lit_widths(Mesh.new(section, 2000), direction)[15..]

  // Its left side has two patches below the roof and one above, and its top is 5 m wide.
  expect is_close(crown[..3], [0.0, 0.0, 2.0 * direction.z])
  expect crown[3..].sum().is_near(5.0 * direction.z, 1e-9)
}

test "two patches see each other equally, and each is seen over its whole width" (
  extras: Extras,
  slant: Slant,
) {
  mesh = Mesh.new(cluttered(extras), 2500)
  direction = toward(ray_of(slant))
  var seen = Map<(Size, Size), F64>(), totals = List.filled(mesh.patches.size, 0.0)
  sweep(mesh, direction, (patch, sight, width) => {
    totals[patch] += width
    if sight is :patch(other) { seen.get_or_insert((patch, other), 0.0) += width }
  })

  for (patch, other), width in seen {
    expect width.is_near(seen.get((other, patch)) else 0.0, 1e-9)
  }

  widths = mesh.patches.map(face_of).map(face => {
    ((face.to.x - face.from.x) * direction.z - (face.to.z - face.from.z) * direction.x).abs()
  })

  expect is_close(totals, widths)
}

// What a spot sees along the direction, and then against it.
fn seen_from(spot: Point, mesh: Mesh, direction: Direction) -> List<Sight> {
  var sights = List<Sight>()
  glance = Glance { slant: 0.0, weight: 1.0 }
  sights_from(mesh, [place_of(spot)], direction, [glance], (_, sight, _) => sights.push(sight))
  sights
}

test "a spot sees the sky just where exact geometry says so" (extras: Extras, slant: Slant) {
  section = cluttered(extras)
  (spot, ray) = (section.spots[0], ray_of(slant))
  above = seen_from(spot, Mesh.new(section, 2500), toward(ray))[0]
  expect (above is :sky) == section.is_open(spot, ray)
}

test "the road is lit just where exact geometry says so" (extras: Extras, slant: Slant) {
  section = cluttered(extras)
  (mesh, ray) = (Mesh.new(section, 100), ray_of(slant))
  lit = lit_widths(mesh, toward(ray))

  // The samples are a millimeter above the road, so they would miss an awning that lies on it.
  road = mesh.bodies.filter(body => body.part == :stretch(4)).sum(body => lit[body.first])
  open = List.filled_by(900, i => at(10 * i + 5, 1)).count(point => section.is_open(point, ray))
  is_covered = section.awnings.any(sheet => sheet.from.z == 0 and sheet.to.z == 0)
  if not is_covered {
    expect (road / toward(ray).z).is_near(F64(open) / 100.0, 0.1)
  }
}

test "a line of sight can't slip between two patches" {
  mesh = Mesh.new(canyon(), 5000)
  sights = seen_from(at(5000, 1100), mesh, Direction { x: 0.0, z: 1.0 })
  expect sights == [:sky, :patch(3)]
}
