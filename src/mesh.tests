import ./fixtures { at, awning, canyon, face_of, outline, tree }
import ./section { Awning }

test "the outline is cut evenly into patches of at most the given size" {
  mesh = Mesh.new(canyon(), 3000)
  faces = mesh.patches.map(face_of)
  expect faces.size == 12 and faces.all(face => face.length().is_near(2.5, 1e-12))
  expect mesh.bodies[4] == Body { part: :stretch(1), first: 4, end: 5 }
  for index in 1..12 { expect faces[index].from == faces[index - 1].to }
}

test "a repeated point makes no patch" {
  expect Mesh.new(outline([at(0, 0), at(0, 0), at(500, 0)]), 500).patches.size == 1
}

test "each piece of an awning has two sides" {
  mesh = Mesh.new(Section { ..canyon(), awnings: [awning(at(0, 3000), at(2000, 3000))] }, 10_000)
  expect mesh.bodies[3] == Body { part: :awning(0), first: 3, end: 5 }
  expect face_of(mesh.patches[3]) == face_of(mesh.patches[4]).reversed()
}

test "a crown faces outward, whichever way it was drawn" {
  var drawn = tree(at(4000, 3000), at(6000, 6000))
  if each(false, true) { drawn.crown.reverse() }
  mesh = Mesh.new(Section { ..canyon(), trees: [drawn] }, 10_000)
  expect mesh.bodies[3] == Body { part: :crown(0), first: 3, end: 7 }
  expect mesh.patches.map(face_of)
    .any(top => top.from == Place { x: 4.0, z: 6.0 } and top.to.x == 6.0)
}

// How many pieces the first awning is cut into.
fn pieces_of(awnings: List<Awning>, patch_mm: Length = 500) -> Int {
  Mesh.new(Section { ..canyon(), awnings }, patch_mm).bodies.count(body => body.part == :awning(0))
}

test "a slat's pieces are shorter than its gap, as far as that's worth the time" {
  (rise, spacing, patch_mm, wanted) = each(
    (300, 150, 500, 5),
    (100, 75, 500, 3),
    (300, 300, 500, 3),
    (300, 1, 500, 5),
    (300, 150, 25, 17),
    (30, 10, 500, 1),
  )

  slats = [1000, 1000 + spacing].map(x => awning(at(x, 3000), at(x - rise, 3000 + rise)))
  expect pieces_of(slats, patch_mm) == wanted
}

test "an awning that's alone, far from the others or joined to them has the usual patches" {
  sheet = awning(at(0, 3000), at(400, 3000))
  other = each(sheet, awning(at(400, 3000), at(700, 2900)), awning(at(0, 3600), at(400, 3600)))
  expect pieces_of([sheet]) == 1 and pieces_of([sheet, other]) == 1
}
