import ./fixtures { CrownLengths, Extras, at, canyon, cluttered, face_of, outline, tree, with_gaps }
import ./section { Section, Tree }

test "a canyon's views are those of Hottel's crossed strings" {
  height = each(2000, 10_000, 40_000)
  section = outline([at(0, height), at(0, 0), at(10_000, 0), at(10_000, height)])
  views = Views.new(Mesh.new(section, 40_000))
  ratio = F64(height) / 10_000.0
  diagonal = ratio.hypot(1.0)
  expect views.of[1].sky.is_near(diagonal - ratio, 1e-4)
  expect views.of[0].patches[2].is_near((diagonal - 1.0) / ratio, 1e-4)
  expect views.of[0].sky.is_near((1.0 + ratio - diagonal) / (2.0 * ratio), 1e-4)
  expect views.of[0].beyond == 0.0 and views.of[0].patches[0] == 0.0
}

test "a tall wall looks over a low one, at the city beyond" {
  section = outline([at(0, 20_000), at(0, 0), at(10_000, 0), at(10_000, 10_000)])
  top = Views.new(Mesh.new(section, 10_000)).of[0]
  expect top.sky.is_near(0.5, 1e-4)
  expect top.beyond.is_near((2.0.sqrt() - 1.0) / 2.0, 1e-4)
}

test "what one patch sends to another is what arrives" (extras: Extras) {
  mesh = Mesh.new(cluttered(extras), 20_000)
  views = Views.new(mesh)
  for i, view in views.of {
    expect views.areas[i].is_near(face_of(mesh.patches[i]).length(), 1e-4 * views.areas[i])
    for j, share in view.patches {
      expect (views.areas[i] * share).is_near(views.areas[j] * views.of[j].patches[i], 1e-9)
    }
  }
}

test "so it is with gaps, where a crown's side is as large as its share of the street" (
  extras: Extras,
  lengths: CrownLengths,
) {
  mesh = Mesh.new(with_gaps(cluttered(extras), lengths), 20_000)
  views = Views.new(mesh)
  for i, view in views.of {
    if mesh.patches[i] is :face(face) {
      area = face.length() * (1.0 - (face.row.map(row => mesh.rows[row].open_share()) else 0.0))
      expect views.areas[i].is_near(area, 3e-4 * area)
    }

    for j, share in view.patches {
      expect (views.areas[i] * share).is_near(views.areas[j] * views.of[j].patches[i], 1e-9)
    }
  }
}

// Two squares that face each other, a side's length apart, fill 0.1998 of each other's view.
test "a crown's ends count as far as they look out of the gap" {
  (gap_mm, exposed) = each((2_000_000, 1.0), (2000, 0.8002), (1, 0.001))
  row = Tree { ..tree(at(4000, 3000), at(6000, 5000)), length_mm: 1000, spacing_mm: 1000 + gap_mm }
  mesh = Mesh.new(Section { ..canyon(), trees: [row] }, 500)
  areas = Views.new(mesh).areas
  ends_area = areas[mesh.rows[0].ends_from_above] + areas[mesh.rows[0].ends_from_below]
  found = ends_area * row.spacing_meters() / 8.0
  expect found.is_near(exposed, 0.02 * exposed)
}
