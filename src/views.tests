import ./samples { Extras, at, canyon, cluttered, outline }

test "a canyon's views are those of Hottel's crossed strings" {
  height = each(2000, 10_000, 40_000)
  section = outline([at(0, height), at(0, 0), at(10_000, 0), at(10_000, height)])
  views = Views.new(Mesh.new(section, 40_000))
  ratio = F64(height) / 10_000.0
  diagonal = ratio.hypot(1.0)
  expect views.of[1].sky.is_near(diagonal - ratio, 1e-4)
  expect views.of[0].patches[2].is_near((diagonal - 1.0) / ratio, 1e-4)
  expect views.of[0].sky.is_near((1.0 + ratio - diagonal) / (2.0 * ratio), 1e-4)
  expect views.of[0].beyond == 0.0 and views.of[0].patches[0] == 0.0
}

test "a tall wall looks over a low one, at the city beyond" {
  section = outline([at(0, 20_000), at(0, 0), at(10_000, 0), at(10_000, 10_000)])
  top = Views.new(Mesh.new(section, 10_000)).of[0]
  expect top.sky.is_near(0.5, 1e-4)
  expect top.beyond.is_near((2.0.sqrt() - 1.0) / 2.0, 1e-4)
}

test "what one patch sends to another is what arrives" (extras: Extras) {
  mesh = Mesh.new(cluttered(extras), 20_000)
  views = Views.new(mesh)
  for i, view in views.of {
    expect views.areas[i].is_near(mesh.patches[i].length(), 1e-4 * views.areas[i])
    for j, share in view.patches {
      expect (views.areas[i] * share).is_near(views.areas[j] * views.of[j].patches[i], 1e-9)
    }
  }
}
