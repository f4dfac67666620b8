import ./fixtures { at, awning, canyon, outline, tree }

const overhead = Ray { right: 0, up: 1 }

test "each wall of a canyon hides a low sun" {
  side = each(-1, 1)
  expect not canyon().is_open(at(5000, 1), Ray { right: side, up: 1 })
  expect canyon().is_open(at(5000, 1), Ray { right: side, up: 2 })
}

test "an arcade hides the sun overhead" {
  arcade = outline([at(0, 9000), at(2000, 3000), at(0, 3000), at(0, 0), at(9000, 0)])
  expect not arcade.is_open(at(1000, 1100), overhead)
  expect arcade.is_open(at(2001, 1100), overhead)
}

test "an awning shades what's under it, and no more" {
  section = Section { ..canyon(), awnings: [awning(at(0, 3000), at(2000, 2500))] }
  expect not section.is_open(at(2000, 1100), overhead)
  expect section.is_open(at(2001, 1100), overhead)
}

test "a tree shades with or without water" {
  section = Section { ..canyon(), trees: [tree(at(4000, 3000), at(6000, 6000), each(0, 9000))] }
  expect not section.is_open(at(5000, 1100), overhead)
  expect section.is_open(at(3999, 1100), overhead)
}
