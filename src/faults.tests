import ./samples { at, awning, canyon, outline, tree }

fn with_crown(crown: [Point]) -> Section {
  Section { ..canyon(), trees: [Tree { ..tree(at(0, 0), at(1, 1)), crown }] }
}

test "overhangs, repeated points and overlapping crowns are accepted" {
  arcade = [at(0, 9000), at(2000, 3000), at(2000, 3000), at(0, 3000), at(0, 0), at(9000, 0)]
  expect check_section(Section { ..outline(arcade), spots: [at(1000, 1100)] }) succeeds

  trees = [tree(at(-1000, 3000), at(6000, 6000)), tree(at(5000, 4000), at(10_000, 7000))]
  expect check_section(Section { ..canyon(), trees }) succeeds
  expect check_section(with_crown([at(1, 1), at(9, 1), at(5, 9), at(1, 1)])) succeeds
}

test "an outline has to run from left to right" {
  expect check_section(outline([at(0, 0)])) fails :outline_not_left_to_right
  expect check_section(outline([at(9, 0), at(0, 0)])) fails :outline_not_left_to_right
  expect check_section(outline([at(0, 0), at(10, 5), at(9, 0)])) fails :outline_not_left_to_right
}

test "an outline can't cross or touch itself" {
  depth = each(-5, 0)
  knot = outline([at(0, 0), at(8, 0), at(8, 5), at(4, depth), at(2, 9), at(9, 9)])
  expect check_section(knot) fails :outline_touches_itself(2)
}

test "a stretch needs a material, and an awning a length" {
  var section = canyon()
  section.awnings = [awning(at(1, 1), at(1, 1))]
  expect check_section(section) fails :awning_has_no_length(0)
  section.outline[2].material = 2
  expect check_section(section) fails :unknown_material(2)
}

test "a crown has to be a simple shape" {
  flat = [at(1, 1), at(5, 1), at(9, 1)]
  expect check_section(with_crown(flat[..each(0..4)])) fails :crown_has_no_area(0)

  bow_tie = [at(1, 1), at(9, 9), at(9, 1), at(1, 5)]
  expect check_section(with_crown(bow_tie)) fails :crown_touches_itself(0)
}

test "a spot has to be in the open air" {
  spot = each(at(5000, 0), at(5000, -1), at(0, 500), at(-1, 500), at(5000, 4000), at(1000, 3000))
  section = Section {
    ..canyon(),
    awnings: [awning(at(0, 3000), at(2000, 3000))],
    trees: [tree(at(4000, 3000), at(6000, 6000))],
    spots: [at(4000, 1100), at(6000, 1100), spot],
  }

  expect check_section(section) fails :spot_not_in_open_air(2)
}
