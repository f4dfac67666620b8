import /src/fixtures { at, awning, canyon, outline, tree }

fn with_crown(crown: [Point]) -> Section {
  Section { ..canyon(), trees: [Tree { ..tree(at(0, 0), at(1, 1)), crown }] }
}

test "overhangs, repeated points and overlapping crowns are accepted" {
  arcade = [at(0, 9000), at(2000, 3000), at(2000, 3000), at(0, 3000), at(0, 0), at(9000, 0)]
  expect check_layout(Section { ..outline(arcade), spots: [at(1000, 1100)] }) succeeds

  trees = [tree(at(-1000, 3000), at(6000, 6000)), tree(at(5000, 4000), at(10_000, 7000))]
  expect check_layout(Section { ..canyon(), trees }) succeeds
  expect check_layout(with_crown([at(1, 1), at(9, 1), at(5, 9), at(1, 1)])) succeeds
}

test "an outline has to run from left to right" {
  expect check_layout(outline([at(0, 0)])) fails :outline_not_left_to_right
  expect check_layout(outline([at(9, 0), at(0, 0)])) fails :outline_not_left_to_right
  expect check_layout(outline([at(0, 0), at(10, 5), at(9, 0)])) fails :outline_not_left_to_right
}

test "an outline can't cross or touch itself" {
  depth = each(-5, 0)
  knot = outline([at(0, 0), at(8, 0), at(8, 5), at(4, depth), at(2, 9), at(9, 9)])
  expect check_layout(knot) fails :outline_touches_itself(2)
}

test "a stretch needs a material, and an awning a length" {
  var section = canyon()
  section.awnings = [awning(at(1, 1), at(1, 1))]
  expect check_layout(section) fails :awning_has_no_length(0)
  section.outline[2].material = 2
  expect check_layout(section) fails :unknown_material(2)
}

test "a crown has to be a simple shape" {
  flat = [at(1, 1), at(5, 1), at(9, 1)]
  expect check_layout(with_crown(flat[..each(0..4)])) fails :crown_has_no_area(0)

  bow_tie = [at(1, 1), at(9, 9), at(9, 1), at(1, 5)]
  expect check_layout(with_crown(bow_tie)) fails :crown_touches_itself(0)
}

test "a spot has to be in the open air" {
  spot = each(at(5000, 0), at(5000, -1), at(0, 500), at(-1, 500), at(5000, 4000), at(1000, 3000))
  section = Section {
    ..canyon(),
    awnings: [awning(at(0, 3000), at(2000, 3000))],
    trees: [tree(at(4000, 3000), at(6000, 6000))],
    spots: [at(4000, 1100), at(6000, 1100), spot],
  }

  expect check_layout(section) fails :spot_not_in_open_air(2)
}

test "an outline can't double back along itself, even at an end" {
  down_the_last_wall = outline([at(0, 0), at(9, 0), at(9, 9), at(9, 5)])
  expect check_layout(down_the_last_wall) fails :outline_touches_itself(2)

  up_the_first_wall = outline([at(0, 5), at(0, 0), at(0, 9), at(9, 9)])
  expect check_layout(up_the_first_wall) fails :outline_touches_itself(1)
}

// The next tests try every small drawing on a grid of three points by three. Two lines on it can
// only meet at a multiple of a 120th of the way along each, so walking them finds every touch.
const stride = 120

// Each digit of the number, in base 9, is a point of the grid.
fn grid_points(number: Size, count: Size) -> List<Point> {
  List.filled_by(count, place => {
    digit = number / Int(9).pow(place) % 9
    at(stride * (digit / 3), stride * (digit % 3))
  })
}

// Every step of a walk through the points, but for the one that it starts on.
fn walk(points: [Point]) -> List<(Int, Int)> {
  var steps = List<(Int, Int)>()
  for index in 1..points.size {
    (from, to) = (points[index - 1], points[index])
    if from == to { continue }
    for step in 1..=stride {
      steps.push(
        (from.x + step * (to.x - from.x) / stride, from.z + step * (to.z - from.z) / stride)
      )
    }
  }

  steps
}

// Whether someone at the spot turns all the way around to watch the walk, or is trodden on.
fn is_enclosed(spot: Point, steps: [(Int, Int)], corners: [Point]) -> Bool {
  var turned = 0.0
  for index, from in corners {
    to = corners[(index + 1) % corners.size]
    (ax, az, bx, bz) = (from.x - spot.x, from.z - spot.z, to.x - spot.x, to.z - spot.z)
    turned += F64(ax * bz - az * bx).atan2(F64(ax * bx + az * bz))
  }

  turned.abs() > 1.0 or steps.has((spot.x, spot.z))
}

fn half_grid() -> List<Point> {
  List.filled_by(25, index => at(60 * (index / 5), 60 * (index % 5)))
}

test "every small outline is accepted just if it's simple, with spots just above it" {
  for number in 0..Int(9).pow(5) {
    points = grid_points(number, 5)
    (start, end) = (points[0], points[4])
    var section = outline(points)
    if start.x == end.x or points.any(point => point.x < start.x or point.x > end.x) {
      expect check_layout(section) fails :outline_not_left_to_right
      continue
    }

    steps = walk(points) + [(Int(start.x), Int(start.z))]
    if Set.of(steps).size < steps.size {
      expect check_layout(section) fails :outline_touches_itself(_)
      continue
    }

    expect check_layout(section) succeeds
    ground = points + [at(end.x, -1), at(start.x, -1)]
    for spot in half_grid() {
      is_in_air = start.x < spot.x < end.x and not is_enclosed(spot, steps, ground)
      expect is_in_open_air(section, spot) == is_in_air
    }
  }
}

test "every small crown is accepted just if it's simple, with spots just outside it" {
  for number in 0..Int(9).pow(4) {
    crown = grid_points(number, 4)
    steps = walk(crown + [crown[0]])
    var section = outline([at(-1, -1), at(999, -1)])
    section.trees = with_crown(crown).trees
    if steps.is_empty() or Set.of(steps).size < steps.size {
      expect check_layout(section) fails :crown_touches_itself(0) | :crown_has_no_area(0)
      continue
    }

    expect check_layout(section) succeeds
    for spot in half_grid() {
      expect is_in_open_air(section, spot) == not is_enclosed(spot, steps, crown)
    }
  }
}

test "a roof is thin by the outline straight above its middle, even at half a millimeter" {
  // The underside runs from (1001, 3000) to (0, 3000), so its middle is at x = 500.5.
  (x, depth) = (each(500, 501), each(49, 50))
  notch = [at(0, 4000), at(x, 4000), at(x, 3000 + depth), at(1001, 3000 + depth)]
  section = outline(notch + [at(1001, 3000), at(0, 3000), at(0, 0), at(9000, 0)])
  expect check_layout(section) succeeds
  if x == 500 and depth == 49 {
    expect check_roofs(section) fails :roof_too_thin(4)
  } else {
    expect check_roofs(section) succeeds
  }
}

test "a low slot under a thick roof isn't a thin roof, and a sliver 20 km wide is" {
  slot = [at(0, 4000), at(900, 4000), at(900, 10), at(0, 10), at(0, 0), at(9000, 0)]
  expect check_roofs(outline(slot)) succeeds

  far = 10_000_000
  sliver = [at(-far, far), at(far, -far), at(-far, far - 99), at(-far, -far), at(far - 1, -far)]
  expect check_roofs(outline(sliver)) fails :roof_too_thin(1)
}
