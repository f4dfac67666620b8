import random { Rng }

// A shape's face. Shape 0 is solid, and so is any that has no row.
fn face(patch: Size, shape: Size, height: F64, faces_up: Bool, row: Size?) -> Crossing {
  Crossing { sight: :patch(patch), rank: shape, height, faces_up, row }
}

// The ends of row n are patches 100 + 2n and 101 + 2n.
fn row_of(row: Size, gap: F64) -> MeanRow {
  MeanRow { gap, spacing: 10.0, ends_from_above: 100 + 2 * row, ends_from_below: 101 + 2 * row }
}

type Seen { shares: Map<(Size, Sight), F64> }

fn Seen.new(rows: [MeanRow], faces: [Crossing], slant: F64) -> Seen {
  below = Crossing { sight: :beyond, rank: 0, height: -10.0, faces_up: true }
  line = [below] + faces + [Crossing { ..below, sight: :sky, height: 10.0, faces_up: false }]
  var shares = Map<(Size, Sight), F64>(), pairing = Pairing.new(rows, slant)
  pairing.pair_up(line, (patch, sight, share) => {
    shares.get_or_insert((patch, sight), 0.0) += share
  })

  Seen { shares }
}

fn Seen.of(self, patch: Size, sight: Sight) -> F64 { @shares.get((patch, sight)) else 0.0 }

fn Seen.total_of(self, patch: Size) -> F64 {
  @shares.map((key, share) => if key.0 == patch { share } else { 0.0 }).sum()
}

test "a crown that's sunk in the ground covers its share of it, and its ends see the rest" {
  faces: List<Crossing> = [
    face(1, 1, -1.0, false, 0),
    face(0, 0, 0.0, true, none),
    face(2, 1, 4.0, true, 0),
  ]
  seen = Seen([row_of(0, 6.0)], [face(9, 0, -5.0, false, none)] + faces, 0.5)
  expect seen.of(0, :patch(1)).is_near(0.4, 1e-12) and seen.of(2, :sky).is_near(0.4, 1e-12)
  expect seen.of(0, :patch(101)).is_near(0.2, 1e-12) and seen.of(100, :sky).is_near(0.2, 1e-12)
  expect seen.of(0, :sky).is_near(0.4, 1e-12)
}

test "an awning inside a crown is uncovered in the gaps" {
  awning: List<Crossing> = [face(0, 2, 1.0, false, none), face(1, 2, 1.0, true, none)]
  faces = [face(2, 1, 0.0, false, 0)] + awning + [face(3, 1, 4.0, true, 0)]
  seen = Seen([row_of(0, 6.0)], faces, 1.0)
  expect seen.of(1, :patch(1)).is_near(0.4, 1e-12) and seen.of(1, :sky).is_near(0.3, 1e-12)
  expect seen.of(0, :patch(100)).is_near(0.1, 1e-12) and seen.of(0, :beyond).is_near(0.5, 1e-12)
}

test "one row sees another in the share of the street that each stops" {
  faces = [
    face(0, 1, 0.0, false, 0),
    face(1, 1, 2.0, true, 0),
    face(2, 2, 3.0, false, 1),
    face(3, 2, 4.0, true, 1),
  ]

  seen = Seen([row_of(0, 6.0), row_of(1, 5.0)], faces, 1.0)
  between = [1, 100].sum(lower => seen.of(lower, :patch(2)) + seen.of(lower, :patch(103)))
  expect between.is_near(0.6 * 0.6, 1e-12) and seen.of(1, :sky).is_near(0.4 * 0.4, 1e-12)
}

test "a row sees each of those above it through the gaps of those between" {
  faces = List.filled_by(
    8,
    patch => face(patch, 1 + patch / 2, F64(patch), patch % 2 == 1, Size(patch / 2)),
  )
  seen = Seen(List.filled_by(4, row => row_of(row, 6.0)), faces, 1.0)
  for (patch, let_by) in [(2, 1.0), (4, 0.5), (6, 0.25)] {
    expect seen.of(1, :patch(patch)).is_near(0.4 * let_by * 0.4, 1e-12)
  }
}

test "ends that face each other count for nothing, even with another row's face between them" {
  faces = [
    face(0, 1, 0.0, false, 0),
    face(1, 2, 4.0, false, 1),
    face(2, 2, 5.0, true, 1),
    face(3, 1, 9.0, true, 0),
  ]

  // The second row is next to nothing, and only the first's gap of 2 m in 10 leads to its ends.
  seen = Seen([row_of(0, 2.0), MeanRow { ..row_of(1, 1e9 - 1.0), spacing: 1e9 }], faces, 1.0)
  expect seen.total_of(100).is_near(0.2, 1e-6) and seen.total_of(101).is_near(0.2, 1e-6)
}

// Up to six shapes, which may overlap in any way. The first four are rows.
fn random_faces(edit rng: Rng) -> List<Crossing> {
  var faces = List<Crossing>()
  for shape in 0..6 {
    var heights = List<F64>()
    for _ in 0..2 * rng.below(3) { heights.push(10.0 * rng.float()) }
    for index, height in heights.sorted_by(height => height) {
      row: Size? = if shape < 4 { shape } else { none }
      faces.push(face(faces.size, shape, height, index % 2 == 1, row))
    }
  }

  faces.sorted_by(crossing => crossing.height)
}

test "two patches see each other equally, and each face is seen wherever it's there" (seed: u64) {
  var rng = random.new(seed), rows = List<MeanRow>()
  for row in 0..4 { rows.push(row_of(row, 0.001 + 9.998 * rng.float())) }
  faces = random_faces(edit rng)
  seen = Seen(rows, faces, 3.0 * rng.float())
  for (patch, sight), share in seen.shares {
    expect share >= 0.0
    if sight is :patch(other) { expect share.is_near(seen.of(other, :patch(patch)), 1e-12) }
  }

  for crossing in faces {
    :patch(patch) = crossing.sight else continue
    there = crossing.row.map(row => 1.0 - rows[row].gap / 10.0) else 1.0
    expect seen.total_of(patch).is_near(there, 1e-12)
  }
}

fn expect_same(found: Seen, wanted: Seen) {
  for (patch, sight) in found.shares.keys() + wanted.shares.keys() {
    expect found.of(patch, sight).is_near(wanted.of(patch, sight), 1e-6)
  }
}

test "rows with next to no gaps are hedges" (seed: u64) {
  var rng = random.new(seed)
  (faces, slant) = (random_faces(edit rng), 3.0 * rng.float())
  rows = List.filled_by(4, row => row_of(row, 1e-9))
  hedges = faces.map(each => Crossing { ..each, row: none })
  expect_same(Seen(rows, faces, slant), Seen([], hedges, slant))
}

test "with no slant, a row with next to no crowns is nothing" (seed: u64) {
  var rng = random.new(seed)
  faces = random_faces(edit rng)
  rows = [row_of(0, 10.0 - 1e-9), row_of(1, 1.0), row_of(2, 3.0), row_of(3, 8.0)]
  expect_same(Seen(rows, faces, 0.0), Seen(rows, faces.filter(each => each.row != 0), 0.0))
}
