import random { Rng }

// Each crossing's sight is its position, and the ends of row n are patches 100 + 2n and 101 + 2n.
fn line_of(faces: [(F64, Bool, Size?)]) -> List<Crossing> {
  List.filled_by(faces.size, index => {
    (height, faces_up, row) = faces[index]
    Crossing {
      sight: :patch(index),
      rank: row.map(at => Size(at + 1)) else 0,
      height,
      faces_up,
      row,
    }
  })
}

fn rows_of(gaps_and_spacings: [(F64, F64)]) -> List<MeanRow> {
  List.filled_by(gaps_and_spacings.size, row => {
    (gap, spacing) = gaps_and_spacings[row]
    MeanRow { gap, spacing, ends_from_above: 100 + 2 * row, ends_from_below: 101 + 2 * row }
  })
}

fn seen_from_below(rows: [MeanRow], line: [Crossing], slant: F64) -> Map<Sight, F64> {
  var seen = Map<Sight, F64>(), tracer = Tracer.new(rows, slant)
  tracer.look(line, Start.at_face(line, 0), [], stop => {
    seen.get_or_insert(stop.sight, 0.0) += stop.share
  })

  seen
}

test "a crown stops its share of the street by its side, and slanting lines by its ends" {
  line = line_of([(0.0, true, none), (3.0, false, 0), (7.0, true, 0), (9.0, false, none)])
  (slant, by_ends) = each((0.0, 0.0), (0.5, 0.2), (1.5, 0.6), (40.0, 0.6))
  seen = seen_from_below(rows_of([(6.0, 10.0)]), line, slant)
  expect (try seen.get(:patch(1))).is_near(0.4, 1e-12)
  expect (seen.get(:patch(101)) else 0.0).is_near(by_ends, 1e-12)
  expect (seen.get(:patch(3)) else 0.0).is_near(0.6 - by_ends, 1e-12)
}

test "two tiers of one crown have the same gaps, and two rows don't" {
  (upper_row, let_by) = each((0, 0.5), (1, 0.25))
  tiers: List<(F64, Bool, Size?)> = [
    (1.0, false, 0),
    (2.0, true, 0),
    (3.0, false, Size(upper_row)),
    (4.0, true, Size(upper_row)),
  ]
  line = line_of([(0.0, true, none)] + tiers + [(5.0, false, none)])
  expect seen_from_below(rows_of([(1.0, 2.0), (1.0, 2.0)]), line, 0.0).get(:patch(5)) == let_by
}

// Between the ground and a roof, it goes through each of two rows up to three times.
fn random_line(edit rng: Rng) -> List<Crossing> {
  var faces: List<(F64, Bool, Size?)> = [(0.0, true, none), (10.0, false, none)]
  for row in 0..2 {
    var heights = List<F64>()
    for _ in 0..2 * rng.below(4) { heights.push(10.0 * rng.float()) }
    for index, height in heights.sorted_by(height => height) {
      faces.push((height, index % 2 == 1, Size(row)))
    }
  }

  line_of(faces.sorted_by(face => face.0))
}

fn random_rows(edit rng: Rng) -> List<MeanRow> {
  spacings = [1.0 + 9.0 * rng.float(), 1.0 + 9.0 * rng.float()]
  shares = [0.05 + 0.9 * rng.float(), 0.05 + 0.9 * rng.float()]
  rows_of([0, 1].map(row => (shares[row] * spacings[row], spacings[row])))
}

// Follows one real line up from the ground. It starts this far past the start of a gap in each row.
fn first_met(rows: [MeanRow], line: [Crossing], slant: F64, offsets: [F64]) -> Sight {
  var met = line[line.size - 1].sight, nearest = F64.infinity()
  for index, entry in line {
    row = entry.row else continue
    if entry.faces_up { continue }

    exit = line[index + 1..].first_where(other => other.row == row) else panic("it comes out")
    to_go = rows[row].gap - (offsets[row] + slant * entry.height).floor_mod(rows[row].spacing)
    height = entry.height + max(to_go, 0.0) / slant
    if height < min(exit.height, nearest) {
      (met, nearest) =
        (if to_go <= 0.0 { entry.sight } else { :patch(rows[row].ends_from_below) }, height)
    }
  }

  met
}

test "what a look meets is the mean of what real lines do" (seed: u64) {
  var rng = random.new(seed)
  (rows, line, slant) = (random_rows(edit rng), random_line(edit rng), 0.01 + rng.float())

  // These two Fibonacci numbers spread the lines evenly over both rows' spacings.
  var wanted = Map<Sight, F64>()
  for sample in 0..28_657 {
    offsets = [
      F64(sample) / 28_657.0 * rows[0].spacing,
      F64(sample * 17_711 % 28_657) / 28_657.0 * rows[1].spacing,
    ]
    wanted.get_or_insert(first_met(rows, line, slant, offsets), 0.0) += 1.0 / 28_657.0
  }

  seen = seen_from_below(rows, line, slant)
  expect seen.values().sum().is_near(1.0, 1e-12)
  for sight, share in seen { expect share.is_near(wanted.get(sight) else 0.0, 0.003) }
}
