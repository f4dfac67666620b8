// Finds which surfaces see each other along one line of the cross section, where rows have gaps.
// Each pair is found once and given both ways, so whatever leaves one arrives at the other.
//
// What a solid face sees is exact, and so is how much of each crown sees another crown. Which crown
// it sees is exact unless rows overlap, or the line goes through one outline twice.

import ./mesh { MeanRow, Sight }
import ./tracer { Crossing, Start, Tracer, stop_at_ends }

// Some share of a face, or of a row's ends, that has yet to be paired. Two with the same `shape`
// only hide each other.
data Side { sight: Sight, share: F64, shape: Size? = none }

// Pairs up sides like brackets, each of which may take a part of another, or several.
type Brackets { open: List<Side> = [] }

fn Brackets.close(edit self, share: F64, visit: fn(Side)) {
  var left = share
  while left > 0.0 and @open.pop() is some(side) {
    visit(Side { ..side, share: min(side.share, left) })
    if side.share > left { @open.push(Side { ..side, share: side.share - left }) }
    left -= side.share
  }
}

// As much of a crown's face, or of its row's ends in one stretch, as is in the air. `whole` is the
// sum of the shares that face that way at its place.
data Exposed { side: Side, place: Size, faces_up: Bool, whole: F64 }

// It's kept from one line to the next, to reuse its lists.
pub type Pairing {
  rows: List<MeanRow>,
  slant: F64,
  tracer: Tracer,
  // The rows whose outline the line is in, and the share of its lines that each keeps in a stretch.
  within: List<Size> = [],
  kept: List<F64> = [],
  // From the lowest up.
  exposed: List<Exposed> = [],
  // For each place, how much of it sees a solid face below, and how much one above.
  taken: List<[F64; 2]> = [],
  // The covered faces at which the line has gone into a shape.
  brackets: Brackets = Brackets {},
  // The crowns from which lines are on their way up to another.
  rising: List<Side> = [],
}

pub fn Pairing.new(rows: [MeanRow], slant: F64) -> Pairing {
  Pairing { rows, slant, tracer: Tracer.new(rows, slant) }
}

// Calls `visit` with a patch, what it sees, and the share of the street along which it sees that.
// The line has to begin and end at a solid face.
pub fn Pairing.pair_up(edit self, line: [Crossing], visit: fn(Size, Sight, F64)) {
  @within.clear()
  @exposed.clear()
  @taken.clear()
  @taken.grow_to(2 * line.size, [0.0, 0.0])
  @brackets.open.clear()

  var solids = 1
  for index, crossing in line {
    if crossing.faces_up {
      if crossing.row is some(row) { @within.retain(other => other != row) } else { solids -= 1 }
    }

    air = if solids == 0 { @air() } else { 0.0 }
    present = if crossing.row is some(row) { 1.0 - @rows[row].open_share() } else { 1.0 }
    @pair_covered(crossing, present * (1.0 - air), visit)
    if solids == 0 and crossing.row is none {
      @look_from(line, index, visit)
    } else if solids == 0 {
      side = Side { sight: crossing.sight, share: present * air }
      @exposed.push(Exposed {
        side,
        place: 2 * index,
        faces_up: crossing.faces_up,
        whole: side.share,
      })
    }

    if not crossing.faces_up {
      if crossing.row is some(row) { @within.push(row) } else { solids += 1 }
    }

    if solids == 0 and not @within.is_empty() and line.get(index + 1) is some(next) {
      @expose_ends(2 * index + 1, @slant * (next.height - crossing.height))
    }
  }

  @pair_crowns(visit)
}

// The share of the street along which none of the rows that the line is in has a crown.
fn Pairing.air(self) -> F64 {
  var air = 1.0
  for row in @within { air *= @rows[row].open_share() }
  air
}

// Where shapes touch or overlap, the rule is that of `covered_sight`, for the share that's covered.
fn Pairing.pair_covered(edit self, crossing: Crossing, share: F64, visit: fn(Size, Sight, F64)) {
  if share == 0.0 { return }
  if not crossing.faces_up {
    @brackets.open.push(Side { sight: crossing.sight, share, shape: crossing.rank })
    return
  }

  @brackets.close(share, entry => if entry.shape == crossing.rank {
    one_way(entry.sight, entry.sight, entry.share, visit)
    one_way(crossing.sight, crossing.sight, entry.share, visit)
  } else {
    both_ways(entry.sight, crossing.sight, entry.share, visit)
  })
}

fn Pairing.look_from(edit self, line: [Crossing], from: Size, visit: fn(Size, Sight, F64)) {
  (own, is_up) = (line[from].sight, line[from].faces_up)
  edit taken = @taken
  @tracer.look(line, Start.at_face(line, from), @within, stop => {
    is_solid = stop.place % 2 == 0 and line[stop.place / 2].row is none
    taken[stop.place][Int(not is_up)] += stop.share

    // Two solid faces are paired when the lower one looks up.
    if is_up or not is_solid { both_ways(own, stop.sight, stop.share, visit) }
  })
}

// As many lines leave the ends in a stretch as arrive at them.
fn Pairing.expose_ends(edit self, place: Size, drift: F64) {
  var reach = drift
  for row in @within { reach = min(reach, @rows[row].gap) }

  @kept.clear()
  for row in @within { @kept.push(1.0 - reach / @rows[row].gap) }

  air = @air()
  whole = air - stop_at_ends(air, @kept, (_, _) => {})
  edit exposed = @exposed
  for faces_up in [false, true] {
    _ = stop_at_ends(air, @kept, (index, share) => {
      row = @within[index]
      side = Side { sight: @rows[row].ends_seen(from_above: faces_up), share, shape: row }
      exposed.push(Exposed { side, place, faces_up, whole })
    })
  }
}

// What sees no solid face sees a crown. The lines that are on their way from one crown to another
// are all as likely to be stopped by the next.
fn Pairing.pair_crowns(edit self, visit: fn(Size, Sight, F64)) {
  @rising.clear()
  var total = 0.0
  for part in @exposed {
    taken = @taken[part.place][Int(part.faces_up)]
    if taken >= part.whole { continue }

    side = Side { ..part.side, share: part.side.share * (1.0 - taken / part.whole) }
    if part.faces_up {
      total += side.share
      if edit @rising.last_where(lower => lower.sight == side.sight) is some(lower) {
        lower.share += side.share
      } else {
        @rising.push(side)
      }
    } else if total > 0.0 {
      stopped = min(side.share / total, 1.0)
      total *= 1.0 - stopped
      for edit lower in @rising {
        // Ends that face the same row's ends aren't exposed, and count for nothing.
        if side.shape is none or lower.shape != side.shape {
          both_ways(lower.sight, side.sight, stopped * lower.share, visit)
        }

        lower.share *= 1.0 - stopped
      }
    }
  }
}

fn both_ways(a: Sight, b: Sight, share: F64, visit: fn(Size, Sight, F64)) {
  one_way(a, b, share, visit)
  one_way(b, a, share, visit)
}

fn one_way(from: Sight, to: Sight, share: F64, visit: fn(Size, Sight, F64)) {
  if from is :patch(patch) { visit(patch, to, share) }
}
