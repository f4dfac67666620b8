// Finds what one line of the cross section meets, as a mean along the street, where rows have gaps.
//
// The line stands for a sheet of parallel lines in the real street, which all drift along it at the
// same slant. A crown's side stops those that come to its outline beside a tree. The rest go in at
// a gap, and are stopped by an end if they drift onto one before they're out. Different rows' gaps
// are unrelated, so the shares that they let by are multiplied.

import ./mesh { MeanRow, Sight }

// Where the line crosses a face. They're listed from the lowest up.
pub data Crossing {
  sight: Sight,
  rank: Size,
  // Meters up the line.
  height: F64,
  faces_up: Bool,
  // Its position in the rows that have gaps. With none, it's solid all along the street.
  row: Size? = none,
}

// Lines that are still clear of a row, and that meet its next end when they've drifted from `low`
// to `high` meters. They're kept so that a line which goes through a crown's outline twice meets
// the same trees both times.
data Window { low: F64, high: F64 }

// Follows lines at one slant. It's kept from one line to the next, to reuse its lists.
pub type Tracer {
  rows: List<MeanRow>,
  // Meters along the street for each meter in the section.
  slant: F64,
  // For each row, its windows, and the meters of each spacing that they add up to.
  windows: List<List<Window>>,
  rooms: List<F64>,
  // The rows whose outline the lines are in.
  inside: List<Size> = [],
  // For each of those, the share of the lines that it keeps over one stretch.
  kept: List<F64> = [],
}

pub fn Tracer.new(rows: [MeanRow], slant: F64) -> Tracer {
  Tracer { rows, slant, windows: rows.map(_ => []), rooms: rows.map(_ => 0.0) }
}

// Where a share of the lines stops. Place 2n is crossing n, and the next is the stretch above it.
pub data Stop { place: Size, sight: Sight, share: F64 }

// Where a look begins, and which way it goes. `behind` is the crossing that it's at, or else the
// nearest one at its back.
pub data Start { behind: Size, height: F64, is_up: Bool }

// From a solid face, out into the air.
pub fn Start.at_face(line: [Crossing], index: Size) -> Start {
  Start { behind: index, height: line[index].height, is_up: line[index].faces_up }
}

// Calls `visit` with what's seen from the start. `within` has the rows whose outline that's in,
// whose crowns cover the rest of it. The lines have to end at a solid face.
pub fn Tracer.look(edit self, line: [Crossing], start: Start, within: [Size], visit: fn(Stop)) {
  is_up = start.is_up
  @inside.clear()
  for index, row in @rows { @rooms[index] = row.spacing }

  var clear = 1.0, drift = 0.0, at: Int = start.behind
  for row in within { clear *= @enter(row, 0.0) }
  while clear > 0.0 {
    stretch = if is_up { 2 * at + 1 } else { 2 * at - 1 }
    at += if is_up { 1 } else { -1 }
    next = line[at]
    at_next = @slant * (next.height - start.height).abs()
    while drift < at_next and clear > 0.0 and not @inside.is_empty() {
      drift = @next_change(drift, at_next)
      @kept.clear()
      for index in 0..@inside.size { @kept.push(@keep_past(@inside[index], drift)) }
      clear = stop_at_ends(clear, @kept, (index, share) => {
        sight = @rows[@inside[index]].ends_seen(from_above: not is_up)
        visit(Stop { place: stretch, sight, share })
      })
    }

    drift = at_next
    row = next.row else {
      visit(Stop { place: 2 * at, sight: next.sight, share: clear })
      return
    }

    if next.faces_up == is_up {
      @inside.retain(other => other != row)
    } else if clear > 0.0 {
      let_in = clear * @enter(row, drift)
      visit(Stop { place: 2 * at, sight: next.sight, share: clear - let_in })
      clear = let_in
    }
  }
}

// Looks down and then up from a place in the open air, which is between the line's first crossing
// and its last.
pub fn Tracer.look_both_ways(edit self, line: [Crossing], height: F64, visit: fn(Stop)) {
  below = line[1..line.size - 1].count(crossing => crossing.height <= height)
  @look(line, Start { behind: below + 1, height, is_up: false }, [], visit)
  @look(line, Start { behind: below, height, is_up: true }, [], visit)
}

// Takes the lines into a row's outline, and returns the share of them that find a gap.
fn Tracer.enter(edit self, row: Size, drift: F64) -> F64 {
  @inside.push(row)
  (spacing, gap) = (@rows[row].spacing, @rows[row].gap)
  edit windows = @windows[row]
  if @rooms[row] == spacing {
    windows.clear()
    windows.push(Window { low: drift, high: drift + gap })
    @rooms[row] = gap
    return gap / spacing
  }

  // Each window is moved by whole spacings. It can then lie across a tree, with a part on each
  // side.
  windows.retain(window => window.low < window.high)
  for index in 0..windows.size {
    behind = drift - windows[index].low
    low = windows[index].low + spacing * (behind / spacing).ceil()
    high = low + (windows[index].high - windows[index].low)
    windows[index] = Window { low, high: min(high, drift + gap) }
    if high - spacing > drift { windows.push(Window { low: drift, high: high - spacing }) }
  }

  @keep_past(row, drift)
}

// The drift, up to `limit`, at which a window next begins or ends.
fn Tracer.next_change(self, drift: F64, limit: F64) -> F64 {
  var next = limit
  for row in @inside {
    for window in @windows[row] {
      if window.high > drift {
        next = min(next, if window.low > drift { window.low } else { window.high })
      }
    }
  }

  next
}

// Returns the share of the lines that meet none of the row's ends by that drift.
fn Tracer.keep_past(edit self, row: Size, drift: F64) -> F64 {
  var room = 0.0
  for edit window in @windows[row] {
    window.low = max(window.low, drift)
    room += max(window.high - window.low, 0.0)
  }

  // Rounding mustn't let more lines out than came in.
  before = @rooms[row]
  @rooms[row] = min(room, before)
  @rooms[row] / before
}

// Each of some rows stops lines at a steady rate, and would alone keep that share of them. Calls
// `visit` with how many of the `clear` lines each stops, and returns how many are left. How they're
// shared out is exact for up to two rows.
pub fn stop_at_ends(clear: F64, kept: [F64], visit: fn(Size, F64)) -> F64 {
  var left = clear, total = 0.0
  for share in kept {
    left *= share
    total += (1.0 - share) / (1.0 + share)
  }

  for index, share in kept {
    if share < 1.0 {
      visit(index, (clear - left) * (1.0 - share) / ((1.0 + share) * total))
    }
  }

  left
}
