// Decides how finely to cut an awning that's close to others, as slats are.
//
// A patch spreads the light that lands on one end of it over all of it, which lets too much between
// slats. So an awning's pieces are shorter than the gap from its middle to the next awning that it
// isn't joined to.

import ./geometry { Edge }
import ./section { Awning }

// How long a piece may be, as a share of the gap. It trades time for accuracy, and no one value is
// right. Over 200 of test/cpp/slats.cpp's awnings, the mean error was 0.055 C with 1, 0.049 C with
// 0.8 and 0.043 C with 0.6.
const share_of_gap = 0.8

// Shorter pieces, or more of them, would cost more time than they're worth.
const short_enough_mm = 50.0
const max_pieces = 5

// The fewest pieces that the slat may be cut into. It's 0 if it has no neighbor.
pub fn slat_pieces(slat: Edge, awnings: [Awning]) -> Int {
  var gap_mm = F64.infinity()
  for other in awnings {
    if not other.edge().touches(slat) { gap_mm = min(gap_mm, clearance(slat, other.edge())) }
  }

  piece_mm = max(share_of_gap * gap_mm, short_enough_mm)
  (slat.length_mm() / piece_mm).ceil().to_int_clamped(0, max_pieces)
}

// Millimeters from the middle of one edge to the nearest point of another, which has some length.
fn clearance(edge: Edge, other: Edge) -> F64 {
  x = F64(edge.from.x + edge.to.x) / 2.0 - F64(other.from.x)
  z = F64(edge.from.z + edge.to.z) / 2.0 - F64(other.from.z)
  (run, rise) = (F64(other.to.x - other.from.x), F64(other.to.z - other.from.z))
  share = ((x * run + z * rise) / (run * run + rise * rise)).clamp(0.0, 1.0)
  (x - share * run).hypot(z - share * rise)
}
