// How much of each patch's view is filled by each other patch, by the sky, and by the city beyond.

import math
import ./mesh { Mesh, Sight }
import ./sweep { Direction, sweep }

// The shares of one view, which add up to 1.
pub data View { patches: List<F64>, sky: F64 = 0.0, beyond: F64 = 0.0 }

// What everything gives off, in W/m2.
pub data Glow { patches: List<F64>, sky: F64, beyond: F64 }

// Adds a share of another, which has the same patches.
pub fn Glow.add(edit self, other: Glow, weight: F64) {
  for index, edit watts in @patches { watts += weight * other.patches[index] }
  @sky += weight * other.sky
  @beyond += weight * other.beyond
}

pub fn Glow.dark(patch_count: Size) -> Glow {
  Glow { patches: List.filled(patch_count, 0.0), sky: 0.0, beyond: 0.0 }
}

pub fn View.new(patch_count: Size) -> View { View { patches: List.filled(patch_count, 0.0) } }

pub fn View.add(edit self, sight: Sight, share: F64) {
  match sight {
    :patch(index) => @patches[index] += share
    :sky => @sky += share
    :beyond => @beyond += share
  }
}

// Makes the shares add up to 1, and returns what they added up to before. The ends of a crown
// that's wholly hidden have no view, and no area.
pub fn View.normalize(edit self) -> F64 {
  total = math.sum(@patches) + @sky + @beyond
  if total == 0.0 { return 0.0 }

  for edit share in @patches { share /= total }
  @sky /= total
  @beyond /= total
  total
}

// W/m2 that arrive from everything but the sky.
pub fn View.from_surfaces(self, glow: Glow) -> F64 {
  math.dot(@patches, glow.patches) + @beyond * glow.beyond
}

pub fn View.from_sky(self, glow: Glow) -> F64 { @sky * glow.sky }

pub const direction_count = 360

// The directions are half a degree apart, from the right horizon to the left.
pub fn direction(index: Size) -> Direction {
  angle = (F64(index) + 0.5) * math.pi / F64(direction_count)
  Direction { x: angle.cos(), z: angle.sin(), slant: slants[index] }
}

// Each direction stands for all the lines that look like it in the section, and is given just one
// of their slants. This is the share of those lines that are less slanted. A step of 79 in 180
// gives any few neighbors a fair spread, and the left half mirrors the right.
pub fn slant_rank(index: Size) -> F64 {
  (F64(min(index, direction_count - 1 - index) * 79 % 180) + 0.5) / 180.0
}

// These are for what lands on a matte surface that runs along the street.
const slants: List<F64> = List.filled_by(direction_count, index => matte_slant(slant_rank(index)))

// The share of that which comes from within an angle a of the section is (2a + sin 2a) / pi.
fn matte_slant(share: F64) -> F64 {
  var low = 0.0, high = math.pi / 2.0
  for _ in 0..50 {
    angle = (low + high) / 2.0
    if 2.0 * angle + (2.0 * angle).sin() < share * math.pi { low = angle } else { high = angle }
  }

  low.tan()
}

pub data Views {
  of: List<View>,
  // Each patch's square meters for each meter of street. They're measured by the same sweeps as the
  // views, so that what one patch sends to another is exactly what arrives.
  areas: List<F64>,
}

// A line through rows with gaps takes longer to follow, so only every third or fifth direction is
// swept. In a street of hedges, that would move "feels like" by under 0.01 C.
table stride_among(rows_with_gaps: Size) -> Size {
  0     => 1
  1..=3 => 3
  else  => 5
}

pub fn Views.new(mesh: Mesh) -> Views {
  var views = mesh.patches.map(_ => View.new(mesh.patches.size))
  stride = stride_among(mesh.rows.size)
  half_angle = F64(stride) * math.pi / F64(2 * direction_count)
  for index in stride / 2..direction_count by stride {
    sweep(
      mesh,
      direction(index),
      (patch, sight, width) => views[patch].add(sight, width * half_angle),
    )
  }

  var areas = List<F64>()
  for edit view in views { areas.push(view.normalize()) }
  Views { of: views, areas }
}

// The meters of the section that are open to the outside. It's the length of a sheet drawn tight
// over it, which for a street between equal walls is its width.
pub fn Views.opening(self) -> F64 {
  var total = 0.0
  for patch, view in @of { total += @areas[patch] * (view.sky + view.beyond) }
  total
}
