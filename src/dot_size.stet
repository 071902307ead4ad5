// Sizes a round dot so that a field of such dots has a given coverage. Lengths are in cells.
import math { pi }
import ./coverage { Coverage, solid }

// A dot reaches its cell's corners at 0.7071. A little more keeps rounding from leaving pinholes.
pub const solid_radius = 0.72

const radii: List<F64> = List.filled_by(solid + 1, share => solve_radius(share))

pub fn radius(share: Coverage) -> F64 { radii[share] }

fn solve_radius(share: Coverage) -> F64 {
  if share == solid { return solid_radius }

  area = F64(share) / F64(solid)
  if area <= pi / 4.0 { return (area / pi).sqrt() }

  // From here on neighbors overlap, and the area has no inverse in closed form.
  var low = 0.5, high = (0.5).sqrt()
  for _ in 0..30 {
    middle = (low + high) / 2.0
    if area_within_cell(middle) < area { low = middle } else { high = middle }
  }

  high
}

// The area of a dot that crosses its cell's sides, less the four caps that stick out.
fn area_within_cell(r: F64) -> F64 {
  cap = r * r * (0.5 / r).acos() - 0.5 * (r * r - 0.25).sqrt()
  pi * r * r - 4.0 * cap
}
