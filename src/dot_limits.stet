// A mesh can't hold every size of dot. The smallest wash out of a stencil, and the largest run
// together.
import ./coverage { Coverage, Percent, one_percent, solid }
import ./dot_gain { Curve }
import ./inks { Fraction }

// README.md gives these ranges, under "Options". They meet at 50%, so the limits can't cross.
pub type MinDot = Percent where 0 <= it <= 50 * one_percent, "has to be from 0 to 50"
pub type MaxDot = Percent where 50 * one_percent <= it <= solid, "has to be from 50 to 100"

// The smallest and the largest dot that an image may have on the plate.
pub data DotLimits { min: MinDot, max: MaxDot }

pub const unlimited = DotLimits { min: 0, max: solid }

// Returns the coverage to put on the plate for this ink value, which is 0 for no dot.
pub fn DotLimits.coverage_for(self, value: Fraction, curve: Curve) -> Coverage {
  spec compensated = curve.compensate(value)
  spec is_solid = coverage.nearest(value) == solid
  spec smallest = Int(@min)
  spec largest = Int(@max)
  claim if is_solid { result == solid }
  claim if not is_solid {
    if 2 * compensated < smallest {
      result == 0
    } else if compensated < smallest {
      result == smallest
    } else if compensated > largest {
      result == largest
    } else {
      result == compensated
    }
  }

  // The mesh never gets a dot that it can't hold, and bare paper never gets one at all.
  claim result == 0 or is_solid or smallest <= result <= largest
  claim if value == 0.0 { result == 0 }

  // A job with no limits loses nothing.
  claim if smallest == 0 and largest == solid { result == compensated }

  // A solid has to stay one. This goes by the ink, since a press that loses ink can call for a
  // full dot in a mere shadow.
  if coverage.nearest(value) == solid { return solid }

  dot = curve.compensate(value)
  if 2 * dot < Int(@min) { 0 } else { dot.clamp(Int(@min), Int(@max)) }
}

pub proof fn more_ink_never_gives_a_smaller_dot(
  limits: DotLimits,
  curve: Curve,
  less: Fraction,
  more: Fraction,
) {
  require less <= more

  claim limits.coverage_for(less, curve) <= limits.coverage_for(more, curve)

  // If the lighter ink is solid, so is the darker. Otherwise the limits keep compensation's order.
  coverage.nearest_keeps_order(less, more)
  dot_gain.compensation_never_decreases(curve, less, more)
}
