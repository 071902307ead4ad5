// A mesh can't hold every size of dot. The smallest wash out of a stencil, and the largest run
// together.
import ./coverage { Coverage, solid }
import ./dot_gain { Curve }
import ./inks { Fraction }
import ./plain_number

// These ranges are the owner's. They meet at 50%, so the limits can't cross.
type Lower = Coverage where it <= 5000
type Upper = Coverage where it >= 5000

// The smallest and the largest dot that an image may have on the plate.
pub data DotLimits { min: Lower, max: Upper }

pub const unlimited = DotLimits { min: 0, max: solid }

// A limit as it's typed and shown. A Coverage is in hundredths of a percent too.
pub data Percent { hundredths: Int }

type TwoPlaces = Decimal(2)

pub Percent is Shown, FromText {
  misfit = "has to be a percentage: a plain number with at most two decimals"

  fn text(self) -> Text { TwoPlaces.units(@hundredths).text().without_trailing_zeros() }

  fn read(text: Str) -> Percent? {
    Percent { hundredths: (try plain_number.read<TwoPlaces>(text)).units }
  }
}

pub type MinDot = Percent where Lower.of(it.hundredths) is not none, "has to be from 0 to 50"
pub type MaxDot = Percent where Upper.of(it.hundredths) is not none, "has to be from 50 to 100"

pub const no_min = Percent { hundredths: unlimited.min }
pub const no_max = Percent { hundredths: unlimited.max }

// Returns the coverage to put on the plate for this ink value, which is 0 for no dot.
pub fn DotLimits.coverage_for(self, value: Fraction, curve: Curve) -> Coverage {
  spec compensated = curve.compensate(value)
  spec is_solid = coverage.nearest(value) == solid
  claim if is_solid { result == solid }
  claim if not is_solid {
    if 2 * compensated < @min {
      result == 0
    } else if compensated < @min {
      result == @min
    } else if compensated > @max {
      result == @max
    } else {
      result == compensated
    }
  }

  // The mesh never gets a dot that it can't hold, and bare paper never gets one at all.
  claim result == 0 or is_solid or @min <= result <= @max
  claim if value == 0.0 { result == 0 }

  // A job with no limits loses nothing.
  claim if @min == 0 and @max == solid { result == compensated }

  // A solid has to stay one. This goes by the ink, since a press that loses ink can call for a
  // full dot in a mere shadow.
  if coverage.nearest(value) == solid { return solid }

  dot = curve.compensate(value)
  if 2 * dot < @min { 0 } else { dot.clamp(@min, @max) }
}

pub proof fn more_ink_never_gives_a_smaller_dot(
  limits: DotLimits,
  curve: Curve,
  less: Fraction,
  more: Fraction,
) {
  require less <= more

  claim limits.coverage_for(less, curve) <= limits.coverage_for(more, curve)

  // If the lighter ink is solid, so is the darker. Otherwise the limits keep compensation's order.
  coverage.nearest_keeps_order(less, more)
  dot_gain.compensation_never_decreases(curve, less, more)
}
