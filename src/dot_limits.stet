// A mesh can't hold every size of dot. The smallest wash out of a stencil, and the largest run
// together.
import ./coverage { Coverage, solid }
import ./dot_gain { Curve }
import ./inks { Fraction }
import ./plain_number

// These ranges are the owner's. They meet at 50%, so the limits can't cross.
type Lower = Coverage where it <= 5000
type Upper = Coverage where it >= 5000

// The smallest and the largest dot that an image may have on the plate.
pub data DotLimits { min: Lower, max: Upper }

pub const unlimited = DotLimits { min: 0, max: solid }

// A limit as it's typed and shown. A Coverage is in hundredths of a percent too.
pub data Percent { hundredths: Int }

type TwoPlaces = Decimal(2)

pub Percent is Shown, FromText {
  misfit = "has to be a percentage: a plain number with at most two decimals"

  fn text(self) -> Text { TwoPlaces.units(@hundredths).text().without_trailing_zeros() }

  fn read(text: Str) -> Percent? {
    Percent { hundredths: (try plain_number.read<TwoPlaces>(text)).units }
  }
}

pub type MinDot = Percent where Lower.of(it.hundredths) is not none, "has to be from 0 to 50"
pub type MaxDot = Percent where Upper.of(it.hundredths) is not none, "has to be from 50 to 100"

pub const no_min = Percent { hundredths: unlimited.min }
pub const no_max = Percent { hundredths: unlimited.max }

// Returns the coverage to put on the plate for this ink value, which is 0 for no dot.
pub fn DotLimits.coverage_for(self, value: Fraction, curve: Curve) -> Coverage {
  // A solid has to stay one. This goes by the ink, since a press that loses ink can call for a
  // full dot in a mere shadow.
  if coverage.nearest(value) == solid { return solid }

  dot = curve.compensate(value)
  if 2 * dot < @min { 0 } else { dot.clamp(@min, @max) }
}
