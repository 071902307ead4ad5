// The share of an area that's inked. It's counted in hundredths of a percent, so that a press's
// curve can be a table, and be inverted exactly.
import ./inks { Fraction }
import ./plain_number

pub const one_percent = 100
pub const solid = 100 * one_percent

pub type Coverage = Int where 0 <= it <= solid

// The same count as it's typed in an option or shown in a message, so `Percent(725)` is "7.25". It
// has no range, since each option refuses a number that's outside its own.
pub type Percent = distinct Int

type TwoPlaces = Decimal(2)

pub Percent is Shown, FromText {
  misfit = "has to be a percentage: a plain number with at most two decimals"

  fn text(self) -> Text { TwoPlaces.units(Int(self)).text().without_trailing_zeros() }

  fn read(text: Str) -> Percent? { Percent((try plain_number.read<TwoPlaces>(text)).units) }
}

// Rounds a measurement, which may have any number of decimals.
pub fn from_percent(percent: F64) -> Coverage? {
  if not (0.0 <= percent <= 100.0) { return none }
  Coverage.of(try (percent * F64(one_percent)).round().to_int())
}

pub fn nearest(value: Fraction) -> Coverage {
  claim F64(result) == (F64(value) * F64(solid)).round()
  claim never panics

  (F64(value) * F64(solid)).round().to_int() else panic("a fraction is finite")
}

pub proof fn nearest_keeps_order(less: Fraction, more: Fraction) {
  require less <= more

  claim nearest(less) <= nearest(more)

  prove F64(less) * F64(solid) <= F64(more) * F64(solid)
  prove (F64(less) * F64(solid)).round() <= (F64(more) * F64(solid)).round()
}
