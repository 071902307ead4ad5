// The share of an area that's inked. It's counted in hundredths of a percent, so that a press's
// curve can be a table, and be inverted exactly.
import ./inks { Fraction }

pub const solid = 10_000

pub type Coverage = Int where 0 <= it <= solid

pub fn nearest(value: Fraction) -> Coverage {
  claim F64(result) == (F64(value) * F64(solid)).round()
  claim never panics

  (F64(value) * F64(solid)).round().to_int() else panic("a fraction is finite")
}

pub proof fn nearest_keeps_order(less: Fraction, more: Fraction) {
  require less <= more

  claim nearest(less) <= nearest(more)

  prove F64(less) * F64(solid) <= F64(more) * F64(solid)
  prove (F64(less) * F64(solid)).round() <= (F64(more) * F64(solid)).round()
}

test nearest {
  0       => 0
  0.12344 => 1234
  0.12346 => 1235
  1       => 10_000
}
