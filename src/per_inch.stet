// A dpi or a ruling: how many pixels, or lines of dots, there are to an inch.

// The range is far wider than any press's or scanner's, and keeps their ratio a valid Pitch.
pub type PerInch = F64 where 0.01 <= it <= 100_000.0, "has to be from 0.01 to 100000"

pub type WholePerInch = Int where 1 <= it <= 100_000

pub fn whole(rate: PerInch) -> WholePerInch? {
  claim every number: WholePerInch { (result == number) == (F64(number) == rate) }

  number = try WholePerInch.of(try rate.to_int())
  if F64(number) == rate { number } else { none }
}
