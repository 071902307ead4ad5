// Reads a number as an option takes it: digits, and then perhaps a point and more digits.

// A Decimal alone would also take a sign, an exponent, a bare point or extra decimals of 0.
pub fn read<D: Decimal>(text: Str) -> D? {
  (whole, decimals) = text.cut('.')
  if not is_digits(whole) { return none }
  if decimals is some(digits) and not (is_digits(digits) and digits.size <= D.places) {
    return none
  }

  D.read(text)
}

fn is_digits(text: Str) -> Bool {
  not text.is_empty() and text.bytes.all(byte => byte.is_digit())
}
