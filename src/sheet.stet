// A sheet of film's size, as it's typed and shown: inches across, an x, and inches down.

// A length to a thousandth of an inch. Its `units` are mils.
pub type Inches = Decimal(3)

type SheetSide = Inches where 1 <= it <= 200

pub data Sheet { width: SheetSide, height: SheetSide }

pub Sheet is Shown, FromText {
  misfit = "has to be like 13x19: two plain numbers from 1 to 200, with at most three decimals"

  fn text(self) -> Text { show_size(@width, @height) }

  fn read(text: Str) -> Sheet? {
    (width, height) = text.cut('x')
    Sheet { width: try read_side(width), height: try read_side(try height) }
  }
}

// A Decimal would also take a sign, an exponent, a bare point or a fourth decimal of 0.
fn read_side(text: Str) -> SheetSide? {
  (whole, decimals) = text.cut('.')
  if not is_digits(whole) { return none }
  if decimals is some(digits) and not (is_digits(digits) and digits.size <= 3) { return none }
  SheetSide.of(try Inches.read(text))
}

fn is_digits(text: Str) -> Bool {
  not text.is_empty() and text.bytes.all(byte => byte.is_digit())
}

pub fn show_size(width: Inches, height: Inches) -> Text {
  "{width.text().without_trailing_zeros()}x{height.text().without_trailing_zeros()}"
}
