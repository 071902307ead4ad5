// A sheet of film's size, as it's typed and shown: inches across, an x, and inches down.
import ./plain_number

// A length to a thousandth of an inch. Its `units` are mils.
pub type Inches = Decimal(3)

type SheetSide = Inches where 1 <= it <= 200

pub data Sheet { width: SheetSide, height: SheetSide }

pub Sheet is Shown, FromText {
  misfit = "has to be like 13x19: two plain numbers from 1 to 200, with at most three decimals"

  fn text(self) -> Text { show_size(@width, @height) }

  fn read(text: Str) -> Sheet? {
    (width, height) = text.cut('x')
    Sheet { width: try read_side(width), height: try read_side(try height) }
  }
}

fn read_side(text: Str) -> SheetSide? { SheetSide.of(try plain_number.read<Inches>(text)) }

pub fn show_size(width: Inches, height: Inches) -> Text {
  "{width.text().without_trailing_zeros()}x{height.text().without_trailing_zeros()}"
}
