// The words that say which plate a film is.
import ./inks { Ink }
import ./per_inch { PerInch }
import ./screen { Degrees }

type Hundredths = Decimal(2)

// These are in mils. At this size, an ordinary font's tallest and lowest letters fit a label.
const full_size = 120.0
pub const room_below_baseline = 37.0

// A monospace font's characters are about 0.6 of its size wide. This leaves a little to spare.
const character_width = 0.65

pub fn text(ink: Ink, ruling: PerInch, angle: Degrees) -> Text {
  "{ink.name} {number(ruling)} lpi {number(angle)} deg"
}

// It's rounded from the digits that were typed. A number that's too large for that is whole.
fn number(value: F64) -> Text {
  rounded = Hundredths.from_float(value, :half_up) else return value.without_exponent()
  rounded.text().without_trailing_zeros()
}

// An angle can have hundreds of digits, so the type shrinks as far as it has to.
pub fn font_size(words: Str, room: F64) -> F64 {
  min(full_size, room / (character_width * F64(words.size)))
}
