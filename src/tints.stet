// The dots in a strip's squares. They're printed and measured to make a press's curve, so nothing
// here may depend on the curve.
import vectors { vec2 }
import ./coverage { Coverage }
import ./dot_size
import ./film { mils_per_inch }
import ./marks { square_side }
import ./per_inch { PerInch }
import ./plate { Dot }
import ./screen { Degrees, Pitch, Point, Screen }

// The squares' tints, from left to right.
pub const coverages: [Coverage; 8] = [500, 1000, 2500, 5000, 7500, 9000, 9500, 10_000]

// README.md gives this limit, under "Marks and sheets".
pub const max_ruling = 300.0

// The length of a cell's side, in mils.
pub fn pitch(ruling: PerInch) -> Pitch { mils_per_inch / ruling }

// Returns every dot that could reach into the square around `middle`. Some are centered outside
// it, so that its tint has a straight edge once they're cut.
pub fn dots(middle: Point, coverage: Coverage, ruling: PerInch, angle: Degrees) -> List<Dot> {
  // A square seldom holds a whole number of rows. With a dot at its middle, the part rows on
  // opposite sides would err the same way, by two points at the default ruling. This evens them
  // out.
  shift = pitch(ruling) / 4.0
  reach = (square_side / 2.0 + shift + dot_size.solid_radius * pitch(ruling)).ceil().to_int()
    else panic("a ruling isn't zero")

  // The screen's pixels are mils, and it has a cell on its middle one.
  side = 2 * reach + 1
  corner = middle + vec2(shift, shift) - vec2(F64(side), F64(side)) / 2.0
  cells = Screen.new(side, side, pitch(ruling), angle).cells_between(0.0, F64(side))
  cells.map(cell => Dot { center: corner + cell.center, coverage })
}
