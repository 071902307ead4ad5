// Separates a color into the four process inks.
import shading { Rgb, gray, white }

pub type Ink = cyan | magenta | yellow | black

pub type Fraction = F32 where 0.0 <= it <= 1.0, "has to be from 0 to 1"

// A pixel's color as the image stores it, with no gamma removed.
pub type Color = Rgb where 0.0 <= it.r <= 1.0 and 0.0 <= it.g <= 1.0 and 0.0 <= it.b <= 1.0

// How much of the paper each ink should cover.
pub data Separation { cyan: F32, magenta: F32, yellow: F32, black: F32 }

pub fn Separation.value(self, ink: Ink) -> F32 {
  match ink {
    :cyan => @cyan
    :magenta => @magenta
    :yellow => @yellow
    :black => @black
  }
}

// The darkest common part of a color is the gray that cyan, magenta and yellow make together.
// `gray_replacement` is the share of it that's printed in black instead.
pub fn separate(color: Color, gray_replacement: Fraction) -> Separation {
  claim every ink: Ink { 0.0 <= result.value(ink) <= 1.0 }

  spec common = min(1.0 - color.r, min(1.0 - color.g, 1.0 - color.b))
  claim result.black <= common
  claim result.black == common * gray_replacement
  claim result.cyan == (1.0 - color.r) - result.black
  claim result.magenta == (1.0 - color.g) - result.black
  claim result.yellow == (1.0 - color.b) - result.black

  // No ink lands on white paper, and black never dirties a pure color.
  claim if color == white {
    every ink: Ink { result.value(ink) == 0.0 }
  }

  claim if color.r == 1.0 or color.g == 1.0 or color.b == 1.0 { result.black == 0.0 }

  // Rounding never takes a solid black short of a solid.
  claim if color == shading.black and gray_replacement == 1.0 {
    result == Separation { cyan: 0, magenta: 0, yellow: 0, black: 1 }
  }

  claim if color == shading.black and gray_replacement == 0.0 {
    result == Separation { cyan: 1, magenta: 1, yellow: 1, black: 0 }
  }

  absorbed = white - color
  black = min(absorbed.r, min(absorbed.g, absorbed.b)) * gray_replacement
  rest = absorbed - gray(black)
  Separation { cyan: rest.r, magenta: rest.g, yellow: rest.b, black }
}
