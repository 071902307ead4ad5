// The command line. The comments on `Options` and its fields are what --help prints.
import cli
import ./dot_limits { MaxDot, MinDot, unlimited }
import ./inks { Fraction, Ink }
import ./per_inch { PerInch }
import ./screen { Degrees }
import ./sheet { Sheet }

// Separates a PPM image into cyan, magenta, yellow and black halftone plates. It saves
// cyan.svg, magenta.svg, yellow.svg, black.svg and preview.ppm.
pub data Options {
  image: cli.File,  // a PPM image, P3 or P6
  out: cli.File,  // the folder to save in
  ruling: PerInch = 45,  // lines of dots per inch
  dpi: PerInch = 300,  // the image's pixels per inch, which sets the printed size
  cyan_angle: Degrees = 15,  // the cyan screen's angle, counterclockwise
  magenta_angle: Degrees = 75,  // the magenta screen's
  yellow_angle: Degrees = 0,  // the yellow screen's
  black_angle: Degrees = 45,  // the black screen's
  gray_replacement: Fraction = 1,  // the share of a color's gray to print in black, from 0 to 1
  dot_gain: cli.File?,  // the press's curve: lines of percent on plate and on paper
  min_dot: MinDot = unlimited.min,  // the smallest dot on a plate, from 0 to 50
  max_dot: MaxDot = unlimited.max,  // the largest dot short of a solid, from 50 to 100
  marks: Bool,  // add targets, trim marks, a strip of tints and a label
  sheet: Sheet?,  // center each film on a sheet of this size in inches, like 13x19
}

pub Options is cli.Cli {
  image as "IMAGE",
  out as "-o --out FOLDER",
  ruling as "--ruling LPI",
  dpi as "--dpi DPI",
  cyan_angle as "--cyan-angle DEGREES",
  magenta_angle as "--magenta-angle DEGREES",
  yellow_angle as "--yellow-angle DEGREES",
  black_angle as "--black-angle DEGREES",
  gray_replacement as "--gray-replacement AMOUNT",
  dot_gain as "--dot-gain FILE",
  min_dot as "--min-dot PERCENT",
  max_dot as "--max-dot PERCENT",
  sheet as "--sheet WIDTHxHEIGHT"
}

pub fn Options.angle(self, ink: Ink) -> Degrees {
  match ink {
    :cyan => @cyan_angle
    :magenta => @magenta_angle
    :yellow => @yellow_angle
    :black => @black_angle
  }
}
