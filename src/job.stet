// What the four plates have in common: the image, its printed size, and how its dots are sized.
import ./dot_gain { Curve }
import ./dot_limits { DotLimits }
import ./inks { Color, Fraction }
import ./per_inch { PerInch }
import ./ppm { Image, Side }
import ./screen { Pitch, Point }

pub data Job {
  image: Image,
  dpi: PerInch,
  ruling: PerInch,
  gray_replacement: Fraction,
  curve: Curve,
  dot_limits: DotLimits,
}

// The length of a cell's side, in source pixels.
pub fn Job.pitch(self) -> Pitch { @dpi / @ruling }

// The printed length of this many pixels, as it's shown.
pub fn Job.inches(self, pixels: Side) -> Text {
  (F64(pixels) / @dpi).round_to(6).without_exponent()
}

// The pixel that a position on the image is in, along one side.
spec fn pixel_under(position: F64, side: Side) -> Int {
  claim 0 <= result < side
  claim every pixel in 0..side {
    if F64(pixel) <= position < F64(pixel) + 1.0 { result == pixel }
  }

  (position.to_int() else 0).clamp(0, side - 1)
}

pub spec fn Job.color_under(self, point: Point) -> Color {
  @image.color_at(pixel_under(point.x, @image.width), pixel_under(point.y, @image.height))
}
