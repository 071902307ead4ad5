// The page that a plate is drawn on, when it's more than the image alone. Lengths are in mils,
// which are thousandths of an inch.
import ./job_size { JobSize }
import ./plate { PerInch }
import ./ppm { Side }
import ./sheet { Inches, Sheet, show_size }

pub const mils_per_inch = 1000.0

// A length as it's drawn, and as it's reported and compared with a sheet's.
pub data Length { mils: F64, rounded_up: Inches }

fn Length.of_inches(inches: Inches) -> Length {
  Length { mils: F64(inches.units), rounded_up: inches }
}

fn Length.of_pixels(pixels: Side, dpi: PerInch) -> Length {
  mils = F64(pixels) * mils_per_inch / dpi
  rounded_up = if job_size.whole(dpi) is some(whole_dpi) {
    (pixels * 1000).ceil_div(whole_dpi)
  } else {
    mils.ceil().to_int() else panic("a dpi isn't zero")
  }

  Length { mils, rounded_up: Inches.units(rounded_up) }
}

pub data Extent { width: Length, height: Length }

pub fn Extent.text(self) -> Text { show_size(@width.rounded_up, @height.rounded_up) }

// A job has one film size for all four inks. The image is at the page's center.
pub type Film { pub readonly page: Extent, pub readonly image: Extent }

pub data TooSmall { needed: Extent }

pub fn Film.new(size: JobSize, sheet: Sheet) -> Film {
  image = Extent {
    width: Length.of_pixels(size.width, size.dpi),
    height: Length.of_pixels(size.height, size.dpi),
  }

  // A sheet is a whole number of mils, so rounding up doesn't change what fits on it.
  if image.width.rounded_up > sheet.width or image.height.rounded_up > sheet.height {
    fail TooSmall { needed: image }
  }

  page = Extent { width: Length.of_inches(sheet.width), height: Length.of_inches(sheet.height) }
  Film { page, image }
}

pub fn Film.summary(self) -> Text { "film {@page.text()} in, image {@image.text()} in" }
