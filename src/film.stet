// The page that a plate is drawn on, when it's more than the image alone. Lengths are in mils,
// which are thousandths of an inch.
import ./job_size { JobSize }
import ./plate { PerInch }
import ./ppm { Side }
import ./sheet { Inches, Sheet, show_size }

pub const mils_per_inch = 1000.0

// The marks need this much on every side of the image, and a page that's at least this wide.
const margin: Inches = 1
const min_width: Inches = 6

// A length as it's drawn, and as it's reported and compared with a sheet's.
pub data Length { mils: F64, rounded_up: Inches }

fn Length.of_inches(inches: Inches) -> Length {
  Length { mils: F64(inches.units), rounded_up: inches }
}

fn Length.of_pixels(pixels: Side, dpi: PerInch) -> Length {
  mils = F64(pixels) * mils_per_inch / dpi
  rounded_up = if job_size.whole(dpi) is some(whole_dpi) {
    (pixels * 1000).ceil_div(whole_dpi)
  } else {
    mils.ceil().to_int() else panic("a dpi isn't zero")
  }

  Length { mils, rounded_up: Inches.units(rounded_up) }
}

fn Length.plus(self, more: Inches) -> Length {
  Length { mils: @mils + F64(more.units), rounded_up: @rounded_up + more }
}

fn Length.at_least(self, least: Inches) -> Length {
  Length { mils: max(@mils, F64(least.units)), rounded_up: max(@rounded_up, least) }
}

pub data Extent { width: Length, height: Length }

pub fn Extent.text(self) -> Text { show_size(@width.rounded_up, @height.rounded_up) }

fn Extent.with_room_for_marks(self) -> Extent {
  Extent { width: @width.plus(margin * 2).at_least(min_width), height: @height.plus(margin * 2) }
}

// A sheet is a whole number of mils, so rounding up doesn't change what fits on it.
fn Extent.fits_on(self, sheet: Sheet) -> Bool {
  @width.rounded_up <= sheet.width and @height.rounded_up <= sheet.height
}

// A job has one of these for all four inks. The image is at the page's center.
pub type Film {
  pub readonly page: Extent,
  pub readonly image: Extent,
  pub readonly has_marks: Bool,
}

pub data TooSmall { needed: Extent }

pub fn Film.new(size: JobSize, has_marks: Bool, sheet: Sheet?) -> Film {
  image = Extent {
    width: Length.of_pixels(size.width, size.dpi),
    height: Length.of_pixels(size.height, size.dpi),
  }

  needed = if has_marks { image.with_room_for_marks() } else { image }
  given = sheet else return Film { page: needed, image, has_marks }
  if not needed.fits_on(given) { fail TooSmall { needed } }

  page = Extent { width: Length.of_inches(given.width), height: Length.of_inches(given.height) }
  Film { page, image, has_marks }
}

pub fn Film.half_image_width(self) -> F64 { @image.width.mils / 2.0 }
pub fn Film.half_image_height(self) -> F64 { @image.height.mils / 2.0 }

pub fn Film.summary(self) -> Text { "film {@page.text()} in, image {@image.text()} in" }
