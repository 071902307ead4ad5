// The film that a plate is drawn on, when it's more than the image alone. Lengths are in mils,
// which are thousandths of an inch.
import ./job_size { JobSize }
import ./per_inch { PerInch }
import ./ppm { Side }
import ./sheet { Inches, Sheet, show_size }

pub const mils_per_inch = 1000.0

// The marks need this much on every side of the image, and a film that's at least this wide.
const margin: Inches = 1
const min_width: Inches = 6

// A length as it's drawn, and as it's reported and compared with a sheet's.
pub data Length { mils: F64, rounded_up: Inches }

fn Length.of_inches(inches: Inches) -> Length {
  Length { mils: F64(inches.units), rounded_up: inches }
}

fn Length.of_pixels(pixels: Side, dpi: PerInch) -> Length {
  // The bounds are a little over the widest image at the lowest dpi.
  claim result.mils == F64(pixels) * 1000.0 / dpi and 0.0 < result.mils <= 3e14
  claim 0 <= result.rounded_up.units <= 400_000_000_000_000
  claim if result.rounded_up <= 200 { result.mils <= F64(result.rounded_up.units) + 1e-6 }

  // It's rounded up to the shortest length that it fits in. Margins can leave less than no room.
  claim every room in -2000..400_000_000_000_000 {
    (result.rounded_up.units <= room) == side_fits(pixels, dpi, room)
  }

  mils = F64(pixels) * mils_per_inch / dpi
  rounded_up = if per_inch.whole(dpi) is some(whole_dpi) {
    (pixels * 1000).ceil_div(whole_dpi)
  } else {
    round_up(mils)
  }

  Length { mils, rounded_up: Inches.units(rounded_up) }
}

fn round_up(mils: F64) -> Int {
  proved require 0.0 < mils <= 3e14

  claim 0 <= result <= 400_000_000_000_000 and mils <= F64(result)
  claim every room in -2000..400_000_000_000_000 { (result <= room) == (mils.ceil() <= F64(room)) }

  mils.ceil().to_int() else panic("a length is finite")
}

fn Length.plus(self, more: Inches) -> Length {
  Length { mils: @mils + F64(more.units), rounded_up: @rounded_up + more }
}

fn Length.at_least(self, least: Inches) -> Length {
  Length { mils: max(@mils, F64(least.units)), rounded_up: max(@rounded_up, least) }
}

pub data Extent { width: Length, height: Length }

pub fn Extent.text(self) -> Text { show_size(@width.rounded_up, @height.rounded_up) }

fn Extent.with_room_for_marks(self) -> Extent {
  Extent { width: @width.plus(margin * 2).at_least(min_width), height: @height.plus(margin * 2) }
}

// A sheet is a whole number of mils, so rounding up doesn't change what fits on it.
fn Extent.fits_on(self, sheet: Sheet) -> Bool {
  @width.rounded_up <= sheet.width and @height.rounded_up <= sheet.height
}

// A job has one of these for all four inks. `extent` is the whole film's size, and the image is at
// its center.
pub type Film {
  pub readonly extent: Extent,
  pub readonly image: Extent,
  pub readonly has_marks: Bool,
}
  claim 0.0 < @image.width.mils <= 3e14 and 0.0 < @image.height.mils <= 3e14

  // The image is whole on the film, to a billionth of an inch.
  claim @image.width.mils <= @extent.width.mils + 1e-6
  claim @image.height.mils <= @extent.height.mils + 1e-6

  // There's room for the marks. A mil is left for rounding.
  claim if @has_marks {
    @extent.width.mils >= max(@image.width.mils + 1999.0, 5999.0)
      and @extent.height.mils >= @image.height.mils + 1999.0
  }

pub data TooSmall { needed: Extent }

// Whether this many pixels fit in this many mils. It's exact if the dpi is a whole number.
pub spec fn side_fits(pixels: Side, dpi: PerInch, mils: Int) -> Bool {
  if per_inch.whole(dpi) is some(whole_dpi) {
    pixels * 1000 <= mils * whole_dpi
  } else {
    (F64(pixels) * 1000.0 / dpi).ceil() <= F64(mils)
  }
}

pub spec fn is_large_enough(sheet: Sheet, size: JobSize, has_marks: Bool) -> Bool {
  margins = if has_marks { 2000 } else { 0 }
  side_fits(size.width, size.dpi, sheet.width.units - margins)
    and side_fits(size.height, size.dpi, sheet.height.units - margins)
    and if has_marks { sheet.width >= 6 }
}

pub fn Film.new(size: JobSize, has_marks: Bool, sheet: Sheet?) -> Film {
  claim fails == (sheet is some(given) and not is_large_enough(given, size, has_marks))

  // The image is never scaled or turned.
  claim if succeeds {
    result.has_marks == has_marks
      and result.image.width.mils == F64(size.width) * 1000.0 / size.dpi
      and result.image.height.mils == F64(size.height) * 1000.0 / size.dpi
  }

  claim if succeeds and sheet is some(given) {
    result.extent.width.mils == F64(given.width.units)
      and result.extent.height.mils == F64(given.height.units)
  }

  claim if succeeds and sheet is none and has_marks {
    result.extent.width.mils == max(result.image.width.mils + 2000.0, 6000.0)
      and result.extent.height.mils == result.image.height.mils + 2000.0
  }

  image = Extent {
    width: Length.of_pixels(size.width, size.dpi),
    height: Length.of_pixels(size.height, size.dpi),
  }

  needed = if has_marks { image.with_room_for_marks() } else { image }
  given = sheet else return Film { extent: needed, image, has_marks }
  if not needed.fits_on(given) { fail TooSmall { needed } }

  extent = Extent { width: Length.of_inches(given.width), height: Length.of_inches(given.height) }
  Film { extent, image, has_marks }
}

pub fn Film.half_image_width(self) -> F64 { @image.width.mils / 2.0 }
pub fn Film.half_image_height(self) -> F64 { @image.height.mils / 2.0 }

pub fn Film.summary(self) -> Text { "film {@extent.text()} in, image {@image.text()} in" }
