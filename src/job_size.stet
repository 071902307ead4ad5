// How large a job is, and how large it may be. A slip in --dpi or --ruling could otherwise fill the
// disk or the memory.
import ./job { Job }
import ./per_inch { PerInch, WholePerInch, whole }
import ./ppm { Side }
import ./screen

// These limits are in cells. README.md gives them, under "Size limits".
pub const max_side = 10_000
pub const max_area = 25_000_000

// The width and the height are in pixels.
pub data JobSize { width: Side, height: Side, dpi: PerInch, ruling: PerInch }

pub fn measure(job: Job) -> JobSize {
  claim result.width == job.image.width and result.height == job.image.height
  claim result.dpi == job.dpi and result.ruling == job.ruling

  JobSize { width: job.image.width, height: job.image.height, dpi: job.dpi, ruling: job.ruling }
}

pub fn JobSize.is_within_limits(self) -> Bool {
  claim if result { @may_be_made() } else { @may_be_refused() }
  claim never panics

  // A float can't hold the area exactly, and would put some jobs on the wrong side of its limit.
  if whole(@dpi) is some(dpi) and whole(@ruling) is some(ruling) {
    (across, down) = (i128(@width) * ruling, i128(@height) * ruling)
    return max(across, down) <= max_side * dpi and across * down <= max_area * dpi * dpi
  }

  (across, down) = (F64(@width) * @ruling / @dpi, F64(@height) * @ruling / @dpi)
  max(across, down) <= F64(max_side) and across * down <= F64(max_area)
}

// The limits, as claims know them. They're exact if the dpi and the ruling are whole numbers, and
// otherwise leave a part in a trillion for rounding.
pub spec fn JobSize.may_be_made(self) -> Bool {
  opaque
  if whole(@dpi) is some(dpi) and whole(@ruling) is some(ruling) {
    @fits_exactly(dpi, ruling)
  } else {
    @fits_share_of_limits(1.0 + 1e-12)
  }
}

pub spec fn JobSize.may_be_refused(self) -> Bool {
  opaque
  if whole(@dpi) is some(dpi) and whole(@ruling) is some(ruling) {
    not @fits_exactly(dpi, ruling)
  } else {
    not @fits_share_of_limits(1.0 - 1e-12)
  }
}

spec fn JobSize.fits_share_of_limits(self, share: F64) -> Bool {
  across = F64(@width) * @ruling / @dpi
  down = F64(@height) * @ruling / @dpi
  across <= 10_000.0 * share and down <= 10_000.0 * share and across * down <= 25e6 * share
}

spec fn JobSize.fits_exactly(self, dpi: Int, ruling: Int) -> Bool {
  @width * ruling <= 10_000 * dpi
    and @height * ruling <= 10_000 * dpi
    and (@width * ruling) * (@height * ruling) <= 25_000_000 * dpi * dpi
}

// What the screens and the preview need to know of a job that's made.
pub proof fn sides_are_short(size: JobSize) {
  require size.may_be_made()

  spec pitch = size.dpi / size.ruling
  claim F64(size.width) <= 20_000.0 * pitch and F64(size.height) <= 20_000.0 * pitch
  claim screen.cells_stay_distinct(size.width, size.height, pitch)

  if whole(size.dpi) is some(dpi) and whole(size.ruling) is some(ruling) {
    whole_side_is_short(size.width, dpi, ruling)
    whole_side_is_short(size.height, dpi, ruling)
  }

  side_is_short(size.width, size.dpi, size.ruling)
  side_is_short(size.height, size.dpi, size.ruling)
}

proof fn whole_side_is_short(side: Side, dpi: WholePerInch, ruling: WholePerInch) {
  require side * ruling <= 10_000 * dpi

  claim F64(side) * F64(ruling) / F64(dpi) <= 15_000.0
}

proof fn side_is_short(side: Side, dpi: PerInch, ruling: PerInch) {
  require F64(side) * ruling / dpi <= 15_000.0

  claim F64(side) <= 20_000.0 * (dpi / ruling)
}
