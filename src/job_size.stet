// How large a job is, and how large it may be. A slip in --dpi or --ruling could otherwise fill the
// disk or the memory.
import ./plate { Job, PerInch }
import ./ppm { Side }

// The width and the height are in pixels.
pub data JobSize { width: Side, height: Side, dpi: PerInch, ruling: PerInch }

pub fn measure(job: Job) -> JobSize {
  claim result.width == job.image.width and result.height == job.image.height
  claim result.dpi == job.dpi and result.ruling == job.ruling

  JobSize { width: job.image.width, height: job.image.height, dpi: job.dpi, ruling: job.ruling }
}

// The limits, as claims know them. They're exact if the dpi and the ruling are whole numbers, and
// otherwise leave a part in a trillion for rounding.
pub spec fn JobSize.may_be_made(self) -> Bool {
  @fits_share_of_limits(1.0 + 1e-12)
    and if whole(@dpi) is some(dpi) and whole(@ruling) is some(ruling) {
      @fits_exactly(dpi, ruling)
    }
}

spec fn JobSize.fits_share_of_limits(self, share: F64) -> Bool {
  across = F64(@width) * @ruling / @dpi
  down = F64(@height) * @ruling / @dpi
  across <= 10_000.0 * share and down <= 10_000.0 * share and across * down <= 25e6 * share
}

spec fn JobSize.fits_exactly(self, dpi: Int, ruling: Int) -> Bool {
  @width * ruling <= 10_000 * dpi
    and @height * ruling <= 10_000 * dpi
    and (@width * ruling) * (@height * ruling) <= 25_000_000 * dpi * dpi
}

type WholePerInch = Int where 1 <= it <= 100_000

fn whole(rate: PerInch) -> WholePerInch? {
  claim every number: WholePerInch { (result == number) == (F64(number) == rate) }

  number = try WholePerInch.of(try rate.to_int())
  if F64(number) == rate { number } else { none }
}
