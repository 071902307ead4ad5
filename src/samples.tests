// Jobs for other modules' tests.
import ./dot_gain { Curve, Measurement }
import ./dot_limits
import ./job { Job }
import ./ppm

// The press prints a 50% dot as 70%.
pub fn gaining_press() -> Curve { Curve.through([Measurement { plate: 5000, paper: 7000 }]) }

// Each cell is one pixel, all gray goes to black, the press has no gain, and any dot will do.
pub fn job_of(image: Str) -> Job {
  Job {
    image: ppm.decode(image),
    dpi: 10,
    ruling: 10,
    gray_replacement: 1,
    curve: Curve.without_gain(),
    dot_limits: dot_limits.unlimited,
  }
}
