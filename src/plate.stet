// One ink's plate: its screen, with a dot in each cell that's sized from the image.
import ./coverage { Coverage }
import ./dot_gain { Curve }
import ./inks { Fraction, Ink }
import ./ppm { Image }
import ./screen { Cell, Degrees, Point, Screen }

// The range is far wider than any press's or scanner's, and keeps their ratio a valid Pitch.
pub type PerInch = F64 where 0.01 <= it <= 100_000.0, "has to be from 0.01 to 100000"

// What the four plates have in common.
pub data Job {
  image: Image,
  dpi: PerInch,
  ruling: PerInch,
  gray_replacement: Fraction,
  curve: Curve,
}

// The length of a cell's side, in source pixels.
pub fn Job.pitch(self) -> screen.Pitch { @dpi / @ruling }

pub data Dot { center: Point, coverage: Coverage }

pub type Plate {
  pub readonly job: read Job,
  pub readonly ink: Ink,
  pub readonly angle: Degrees,
  screen: Screen,
}
  claim @screen.width == @job.image.width and @screen.height == @job.image.height

pub fn Plate.new(job: Job, ink: Ink, angle: Degrees) -> Plate {
  proved require screen.cells_stay_distinct(job.image.width, job.image.height, job.pitch())

  Plate {
    job,
    ink,
    angle,
    screen: Screen.new(job.image.width, job.image.height, job.pitch(), angle),
  }
}

fn Plate.dot_in(self, cell: Cell) -> Dot {
  proved require @screen.samples_its_own_pixel(cell)

  claim never panics

  color = @job.image.color_at(cell.x, cell.y)
  value = inks.separate(color, @job.gray_replacement).value(@ink)
  Dot { center: cell.center, coverage: @job.curve.compensate(value) }
}

// Returns the dots whose centers are at or below `top` and above `bottom`. A bare cell has none.
pub fn Plate.dots_between(self, top: F64, bottom: F64) -> List<Dot> {
  var dots = List<Dot>()
  for cell in @screen.cells_between(top, bottom) {
    dot = @dot_in(cell)
    if dot.coverage > 0 { dots.push(dot) }
  }

  dots
}
