// One ink's plate: its screen, with a dot in each cell that's sized from the image.
import shading
import ./coverage { Coverage, solid }
import ./inks { Ink }
import ./job { Job }
import ./job_size
import ./screen { Cell, Degrees, Index, Point, Screen }

pub data Dot { center: Point, coverage: Coverage }

pub type Plate {
  pub readonly job: read Job,
  pub readonly ink: Ink,
  pub readonly angle: Degrees,
  screen: Screen,
}
  claim @screen.width == @job.image.width and @screen.height == @job.image.height
  claim @screen.pitch == @job.dpi / @job.ruling

pub fn Plate.new(job: Job, ink: Ink, angle: Degrees) -> Plate {
  proved require job_size.measure(job).may_be_made()

  claim identical(result.job, job) and result.ink == ink and result.angle == angle
  claim identical(result.screen, Screen.new(job.image.width, job.image.height, job.pitch(), angle))

  proof job_size.sides_are_short(job_size.measure(job))
  Plate {
    job,
    ink,
    angle,
    screen: Screen.new(job.image.width, job.image.height, job.pitch(), angle),
  }
}

// The compensated value of this plate's ink at the pixel under a point, held to the dot limits.
pub spec fn Plate.coverage_under(self, point: Point) -> Coverage {
  separation = inks.separate(@job.color_under(point), @job.gray_replacement)
  value = match @ink {
    :cyan => separation.cyan
    :magenta => separation.magenta
    :yellow => separation.yellow
    :black => separation.black
  }

  @job.dot_limits.coverage_for(value, @job.curve)
}

// Whatever the press and the options, no ink lands on white.
pub proof fn white_stays_bare(plate: Plate, point: Point) {
  require plate.job.color_under(point) == shading.white

  claim plate.coverage_under(point) == 0
}

// Black type prints from one solid plate when all gray is replaced, and from three when none is.
pub proof fn black_stays_solid(plate: Plate, point: Point) {
  require plate.job.color_under(point) == shading.black

  spec found = plate.coverage_under(point)
  claim if plate.job.gray_replacement == 1.0 {
    found == if plate.ink is :black { solid } else { 0 }
  }

  claim if plate.job.gray_replacement == 0.0 {
    found == if plate.ink is :black { 0 } else { solid }
  }
}

fn Plate.dot_in(self, cell: Cell) -> Dot {
  proved require @screen.samples_its_own_pixel(cell)

  claim never panics
  claim identical(result.center, cell.center)
  claim result.coverage == @coverage_under(cell.center)

  color = @job.image.color_at(cell.x, cell.y)
  value = inks.separate(color, @job.gray_replacement).value(@ink)
  Dot { center: cell.center, coverage: @job.dot_limits.coverage_for(value, @job.curve) }
}

// Returns the dots whose centers are at or below `top` and above `bottom`. A bare cell has none.
pub fn Plate.dots_between(self, top: F64, bottom: F64) -> List<Dot> {
  // Each dot is at a cell's center, and is sized from the pixel under it.
  claim every dot in result {
    @screen.is_in_band(dot.center, top, bottom)
      and @screen.is_a_center(dot.center)
      and dot.coverage == @coverage_under(dot.center)
      and dot.coverage > 0
  }

  // Each cell that needs ink has a dot.
  claim every column: Index {
    every row: Index {
      center = @screen.center_of(column, row)
      if @screen.is_in_band(center, top, bottom) and @coverage_under(center) > 0 {
        any dot in result { identical(dot.center, center) }
      }
    }
  }

  // No dot is doubled.
  claim every j, later in result {
    every i in 0..j { @screen.are_a_cell_apart(result[i].center, later.center) }
  }

  var dots = List<Dot>()
  cells = @screen.cells_between(top, bottom)
  for at, cell in cells {
    invariant every dot in dots {
      dot.coverage == @coverage_under(dot.center)
        and dot.coverage > 0
        and any i in 0..at { identical(dot.center, cells[i].center) }
    }

    invariant every i in 0..at {
      if @coverage_under(cells[i].center) > 0 {
        any dot in dots { identical(dot.center, cells[i].center) }
      }
    }

    invariant every j, later in dots {
      every i in 0..j { @screen.are_a_cell_apart(dots[i].center, later.center) }
    }

    dot = @dot_in(cell)
    if dot.coverage > 0 { dots.push(dot) }
  }

  dots
}
