// Turns the options into a job, its film and its plates, or refuses them. Nothing here changes a
// file.
import ./dot_gain { Curve }
import ./dot_limits { DotLimits }
import ./failure { Failure }
import ./film { Film }
import ./inks { Ink }
import ./inputs { Inputs }
import ./job { Job }
import ./job_size { max_area, max_side }
import ./options { Options }
import ./plate { Plate }
import ./tints

pub fn read_job(options: Options, edit inputs: Inputs) -> Job {
  claim if fails { Inputs.read_image failed or Inputs.read_curve failed }

  claim if succeeds {
    result.dpi == options.dpi
      and result.ruling == options.ruling
      and result.gray_replacement == options.gray_replacement
      and result.dot_limits.min == options.min_dot
      and result.dot_limits.max == options.max_dot
  }

  // It's made from the image that was named, and from the curve if there is one.
  claim if succeeds {
    (any Inputs.read_image(_, given) returned image {
      identical(given, options.image) and identical(result.image, image)
    })
      and if options.dot_gain is some(file) {
        any Inputs.read_curve(_, given) returned curve {
          identical(given, file) and result.curve == curve
        }
      } else {
        result.curve == Curve.without_gain()
      }
  }

  claim if succeeds {
    inputs.has(options.image) and if options.dot_gain is some(file) { inputs.has(file) }
  }

  Job {
    image: inputs.read_image(options.image),
    dpi: options.dpi,
    ruling: options.ruling,
    gray_replacement: options.gray_replacement,
    curve: if options.dot_gain is some(file) {
      inputs.read_curve(file)
    } else {
      Curve.without_gain()
    },
    dot_limits: DotLimits { min: options.min_dot, max: options.max_dot },
  }
}

pub fn refuse_if_too_large(job: Job) {
  spec size = job_size.measure(job)
  claim if fails { size.may_be_refused() } else { size.may_be_made() }

  if not job_size.measure(job).is_within_limits() {
    fail Failure.bad_input(
      "the job is too large: at this --dpi and --ruling it's "
        + "{job.inches(job.image.width)} by {job.inches(job.image.height)} inches, and over "
        + "{max_side.with_commas()} cells on a side or {max_area.with_commas()} in all"
    )
  }
}

// Returns none if the films are just the image.
pub fn lay_out_film(job: Job, options: Options) -> Film? {
  spec size = job_size.measure(job)
  claim fails
    == ((options.marks and job.ruling > 300.0)
      or (options.sheet is some(given) and not film.is_large_enough(given, size, options.marks)))

  claim if succeeds {
    (result is none) == (not options.marks and options.sheet is none)
  }

  claim if succeeds and result is some(made) {
    any Film.new(measured, has_marks, given) returned laid_out {
      identical(measured, size)
        and has_marks == options.marks
        and given == options.sheet
        and identical(made, laid_out)
    }
  }

  if not options.marks and options.sheet is none { return none }
  if options.marks and job.ruling > tints.max_ruling {
    fail Failure.bad_input("with --marks, --ruling can't be over {tints.max_ruling}")
  }

  Film.new(job_size.measure(job), options.marks, options.sheet) catch e {
    fail Failure.bad_input("the sheet is too small: this job needs {e.needed.text()} inches")
  }
}

pub fn make_plates(job: Job, options: Options) -> List<Plate> {
  proved require job_size.measure(job).may_be_made()

  claim result.map(each => each.ink) == [:cyan, :magenta, :yellow, :black]
  claim result.map(each => each.angle)
    == [options.cyan_angle, options.magenta_angle, options.yellow_angle, options.black_angle]
  claim every each in result { identical(each.job, job) }

  Ink.all.map(ink => Plate.new(job, ink, options.angle(ink)))
}
