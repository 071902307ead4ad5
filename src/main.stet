// Reads the command line and the input files, and reports what went wrong.
import cli
import io
import system
import ./dot_gain { Curve }
import ./dot_limits { DotLimits }
import ./failure { Failure }
import ./film { Film }
import ./inks { Ink }
import ./inputs { Inputs }
import ./job { Job }
import ./job_size { max_area, max_side }
import ./options { Options }
import ./output
import ./plate { Plate }
import ./preview { Canvas }
import ./tints

fn refuse_if_too_large(job: Job) {
  spec size = job_size.measure(job)
  claim if fails { size.may_be_refused() } else { size.may_be_made() }

  if not job_size.measure(job).is_within_limits() {
    fail Failure.bad_input(
      "the job is too large: at this --dpi and --ruling it's "
        + "{job.inches(job.image.width)} by {job.inches(job.image.height)} inches, and over "
        + "{max_side.with_commas()} cells on a side or {max_area.with_commas()} in all"
    )
  }
}

// Returns none if the films are just the image.
fn lay_out_film(job: Job, options: Options) -> Film? {
  spec size = job_size.measure(job)
  claim fails
    == ((options.marks and job.ruling > 300.0)
      or (options.sheet is some(given) and not film.is_large_enough(given, size, options.marks)))

  claim if succeeds {
    (result is none) == (not options.marks and options.sheet is none)
  }

  claim if succeeds and result is some(made) {
    any Film.new(measured, has_marks, given) returned laid_out {
      identical(measured, size)
        and has_marks == options.marks
        and given == options.sheet
        and identical(made, laid_out)
    }
  }

  if not options.marks and options.sheet is none { return none }
  if options.marks and job.ruling > tints.max_ruling {
    fail Failure.bad_input("with --marks, --ruling can't be over {tints.max_ruling}")
  }

  Film.new(job_size.measure(job), options.marks, options.sheet) catch e {
    fail Failure.bad_input("the sheet is too small: this job needs {e.needed.text()} inches")
  }
}

fn run(options: Options) {
  // Nothing is saved until every input has been read, and is known not to be an output.
  claim before output.save(_, _, _, _, _) {
    Inputs.read_image(_, options.image) returned _
      and inputs.leads_to_an_output(options.image, _) returned false
      and if options.dot_gain is some(file) {
        Inputs.read_curve(_, file) returned _ and inputs.leads_to_an_output(file, _) returned false
      }
  }

  claim if succeeds { output.save returned _ }
  claim output.save.calls.size <= 1
  claim if fails Failure.bad_input(_) { output.save never called }

  // Only these checks stop a job, so there's no other limit on its size.
  claim if fails and output.save never called {
    Inputs.read_image failed
      or Inputs.read_curve failed
      or refuse_if_too_large failed
      or lay_out_film failed
      or Inputs.check_before_saving failed
  }

  // What's saved is a plate for each ink, made as the options say.
  claim before output.save(_, plates, _, _, _) {
    plates.map(each => each.ink) == [:cyan, :magenta, :yellow, :black]
      and plates.map(each => each.angle)
        == [options.cyan_angle, options.magenta_angle, options.yellow_angle, options.black_angle]
      and every each in plates {
        each.job.dpi == options.dpi
          and each.job.ruling == options.ruling
          and each.job.gray_replacement == options.gray_replacement
          and each.job.dot_limits.min == options.min_dot
          and each.job.dot_limits.max == options.max_dot
      }
  }

  // Each is made from the image that was read, and from the curve if there is one.
  claim before output.save(_, plates, _, _, _) {
    every each in plates {
      (any Inputs.read_image(_, _) returned image { identical(each.job.image, image) })
        and if options.dot_gain is not none {
          any Inputs.read_curve(_, _) returned curve { each.job.curve == curve }
        } else {
          each.job.curve == Curve.without_gain()
        }
    }
  }

  // They're drawn on the film that was laid out for them.
  claim before output.save(_, plates, drawn_on, _, _) {
    any lay_out_film(laid_out_job, given) returned laid_out {
      identical(given, options)
        and identical(drawn_on, laid_out)
        and every each in plates { identical(each.job, laid_out_job) }
    }
  }

  var inputs = Inputs.new()
  job = Job {
    image: inputs.read_image(options.image),
    dpi: options.dpi,
    ruling: options.ruling,
    gray_replacement: options.gray_replacement,
    curve: if options.dot_gain is some(file) {
      inputs.read_curve(file)
    } else {
      Curve.without_gain()
    },
    dot_limits: DotLimits { min: options.min_dot, max: options.max_dot },
  }

  refuse_if_too_large(job)
  film = lay_out_film(job, options)
  canvas = Canvas.for_job(job)
  plates = Ink.all.map(ink => Plate.new(job, ink, options.angle(ink)))

  folder = options.out.path()
  inputs.check_before_saving(folder)
  output.save(folder, plates, film, canvas, inputs)
  if film is some(saved) { print_sizes(saved) }
}

fn print_sizes(film: Film) {
  claim if fails { fails Failure.not_printed(_) }

  io.write_stdout("{film.summary()}\n") catch e {
    fail Failure.not_printed("the job was saved, but its sizes couldn't be printed: {e.unquoted()}")
  }
}

fn report(exit_code: u8, message: Str) -> u8 {
  claim result == exit_code

  io.report(exit_code, "halftone: {system.unquoted_line(message)}")
}

// Prints the help, or what's wrong with the command line.
fn report_usage(problem: cli.Error) -> u8 {
  exit_code = cli.report(problem)
  if Stdout.flush() is :failed(_) { return report(1, "the help couldn't be printed") }
  exit_code
}

// Only a save can change the folder.
claim never uses files except [files.read, output.save]

// Any other way to print hides a failure until the end, where it looks like a crash.
claim never uses Stdout except [io.write_stdout, cli.read, report_usage]

fn main() -> u8 {
  // So a run that's refused leaves the folder alone.
  claim if result == 2 { output.save never called }

  // Short of asking for help, 0 means that the job was saved.
  claim if result == 0 { output.save returned _ or report_usage called }

  options = cli.read<Options>("halftone", prints_help: false) catch e { return report_usage(e) }
  run(options) catch e {
    return match e {
      Failure(:bad_input(message)) => report(2, message)
      Failure(:not_saved(message) | :not_printed(message)) => report(1, message)
      io.Error(problem) => report(1, problem.unquoted())  // The folder is at fault, and no input.
    }
  }

  0
}
