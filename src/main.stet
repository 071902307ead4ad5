// The command. It prepares a job from the options, saves it and prints its sizes, and turns
// whatever stops it into a message and an exit code. The claims here tie those steps together.
import cli
import io
import system
import ./failure { Failure }
import ./film { Film }
import ./inputs { Inputs }
import ./options { Options }
import ./output
import ./prepare { lay_out_film, make_plates, read_job, refuse_if_too_large }
import ./preview { Canvas }

fn run(options: Options) {
  claim if succeeds { output.save returned _ }
  claim output.save.calls.size <= 1
  claim if fails Failure.bad_input(_) { output.save never called }

  // Only these steps stop a job, so there's no other limit on its size.
  claim if fails and output.save never called {
    read_job failed
      or refuse_if_too_large failed
      or lay_out_film failed
      or Inputs.check_before_saving failed
  }

  // Nothing is saved until the image and the curve are known not to be outputs.
  claim before output.save(_, _, _, _, kept) {
    Inputs.check_before_saving(kept, _) returned _
      and kept.has(options.image)
      and if options.dot_gain is some(file) { kept.has(file) }
  }

  // What's saved is the plates and the film that were made for the job that was read.
  claim before output.save(_, plates, drawn_on, _, _) {
    any read_job(given, _) returned job {
      identical(given, options)
        and make_plates(job, options) returned plates
        and lay_out_film(job, options) returned drawn_on
    }
  }

  var inputs = Inputs.new()
  job = read_job(options, edit inputs)
  refuse_if_too_large(job)
  film = lay_out_film(job, options)
  plates = make_plates(job, options)

  folder = options.out.path()
  inputs.check_before_saving(folder)
  output.save(folder, plates, film, Canvas.for_job(job), inputs)
  if film is some(saved) { print_sizes(saved) }
}

fn print_sizes(film: Film) {
  claim if fails { fails Failure.not_printed(_) }

  io.write_stdout("{film.summary()}\n") catch e {
    fail Failure.not_printed("the job was saved, but its sizes couldn't be printed: {e.unquoted()}")
  }
}

fn report(exit_code: u8, message: Str) -> u8 {
  claim result == exit_code

  io.report(exit_code, "halftone: {system.unquoted_line(message)}")
}

// Prints the help, or what's wrong with the command line.
fn report_usage(problem: cli.Error) -> u8 {
  exit_code = cli.report(problem)
  if Stdout.flush() is :failed(_) { return report(1, "the help couldn't be printed") }
  exit_code
}

// Only a save can change the folder.
claim never uses files except [files.read, output.save]

// Any other way to print hides a failure until the end, where it looks like a crash.
claim never uses Stdout except [io.write_stdout, cli.read, report_usage]

fn main() -> u8 {
  // So a run that's refused leaves the folder alone.
  claim if result == 2 { output.save never called }

  // Short of asking for help, 0 means that the job was saved.
  claim if result == 0 { output.save returned _ or report_usage called }

  options = cli.read<Options>("halftone", prints_help: false) catch e { return report_usage(e) }
  run(options) catch e {
    return match e {
      Failure(:bad_input(message)) => report(2, message)
      Failure(:not_saved(message) | :not_printed(message)) => report(1, message)
      // This is a failure to save, since an input that can't be read is bad input.
      io.Error(problem) => report(1, problem.unquoted())
    }
  }

  0
}
