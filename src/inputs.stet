// Reads the image and the curve, and keeps a job from being saved over either of them.
//
// That rule is checked twice. `check_before_saving` goes by the paths, before the folder is made or
// opened, so a slip in the command is refused like any other, with 2. But a run may then wait for
// its turn, and meanwhile anything can be moved. So `check_in_turn` looks in the folder that's
// about to be changed. What it finds is no fault of the command, so the run gives up with 1.
import cli
import io
import ./curve_file
import ./dot_gain { Curve }
import ./failure { Failure }
import ./file_names
import ./ppm { Image }

// `kept_open` lets a file be known wherever it's moved. It's none for a pipe, which has nothing
// left to lose, and which could swallow the next job's image if it stayed open.
type Input { given: cli.File, kept_open: io.File? }

// The files that have been read so far.
pub type Inputs { files: List<Input> }

pub fn Inputs.new() -> Inputs { Inputs { files: [] } }

pub spec fn Inputs.has(self, given: cli.File) -> Bool {
  any input in @files { identical(input.given, given) }
}

// ---- Reading

pub fn Inputs.read_image(edit self, given: cli.File) -> Image {
  claim if succeeds { @has(given) }

  bytes = @read(given) catch e { fail Failure.bad_input(e.unquoted()) }
  ppm.decode(bytes) catch problem { fail Failure.bad_input("{given.text()}: {problem.message}") }
}

pub fn Inputs.read_curve(edit self, given: cli.File) -> Curve {
  claim if succeeds {
    @has(given) and every earlier in old @files { @has(earlier.given) }
  }

  text = @read_text(given) catch e { fail Failure.bad_input(e.unquoted()) }
  curve_file.parse(text) catch problem {
    fail Failure.bad_input("{given.text()}: {problem.message()}")
  }
}

fn Inputs.read(edit self, given: cli.File) -> List<u8> {
  file = io.open(given.path())
  bytes = file.read_all()
  @files.push(Input { given, kept_open: if file.stat().kind is :file { file } else { none } })
  bytes
}

fn Inputs.read_text(edit self, given: cli.File) -> Text {
  @read(given).into_text() else fail io.error(given.path(), :not_utf8)
}

// ---- Never saving over an input

pub fn Inputs.check_before_saving(self, folder: Path) {
  claim never uses files except [files.read]
  claim if succeeds {
    every input in @files { leads_to_an_output(input.given, folder) returned false }
  }

  for input in @files {
    if leads_to_an_output(input.given, folder) { fail Failure.bad_input(input.would_be_replaced()) }
  }
}

pub fn Inputs.check_in_turn(self, folder: io.Folder) {
  claim never fails Failure.bad_input(_)

  for name in file_names.all() {
    saved = folder.stat(name) else continue
    for input in @files {
      if input.is_same_file(saved) { fail Failure.not_saved(input.would_be_replaced()) }
    }
  }
}

// Whether this path and one of the five in the folder lead to the same file.
fn leads_to_an_output(given: cli.File, folder: Path) -> Bool {
  file_names.all().any(name => io.is_same_file("{folder}/{name}", given.path()))
}

// Whether it was read from this file, or its path leads there now.
fn Input.is_same_file(self, other: io.Stat) -> Bool {
  some(file) = @kept_open else return false
  file.stat().is_same_file(other)
    or (io.stat(@given.path()) is some(now) and now.is_same_file(other))
}

fn Input.would_be_replaced(self) -> Text { "{@given.text()}: saving in --out would replace it" }
