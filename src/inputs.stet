// Reads the files that a job is made from, and remembers which they were.
import cli
import io

// Each file is kept open, so that it's known wherever it's moved.
pub type Inputs { opened: List<(cli.File, io.File)> }

pub fn Inputs.new() -> Inputs { Inputs { opened: [] } }

pub fn Inputs.read(edit self, input: cli.File) -> List<u8> {
  file = io.open(input.path())
  bytes = file.read_all()

  // A pipe has nothing left to lose, and if it stayed open it could swallow the next job's image.
  if file.stat().kind is :file { @opened.push((input, file)) }
  bytes
}

pub fn Inputs.read_text(edit self, input: cli.File) -> Text {
  @read(input).into_text() else fail io.error(input.path(), :not_utf8)
}

// Names the input that was read from this file, or whose path leads to it now.
pub fn Inputs.name_of(self, other: io.Stat) -> Text? {
  for (input, file) in @opened {
    if file.stat().is_same_file(other)
        or (io.stat(input.path()) is some(now) and now.is_same_file(other)) {
      return input.text()
    }
  }

  none
}
