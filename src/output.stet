// Saves a job's plates and its preview in a folder.
import io
import ./inks { Ink }
import ./plate { Plate }
import ./preview { Canvas }
import ./svg

const preview_name = "preview.ppm"

fn plate_name(ink: Ink) -> Text { "{ink.name}.svg" }

fn file_names() -> List<Text> { Ink.all.map(plate_name) + [preview_name] }

pub fn would_replace(folder: Path, file: Path) -> Bool {
  file_names().any(name => io.is_same_file("{folder}/{name}", file))
}

// A missing plate gets noticed, but one that's left from another job could go to press. So runs
// take turns, and all of the last job's files are removed before any of this one's is saved.
pub fn save(folder: Path, plates: [Plate], canvas: Canvas) {
  io.make_folders(folder)
  _lock = io.lock("{folder}/")
  for name in file_names() { io.remove("{folder}/{name}") }

  for plate in plates {
    io.save_with("{folder}/{plate_name(plate.ink)}", add => svg.write(plate, add))
  }

  io.save_with("{folder}/{preview_name}", add => preview.write(canvas, plates, add))
}
