// Saves a job's plates and its preview in a folder.
import io
import ./film { Film }
import ./inks { Ink }
import ./job_size
import ./plate { Plate }
import ./preview { Canvas }
import ./svg

const preview_name = "preview.ppm"

fn plate_name(ink: Ink) -> Text { "{ink.name}.svg" }

fn file_names() -> List<Text> { Ink.all.map(plate_name) + [preview_name] }

fn path_in(folder: Path, name: Str) -> Path { "{folder}/{name}" }

pub fn would_replace(folder: Path, file: Path) -> Bool {
  claim never uses files except [files.read]

  file_names().any(name => io.is_same_file(path_in(folder, name), file))
}

// A missing plate gets noticed, but one that's left from another job could go to press. So runs
// take turns, and all of the last job's files are removed before any of this one's is saved.
pub fn save(folder: Path, plates: [Plate], film: Film?, canvas: Canvas) {
  proved require every plate in plates { job_size.measure(plate.job).may_be_made() }

  claim before io.remove(_, _) { io.Folder.lock returned _ }
  claim before io.save_with(_, _, _) {
    io.Folder.lock returned _
      and every name in file_names() { io.remove(path_in(folder, name), true) returned _ }
  }

  // The films register, since they're all drawn on the same one.
  claim before svg.write(_, drawn_on, _) { identical(drawn_on, film) }

  // So `file_names` can't leave out a file that a job saves.
  claim before io.save_with(saved, _, _) { io.remove(saved, true) returned _ }

  _lock = io.Folder.open_or_create(folder).lock()
  for name in file_names() { io.remove(path_in(folder, name)) }

  for plate in plates {
    io.save_with(path_in(folder, plate_name(plate.ink)), add => svg.write(plate, film, add))
  }

  io.save_with(path_in(folder, preview_name), add => preview.write(canvas, plates, add))
}
