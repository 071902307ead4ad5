// Saves a job's plates and its preview in a folder.
import io
import ./failure { Failure }
import ./file_names { plate_name, preview_name }
import ./film { Film }
import ./inputs { Inputs }
import ./job_size
import ./plate { Plate }
import ./preview { Canvas }
import ./svg

// A missing plate gets noticed, but one that's left from another job could go to press. So runs
// take turns, and all of the last job's files are removed before any of this one's is saved.
pub fn save(path: Path, plates: [Plate], film: Film?, canvas: Canvas, inputs: Inputs) {
  proved require every plate in plates { job_size.measure(plate.job).may_be_made() }

  // It's too late to refuse a job, since the folder may have been made.
  claim never fails Failure.bad_input(_)

  // The path may lead somewhere else at any moment, so all changes go through one open folder.
  claim io.Folder.open_or_create.calls.size <= 1
  claim before io.Folder.lock(locked, _, _) {
    any io.Folder.open_or_create(_) returned opened { opened == locked }
  }

  claim never uses files except [
    files.read,
    io.Folder.open_or_create,
    io.Folder.lock,
    io.Folder.remove,
    io.Folder.save_with,
  ]

  // The inputs are looked for in that same folder, once no other run can change it.
  claim before Inputs.check_in_turn(_, checked) { io.Folder.lock(checked) returned _ }
  claim before io.Folder.remove(changed, _, _) {
    io.Folder.lock(changed) returned _ and Inputs.check_in_turn(inputs, changed) returned _
  }

  claim before io.Folder.save_with(changed, _, _, _, _) {
    io.Folder.lock(changed) returned _
      and every name in file_names.all() { io.Folder.remove(changed, name, true) returned _ }
  }

  claim if succeeds {
    any io.Folder.open_or_create(_) returned opened {
      io.Folder.save_with(opened, preview_name) returned _ and every plate in plates {
        io.Folder.save_with(opened, plate_name(plate.ink)) returned _
      }
    }
  }

  // The films register, since they're all drawn on the same one.
  claim before svg.write(_, drawn_on, _) { identical(drawn_on, film) }

  // So `file_names.all` can't leave out a file that a job saves.
  claim before io.Folder.save_with(changed, saved, _, _, _) {
    io.Folder.remove(changed, saved, true) returned _
  }

  folder = io.Folder.open_or_create(path)
  _lock = folder.lock()

  // A folder that was set aside while this run waited has a job that someone means to keep.
  if not leads_to(path, folder) {
    fail Failure.not_saved("{path}: it was moved before this job's turn came")
  }

  inputs.check_in_turn(folder)
  for name in file_names.all() { folder.remove(name) }

  for i, plate in plates {
    invariant every done in 0..i {
      io.Folder.save_with(folder, plate_name(plates[done].ink)) returned _
    }

    folder.save_with(plate_name(plate.ink), add => svg.write(plate, film, add))
  }

  folder.save_with(preview_name, add => preview.write(canvas, plates, add))
}

fn leads_to(path: Path, folder: io.Folder) -> Bool {
  io.stat(path) is some(now) and folder.stat() is some(opened) and now.is_same_file(opened)
}
