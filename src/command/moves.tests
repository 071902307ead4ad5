// Folders, links and inputs that are moved during a run.
import file_details
import io
import sim
import server/scenarios {
  CommandResult, main_host, read_file, run_command, start_command, wait, write_file,
}
import ../main { JobFiles, card, first_job, has_whole_job, no_files, saved_files, with_tool }

fn link(at: Path, target: Path) {
  main_host().run_function(() => file_details.make_symlink(target, at))
}

// A run saves in shop/current, which is a link to shop/job, and done/job has a finished job. These
// are the ways to make that path lead somewhere else.
type Move = set_aside | replace | swap | relink | swap_parent

// Returns where shop/job and done/job are now.
fn make_move(move: Move) -> (Text, Text) {
  match move {
    :set_aside => {
      io.rename("shop/job", "old")
      ("old", "done/job")
    }
    :replace => {
      io.rename("shop/job", "old")
      io.make_folders("shop/job")
      ("old", "done/job")
    }
    :swap => {
      expect io.swap("shop/job", "done/job")
      ("done/job", "shop/job")
    }
    :relink => {
      io.remove("shop/current")
      file_details.make_symlink("../done/job", "shop/current")
      ("shop/job", "done/job")
    }
    :swap_parent => {
      expect io.swap("shop", "done")
      ("done/job", "shop/job")
    }
  }
}

// More than any run in these tests makes.
const file_operations = 150

data MovedRun {
  outcome: CommandResult,
  move: Move?,     // It's none if the run ended first.
  shop_job: Text,  // Where shop/job is now.
  done_job: Text,  // Where done/job is now.
}

// Runs a job in shop/current. The test is repeated with each move before each file operation.
fn run_during_move(arguments: Str) -> MovedRun {
  link("shop/current", "job")
  link("done/current", "job")

  move = each(Move.all)
  operation = each(1..=file_operations)
  (outcome, moved) = sim.pause_at_file_operation(
    operation,
    1m,
    () => run_command("{arguments} -o shop/current"),
    _ => main_host().run_function(() => make_move(move)),
  )

  if operation == file_operations { expect moved is none }

  (shop_job, done_job) = moved else ("shop/job", "done/job")
  MovedRun { outcome, move: moved.map(_ => move), shop_job, done_job }
}

test "whatever is moved, and whenever, a run changes just one folder" with scenarios {
  set_time_limit(120s)
  with_tool(() => {
    expect run_command("in.ppm -o out --ruling 60") == CommandResult {}
    new = saved_files()
    expect run_command("in.ppm -o shop/job") == CommandResult {}
    expect run_command("in.ppm -o done/job --ruling 30") == CommandResult {}
    (earlier, finished) = (saved_files("shop/job"), saved_files("done/job"))

    seen = run_during_move("in.ppm --ruling 60")
    var folders: List<(Text, JobFiles)> = [(seen.shop_job, earlier), (seen.done_job, finished)]
    if seen.move == :replace { folders.push(("shop/job", no_files)) }

    changed = folders.filter(((folder, had)) => saved_files(folder) != had)
    if seen.outcome.exit_code == 0 {
      expect changed.map(((folder, _)) => saved_files(folder)) == [new]
    } else {
      expect seen.move is not none and seen.outcome.exit_code == 1
      expect changed.is_empty()
    }
  })
}

test "whatever is moved, and whenever, a run keeps its image and its curve" with scenarios {
  set_time_limit(120s)
  with_tool(() => {
    (arguments, name, contents) = each(
      ("done/job/preview.ppm", "preview.ppm", card),
      ("in.ppm --dot-gain done/job/black.svg", "black.svg", "50 70"),
    )

    write_file("done/job/{name}", contents)
    write_file("shop/job/notes.txt", "")

    seen = run_during_move(arguments)
    if seen.move is none { expect seen.outcome == CommandResult {} }
    expect read_file("{seen.done_job}/{name}") == contents
  })
}

// Starts a run while another program has its folder, and calls `meanwhile` as it waits.
fn run_after_waiting(
  arguments: Str,
  folder: Path,
  meanwhile: fn() fails io.Error,
) -> CommandResult {
  process = main_host().run_function(() => {
    _lock = io.lock("{folder}/")
    waiting = start_command("{arguments} -o {folder}")
    wait(1s)
    expect waiting.exit_code() is none
    meanwhile()
    waiting
  })

  exit_code = process.wait_for_exit(1m) else panic("its turn never came")
  CommandResult { exit_code, stdout: process.stdout(), stderr: process.stderr() }
}

test "a job that's set aside isn't replaced by a run that was waiting" with scenarios {
  with_tool(() => {
    expect run_command(first_job) == CommandResult {}
    first = saved_files()
    has_new_folder = each(false, true)
    outcome = run_after_waiting("in.ppm --ruling 60", "out", () => {
      io.rename("out", "old")
      if has_new_folder { io.make_folders("out") }
    })

    expect outcome == CommandResult {
      exit_code: 1,
      stderr: "halftone: out: it was moved before this job's turn came\n",
    }

    expect saved_files("old") == first
    expect saved_files() == no_files
  })
}

test "a run that has waited doesn't save over its image or its curve" with scenarios {
  with_tool(() => {
    expect run_command(first_job) == CommandResult {}
    input = each("in.ppm", "press.txt")
    had = read_file(input)
    outcome = run_after_waiting("in.ppm --dot-gain press.txt", "out", () => {
      io.rename("./{input}", "out/black.svg")
    })

    expect read_file("out/black.svg") == had
    expect has_whole_job("out")
    expect outcome == CommandResult {
      exit_code: 1,
      stderr: "halftone: {input}: saving in --out would replace it\n",
    }
  })
}

test "a run doesn't save over a file that its image's path has come to name" with scenarios {
  with_tool(() => {
    expect run_command(first_job) == CommandResult {}
    first = saved_files()
    link("latest.ppm", "in.ppm")
    outcome = run_after_waiting("latest.ppm --ruling 60", "out", () => {
      io.remove("latest.ppm")
      file_details.make_symlink("out/preview.ppm", "latest.ppm")
    })

    expect outcome.exit_code == 1
    expect saved_files() == first
  })
}
