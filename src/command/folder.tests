// What a run leaves in its folder. moves.tests has the cases where something is moved meanwhile.
import server/scenarios { CommandResult, check_concurrent, read_file, run_command, write_file }
import ../main { first_job, has_whole_job, printed, refusal, saved_files, second_job, with_tool }

test "a job leaves the folder's other files alone" with scenarios {
  with_tool(() => {
    expect run_command(first_job) == CommandResult {}
    write_file("out/logo.svg", "<svg/>")
    expect run_command(second_job) == CommandResult {}
    expect read_file("out/logo.svg") == "<svg/>"
  })
}

test "an input is never replaced" with scenarios {
  with_tool(() => {
    expect run_command("in.ppm -o out") == CommandResult {}
    first = saved_files()
    expect run_command("out/preview.ppm -o out --gray-replacement 0")
      == refusal("out/preview.ppm: saving in --out would replace it")
    expect saved_files() == first

    write_file("out/black.svg", "50 70")
    expect run_command("in.ppm -o out --dot-gain out/black.svg")
      == refusal("out/black.svg: saving in --out would replace it")
    expect read_file("out/black.svg") == "50 70"
  })
}

test "a curve that has a plate's name is kept, even in a folder with no job" with scenarios {
  with_tool(() => {
    write_file("out/black.svg", "50 70\n")
    had = saved_files()
    expect run_command("in.ppm -o out --dot-gain out/black.svg")
      == refusal("out/black.svg: saving in --out would replace it")
    expect saved_files() == had
  })
}

test "two jobs at once in one folder act as if one ran after the other" with scenarios {
  with_tool(() => check_concurrent(first_job, second_job))
}

fn is_part_of(files: [List<u8>?], job: [List<u8>?]) -> Bool {
  every i, file in files { file is none or file == job[i] }
}

test "whatever fails, the folder has whole files from just one job" with scenarios {
  with_tool(() => {
    expect run_command(second_job) == CommandResult {}
    second = saved_files()
    expect run_command(first_job) == CommandResult {}
    first = saved_files()
    expect every i, file in first { file is not none and file != second[i] }

    outcome = simulate(() => run_command(second_job))
    left = saved_files()
    expect is_part_of(left, first) or is_part_of(left, second)
    if outcome.exit_code == 0 { expect left == second }
  })
}

test "a folder that can't be made ends the run with 1" with scenarios {
  with_tool(() => { expect run_command("in.ppm -o press.txt").exit_code == 1 })
}

test "a folder's path may end in /." with scenarios {
  with_tool(() => {
    write_file("a.ppm", "P3 1 1 255  60 90 120\n")
    write_file("plates/notes.txt", "keep me\n")
    write_file("taken", "a file, not a folder\n")
    expect run_command("a.ppm --out plates/. --dpi 1 --ruling 20") == CommandResult {}
    expect has_whole_job("plates")

    expect run_command("plates/preview.ppm --out plates/. --dpi 120")
      == refusal("plates/preview.ppm: saving in --out would replace it")
    expect run_command("plates/preview.ppm --out new/deep/. --dpi 60 --marks")
      == printed("film 6x4 in, image 2x2 in")
    expect has_whole_job("new/deep")

    expect run_command("a.ppm --out ./. --dpi 1 --ruling 20 --sheet 8.5x11")
      == printed("film 8.5x11 in, image 1x1 in")
    expect has_whole_job(".")

    expect run_command("a.ppm --out plates/.//. --dpi 1 --ruling 20") == CommandResult {}
    expect has_whole_job("plates")
    expect read_file("plates/notes.txt") == "keep me\n"

    expect run_command("a.ppm --out taken/. --dpi 1 --ruling 20")
      == CommandResult { exit_code: 1, stderr: "halftone: taken/.: it isn't a folder\n" }
  })
}

test "however its path is spelled, a folder gets the job and keeps an input" with scenarios {
  with_tool(() => {
    expect run_command("in.ppm -o plain") == CommandResult {}
    if each(false, true) { write_file("jobs/out/notes.txt", "") }

    start = each("", "./", "/here/", "plain/../")
    folder = "{start}jobs{each("/", "/./")}out{each("", "/", "/.")}{each("", "/", "/.")}"
    expect run_command("in.ppm -o {folder}") == CommandResult {}
    expect saved_files("jobs/out") == saved_files("plain")

    expect run_command("jobs/out/preview.ppm -o {folder} --ruling 60")
      == refusal("jobs/out/preview.ppm: saving in --out would replace it")
    expect saved_files("jobs/out") == saved_files("plain")
  })
}
