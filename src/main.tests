// These tests run the real main on a simulated machine.
import sim
import server/scenarios {
  CommandResult, check_concurrent, main_host, start_command, wait, read_file, read_file_bytes,
  run_command, write_file,
}

// Runs a test's commands on a machine that has a one-pixel brown image and a press's curve.
pub fn with_tool(scene: fn()) {
  scenarios.run(
    main,
    autostart: false,
    files: [("in.ppm", "P3 1 1 10\n5 3 0\n"), ("press.txt", "# plate paper\n25 50\n")],
    scene,
  )
}

// Six colors, which are 3 by 2 inches at `--dpi 1`.
pub const card = "P3 3 2 255  230 60 40  250 200 60  60 160 90  40 90 200  130 80 50  128 128 128"

pub fn white_image(width: Int, height: Int) -> Text {
  "P3 {width} {height} 1\n" + "1 1 1\n".repeat(width * height)
}

// These two jobs differ in every file.
pub const first_job = "in.ppm -o out"
pub const second_job = "in.ppm -o out --ruling 60 --gray-replacement 0"

pub fn refusal(message: Str) -> CommandResult {
  CommandResult { exit_code: 2, stderr: "halftone: {message}\n" }
}

pub fn printed(line: Str) -> CommandResult { CommandResult { stdout: "{line}\n" } }

pub const ink_names: List<Text> = ["cyan", "magenta", "yellow", "black"]

pub type JobFiles = List<List<u8>?>

pub const no_files: JobFiles = [none, none, none, none, none]

pub fn saved_files(folder: Str = "out") -> JobFiles {
  names = ink_names.map(ink => "{ink}.svg") + ["preview.ppm"]
  names.map(name => read_file_bytes("{folder}/{name}"))
}

pub fn has_whole_job(folder: Str) -> Bool { saved_files(folder).all(file => file is not none) }

pub fn plate_text(ink: Str) -> Text { read_file("out/{ink}.svg") else panic("{ink} wasn't saved") }

pub data Circle { x: F64, y: F64, radius: F64 }

pub fn circles(ink: Str) -> List<Circle> {
  plate_text(ink).lines().filter(line => line.starts_with("<circle")).map(line => {
    Circle { x: number_at(line, "cx"), y: number_at(line, "cy"), radius: number_at(line, "r") }
  })
}

fn number_at(line: Str, attribute: Str) -> F64 {
  (_, some(after)) = line.cut_text(" {attribute}=\"") else panic("a circle has no {attribute}")
  after.cut('"').0.to_float() else panic("{attribute} isn't a number")
}

// The radius of each plate's one dot, or none if it's bare.
pub fn radii() -> List<F64?> { ink_names.map(ink => circles(ink).first()?.radius) }

// A film's text before its image, which has the marks, and from there on.
pub fn marks_and_image(ink: Str) -> (Text, Text) {
  saved = plate_text(ink)
  (marks, some(image)) = saved.cut_text(`<clipPath id="image">`) else panic("{ink} has no image")
  (marks, image)
}

test "bad input is refused, and nothing is saved" with scenarios {
  with_tool(() => {
    write_file("falls.txt", "40 60\n50 55\n")
    expect run_command("x.ppm -o out") == refusal("x.ppm: no such file or folder")
    expect run_command("press.txt -o out")
      == refusal("press.txt: it isn't a PPM image, which starts with P3 or P6")
    expect run_command("in.ppm -o out --dot-gain falls.txt")
      == refusal("falls.txt: 50% prints lighter than a smaller dot does")
    write_file("wide.ppm", "P3 40 1 1 " + "0 ".repeat(120))
    expect run_command("wide.ppm -o out --dpi 0.01 --ruling 100000") == refusal(
      "the job is too large: at this --dpi and --ruling it's 4000 by 100 inches, and over "
        + "10,000 cells on a side or 25,000,000 in all"
    )
    expect read_file("out/cyan.svg") is none
  })
}

test "a number that's out of range is refused by its option's name" with scenarios {
  with_tool(() => {
    option = each(
      "--ruling 0",
      "--dpi -3",
      "--gray-replacement 1.01",
      "--cyan-angle nan",
      "--sheet 201x19",
      "--sheet -13x19",
      "--sheet 13",
      "--min-dot 50.01",
      "--min-dot 5.125",
      "--min-dot -1",
      "--max-dot 49.99",
      "--max-dot 100.01",
      "--max-dot 99999999999999999999",
    )

    outcome = run_command("in.ppm -o out {option}")
    expect outcome.exit_code == 2
    expect outcome.stderr.contains(option.cut(' ').0)
  })
}

test "a folder that can't be made ends the run with 1" with scenarios {
  with_tool(() => { expect run_command("in.ppm -o press.txt").exit_code == 1 })
}

test "an input is never replaced" with scenarios {
  with_tool(() => {
    expect run_command("in.ppm -o out") == CommandResult {}
    write_file("out/black.svg", "50 70")
    expect run_command("out/preview.ppm -o out")
      == refusal("out/preview.ppm: saving in --out would replace it")
    expect run_command("in.ppm -o out --dot-gain out/black.svg")
      == refusal("out/black.svg: saving in --out would replace it")
    expect read_file("out/black.svg") == "50 70"
  })
}

test "two jobs at once in one folder act as if one ran after the other" with scenarios {
  with_tool(() => check_concurrent(first_job, second_job))
}

fn is_part_of(files: [List<u8>?], job: [List<u8>?]) -> Bool {
  every i, file in files { file is none or file == job[i] }
}

// The arguments of a job with one fault, and a part of the message that it should get.
const bad_jobs: List<(Text, Text)> = [
  ("missing.ppm", "missing.ppm: no such file"),
  ("press.txt", "it isn't a PPM image"),
  ("short.ppm", "it ends before its last pixel"),
  ("bright.ppm", "a sample isn't a whole number"),
  ("long.ppm", "it has more data after its last pixel"),
  ("in.ppm --dot-gain missing.txt", "missing.txt: no such file"),
  ("in.ppm --dot-gain binary.txt", "UTF-8"),
  ("in.ppm --dot-gain in.ppm", "line 1: expected two percentages"),
  ("in.ppm --dot-gain fractions.txt", "no measurement above 1%"),
  ("in.ppm --dot-gain falls.txt", "prints lighter than a smaller dot"),
  ("in.ppm --dot-gain light.txt", "light.txt: 25% measured under 5%"),
  ("in.ppm --dpi 0", "--dpi"),
  ("wide.ppm --dpi 0.01 --ruling 100000", "too large"),
  ("card.ppm --dpi 0.01 --ruling 100000", "too large"),
  ("tall.ppm --dpi 1 --ruling 20", "too large"),
  ("in.ppm --dpi 1 --ruling 5001", "too large"),
  ("in.ppm --dpi 1 --ruling 5001 --sheet 1x1", "too large"),
  ("tall.ppm --dpi 1 --ruling 20 --sheet 13x19", "too large"),
  ("card.ppm --dpi 1 --sheet 2x3", "too small"),
  ("card.ppm --dpi 1 --marks --sheet 19x3.999", "6x4"),
  ("card.ppm --ruling 300.5 --marks", "with --marks, --ruling can't be over 300"),
  ("in.ppm --sheet 13x19.0000", "--sheet"),
  ("in.ppm --min-dot 85", "--min-dot: has to be from 0 to 50"),
  ("in.ppm --max-dot 0.85", "--max-dot: has to be from 50 to 100"),
  ("in.ppm --max-dot 85%", "--max-dot has to be a percentage"),
  ("out/preview.ppm", "saving in --out would replace it"),
]

test "bad input leaves an earlier job as it was" with scenarios {
  with_tool(() => {
    write_file("short.ppm", "P6 2 1 255 abcde")
    write_file("bright.ppm", "P3 2 1 7  0 0 0  0 0 8")
    write_file("long.ppm", "P3 1 1 7  0 0 0  0")
    write_file("wide.ppm", "P3 40 1 1 " + "0 ".repeat(120))
    write_file("card.ppm", white_image(3, 2))
    write_file("tall.ppm", white_image(1, 501))
    write_file("binary.txt", concat(["50 70 #", [0xff]]))
    write_file("fractions.txt", "0.5 0.68")
    write_file("light.txt", "50 45\n25 4.99\n")
    write_file("falls.txt", "40 60\n50 55\n")
    expect run_command(first_job) == CommandResult {}
    first = saved_files()
    expect has_whole_job("out")

    for (arguments, reason) in bad_jobs {
      outcome = run_command("{arguments} -o out --gray-replacement 0")
      expect outcome.exit_code == 2
      expect outcome.stderr.contains(reason)
      expect saved_files() == first
    }
  })
}

test "a job leaves the folder's other files alone" with scenarios {
  with_tool(() => {
    expect run_command(first_job) == CommandResult {}
    write_file("out/logo.svg", "<svg/>")
    expect run_command(second_job) == CommandResult {}
    expect read_file("out/logo.svg") == "<svg/>"
  })
}

test "whatever fails, the folder has whole files from just one job" with scenarios {
  with_tool(() => {
    expect run_command(second_job) == CommandResult {}
    second = saved_files()
    expect run_command(first_job) == CommandResult {}
    first = saved_files()
    expect every i, file in first { file is not none and file != second[i] }

    outcome = simulate(() => run_command(second_job))
    left = saved_files()
    expect is_part_of(left, first) or is_part_of(left, second)
    if outcome.exit_code == 0 { expect left == second }
  })
}

test "a job that's too large doesn't cost the folder its last job" with scenarios {
  with_tool(() => {
    expect run_command(first_job) == CommandResult {}
    first = saved_files()

    // A cell is six pixels, so this is a sixth of a cell too long.
    write_file("long.ppm", white_image(60_001, 1))
    outcome = run_command("long.ppm -o out --dpi 270")
    expect outcome.exit_code == 2
    expect outcome.stderr.contains("too large")
    expect saved_files() == first
  })
}

test "a folder's path may end in /." with scenarios {
  with_tool(() => {
    write_file("a.ppm", "P3 1 1 255  60 90 120\n")
    write_file("plates/notes.txt", "keep me\n")
    write_file("taken", "a file, not a folder\n")
    expect run_command("a.ppm --out plates/. --dpi 1 --ruling 20") == CommandResult {}
    expect has_whole_job("plates")

    expect run_command("plates/preview.ppm --out plates/. --dpi 120")
      == refusal("plates/preview.ppm: saving in --out would replace it")
    expect run_command("plates/preview.ppm --out new/deep/. --dpi 60 --marks")
      == printed("film 6x4 in, image 2x2 in")
    expect has_whole_job("new/deep")

    expect run_command("a.ppm --out ./. --dpi 1 --ruling 20 --sheet 8.5x11")
      == printed("film 8.5x11 in, image 1x1 in")
    expect has_whole_job(".")

    expect run_command("a.ppm --out plates/.//. --dpi 1 --ruling 20") == CommandResult {}
    expect has_whole_job("plates")
    expect read_file("plates/notes.txt") == "keep me\n"

    expect run_command("a.ppm --out taken/. --dpi 1 --ruling 20")
      == CommandResult { exit_code: 1, stderr: "halftone: taken/.: it isn't a folder\n" }
  })
}

test "however its path is spelled, a folder gets the job and keeps an input" with scenarios {
  with_tool(() => {
    expect run_command("in.ppm -o plain") == CommandResult {}
    if each(false, true) { write_file("jobs/out/notes.txt", "") }

    start = each("", "./", "/here/", "plain/../")
    folder = "{start}jobs{each("/", "/./")}out{each("", "/", "/.")}{each("", "/", "/.")}"
    expect run_command("in.ppm -o {folder}") == CommandResult {}
    expect saved_files("jobs/out") == saved_files("plain")

    expect run_command("jobs/out/preview.ppm -o {folder} --ruling 60")
      == refusal("jobs/out/preview.ppm: saving in --out would replace it")
    expect saved_files("jobs/out") == saved_files("plain")
  })
}
