// Jobs that are refused, with an exit code of 2.
import io
import server/scenarios { CommandResult, main_host, run_command, write_file }
import ../main { first_job, has_whole_job, refusal, saved_files, white_image, with_tool }

fn write_bad_inputs() {
  write_file("short.ppm", "P6 2 1 255 abcde")
  write_file("short_plain.ppm", "P3 2 1 255  60 90 120\n")
  write_file("windows.ppm", "P6\r\n1 1\r\n255\r\nabc")
  write_file("bright.ppm", "P3 2 1 7  0 0 0  0 0 8")
  write_file("extra.ppm", "P3 1 1 7  0 0 0  0")
  write_file("card.ppm", white_image(3, 2))
  write_file("wide.ppm", "P3 40 1 1 " + "0 ".repeat(120))
  write_file("tall.ppm", white_image(1, 501))
  write_file("banner.ppm", white_image(60_001, 1))
  write_file("binary.txt", concat(["50 70 #", [0xff]]))
  write_file("fractions.txt", "0.5 0.68")
  write_file("light.txt", "50 45\n25 4.99\n")
  write_file("falls.txt", "40 60\n50 55\n")
  write_file("dips.txt", "40 60\n52.5 59\n")
}

fn not_a_percentage(option: Str) -> Text {
  "{option} has to be a percentage: a plain number with at most two decimals (see --help)"
}

fn too_large(inches: Str) -> Text {
  "the job is too large: at this --dpi and --ruling it's {inches} inches, and over 10,000 cells on "
    + "a side or 25,000,000 in all"
}

// The arguments of a job with a fault, and the message that it should get.
const bad_jobs: List<(Text, Text)> = [
  // Images
  ("missing.ppm", "missing.ppm: no such file or folder"),
  ("press.txt", "press.txt: it isn't a PPM image, which starts with P3 or P6"),
  ("short.ppm", "short.ppm: it ends before its last pixel"),
  (
    "windows.ppm",
    "windows.ppm: it's unclear where its pixels start: put just one blank before them, "
      + "and none after",
  ),
  ("bright.ppm", "bright.ppm: a sample isn't a whole number from 0 to the image's maximum value"),
  ("extra.ppm", "extra.ppm: it has more data after its last pixel"),

  // Curves
  ("in.ppm --dot-gain missing.txt", "missing.txt: no such file or folder"),
  ("in.ppm --dot-gain binary.txt", "binary.txt: it isn't UTF-8 text"),
  (
    "in.ppm --dot-gain in.ppm",
    "in.ppm: line 1: expected two percentages from 0 to 100, as in 50 68",
  ),
  (
    "in.ppm --dot-gain fractions.txt",
    "fractions.txt: it has no measurement above 1%: write percentages, as in 50 68",
  ),
  ("in.ppm --dot-gain falls.txt", "falls.txt: 50% prints lighter than a smaller dot does"),
  ("in.ppm --dot-gain dips.txt", "dips.txt: 52.5% prints lighter than a smaller dot does"),
  (
    "in.ppm --dot-gain light.txt",
    "light.txt: 25% measured under 5%: write percentages, as in 50 68",
  ),

  // Options
  ("in.ppm --dpi 0", "--dpi: has to be from 0.01 to 100000 (see --help)"),
  ("in.ppm --min-dot 85", "--min-dot: has to be from 0 to 50 (see --help)"),
  ("in.ppm --max-dot 0.85", "--max-dot: has to be from 50 to 100 (see --help)"),
  ("in.ppm --min-dot 5%", not_a_percentage("--min-dot")),
  ("in.ppm --max-dot 85%", not_a_percentage("--max-dot")),
  (
    "in.ppm --sheet 13x19.0000",
    "--sheet has to be like 13x19: two plain numbers from 1 to 200, with at most three decimals "
      + "(see --help)",
  ),

  // Sizes. The banner's cells are six pixels, so it's a sixth of a cell too long.
  ("wide.ppm --dpi 0.01 --ruling 100000", too_large("4000 by 100")),
  ("card.ppm --dpi 0.01 --ruling 100000", too_large("300 by 200")),
  ("tall.ppm --dpi 1 --ruling 20", too_large("1 by 501")),
  ("in.ppm --dpi 1 --ruling 5001", too_large("1 by 1")),
  ("banner.ppm --dpi 270", too_large("222.225926 by 0.003704")),

  // Marks and sheets
  ("card.ppm --dpi 1 --sheet 2x3", "the sheet is too small: this job needs 3x2 inches"),
  (
    "card.ppm --dpi 1 --marks --sheet 19x3.999",
    "the sheet is too small: this job needs 6x4 inches",
  ),
  ("card.ppm --ruling 300.5 --marks", "with --marks, --ruling can't be over 300"),

  // Of several faults, the image's is reported first, and then the job's size.
  (
    "short_plain.ppm --dpi 1 --ruling 5001 --marks --sheet 1x1",
    "short_plain.ppm: it ends before its last pixel",
  ),
  ("in.ppm --dpi 1 --ruling 5001 --marks --sheet 1x1", too_large("1 by 1")),
  ("in.ppm --dpi 1 --ruling 5001 --sheet 1x1", too_large("1 by 1")),
  ("tall.ppm --dpi 1 --ruling 20 --sheet 13x19", too_large("1 by 501")),
]

test "a bad job is refused, and makes no folder" with scenarios {
  with_tool(() => {
    write_bad_inputs()
    for (arguments, message) in bad_jobs {
      expect run_command("{arguments} -o out") == refusal(message)
      expect not main_host().run_function(() => io.exists("out"))
    }
  })
}

test "a bad job leaves an earlier job as it was" with scenarios {
  with_tool(() => {
    write_bad_inputs()
    expect run_command(first_job) == CommandResult {}
    expect has_whole_job("out")
    first = saved_files()

    for (arguments, message) in bad_jobs {
      expect run_command("{arguments} -o out --gray-replacement 0") == refusal(message)
      expect saved_files() == first
    }
  })
}

test "a number that's out of range is refused by its option's name" with scenarios {
  with_tool(() => {
    option = each(
      "--ruling 0",
      "--dpi -3",
      "--gray-replacement 1.01",
      "--cyan-angle nan",
      "--sheet 201x19",
      "--sheet -13x19",
      "--sheet 13",
      "--min-dot 50.01",
      "--min-dot 5.125",
      "--min-dot -1",
      "--max-dot 49.99",
      "--max-dot 100.01",
      "--max-dot 99999999999999999999",
    )

    outcome = run_command("in.ppm -o out {option}")
    expect outcome.exit_code == 2
    expect outcome.stderr.contains(option.cut(' ').0)
  })
}
