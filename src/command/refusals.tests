// Jobs that are refused, with an exit code of 2.
import server/scenarios { CommandResult, read_file, run_command, write_file }
import ../main { first_job, has_whole_job, refusal, saved_files, white_image, with_tool }

// The arguments of a job with one fault, and a part of the message that it should get.
const bad_jobs: List<(Text, Text)> = [
  ("missing.ppm", "missing.ppm: no such file"),
  ("press.txt", "it isn't a PPM image"),
  ("short.ppm", "it ends before its last pixel"),
  ("bright.ppm", "a sample isn't a whole number"),
  ("long.ppm", "it has more data after its last pixel"),
  ("in.ppm --dot-gain missing.txt", "missing.txt: no such file"),
  ("in.ppm --dot-gain binary.txt", "UTF-8"),
  ("in.ppm --dot-gain in.ppm", "line 1: expected two percentages"),
  ("in.ppm --dot-gain fractions.txt", "no measurement above 1%"),
  ("in.ppm --dot-gain falls.txt", "prints lighter than a smaller dot"),
  ("in.ppm --dot-gain light.txt", "light.txt: 25% measured under 5%"),
  ("in.ppm --dpi 0", "--dpi"),
  ("wide.ppm --dpi 0.01 --ruling 100000", "too large"),
  ("card.ppm --dpi 0.01 --ruling 100000", "too large"),
  ("tall.ppm --dpi 1 --ruling 20", "too large"),
  ("in.ppm --dpi 1 --ruling 5001", "too large"),
  ("in.ppm --dpi 1 --ruling 5001 --sheet 1x1", "too large"),
  ("tall.ppm --dpi 1 --ruling 20 --sheet 13x19", "too large"),
  ("card.ppm --dpi 1 --sheet 2x3", "too small"),
  ("card.ppm --dpi 1 --marks --sheet 19x3.999", "6x4"),
  ("card.ppm --ruling 300.5 --marks", "with --marks, --ruling can't be over 300"),
  ("in.ppm --sheet 13x19.0000", "--sheet"),
  ("in.ppm --min-dot 85", "--min-dot: has to be from 0 to 50"),
  ("in.ppm --max-dot 0.85", "--max-dot: has to be from 50 to 100"),
  ("in.ppm --max-dot 85%", "--max-dot has to be a percentage"),
  ("out/preview.ppm", "saving in --out would replace it"),
]

test "bad input leaves an earlier job as it was" with scenarios {
  with_tool(() => {
    write_file("short.ppm", "P6 2 1 255 abcde")
    write_file("bright.ppm", "P3 2 1 7  0 0 0  0 0 8")
    write_file("long.ppm", "P3 1 1 7  0 0 0  0")
    write_file("wide.ppm", "P3 40 1 1 " + "0 ".repeat(120))
    write_file("card.ppm", white_image(3, 2))
    write_file("tall.ppm", white_image(1, 501))
    write_file("binary.txt", concat(["50 70 #", [0xff]]))
    write_file("fractions.txt", "0.5 0.68")
    write_file("light.txt", "50 45\n25 4.99\n")
    write_file("falls.txt", "40 60\n50 55\n")
    expect run_command(first_job) == CommandResult {}
    first = saved_files()
    expect has_whole_job("out")

    for (arguments, reason) in bad_jobs {
      outcome = run_command("{arguments} -o out --gray-replacement 0")
      expect outcome.exit_code == 2
      expect outcome.stderr.contains(reason)
      expect saved_files() == first
    }
  })
}

test "bad input is refused, and nothing is saved" with scenarios {
  with_tool(() => {
    write_file("falls.txt", "40 60\n50 55\n")
    expect run_command("x.ppm -o out") == refusal("x.ppm: no such file or folder")
    expect run_command("press.txt -o out")
      == refusal("press.txt: it isn't a PPM image, which starts with P3 or P6")
    expect run_command("in.ppm -o out --dot-gain falls.txt")
      == refusal("falls.txt: 50% prints lighter than a smaller dot does")
    write_file("wide.ppm", "P3 40 1 1 " + "0 ".repeat(120))
    expect run_command("wide.ppm -o out --dpi 0.01 --ruling 100000") == refusal(
      "the job is too large: at this --dpi and --ruling it's 4000 by 100 inches, and over "
        + "10,000 cells on a side or 25,000,000 in all"
    )
    expect read_file("out/cyan.svg") is none
  })
}

test "a job that's too large doesn't cost the folder its last job" with scenarios {
  with_tool(() => {
    expect run_command(first_job) == CommandResult {}
    first = saved_files()

    // A cell is six pixels, so this is a sixth of a cell too long.
    write_file("long.ppm", white_image(60_001, 1))
    outcome = run_command("long.ppm -o out --dpi 270")
    expect outcome.exit_code == 2
    expect outcome.stderr.contains("too large")
    expect saved_files() == first
  })
}

test "a number that's out of range is refused by its option's name" with scenarios {
  with_tool(() => {
    option = each(
      "--ruling 0",
      "--dpi -3",
      "--gray-replacement 1.01",
      "--cyan-angle nan",
      "--sheet 201x19",
      "--sheet -13x19",
      "--sheet 13",
      "--min-dot 50.01",
      "--min-dot 5.125",
      "--min-dot -1",
      "--max-dot 49.99",
      "--max-dot 100.01",
      "--max-dot 99999999999999999999",
    )

    outcome = run_command("in.ppm -o out {option}")
    expect outcome.exit_code == 2
    expect outcome.stderr.contains(option.cut(' ').0)
  })
}
