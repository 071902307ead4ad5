// How --min-dot and --max-dot change the plates.
import server/scenarios { CommandResult, run_command, write_file }
import ../main { circles, marks_and_image, plate_text, printed, radii, saved_files, with_tool }

// Runs a job of five cells, whose black is 2, 3, 7, 50 and 97%.
fn run_grays(options: Str) -> CommandResult {
  write_file("grays.ppm", "P3 5 1 100  98 98 98  97 97 97  93 93 93  50 50 50  3 3 3\n")
  run_command("grays.ppm -o out --dpi 1 {options}")
}

// Returns the x and the radius of each dot in black.svg.
fn black_dots(options: Str) -> List<(F64, F64)> {
  expect run_grays("--ruling 1 --black-angle 0 {options}") == CommandResult {}
  circles("black").map(circle => (circle.x, circle.radius))
}

test "dots are held to --min-dot and --max-dot, after compensation" with scenarios {
  with_tool(() => {
    // These are dots of 6, 7, 50 and 85%.
    expect black_dots("--min-dot 6 --max-dot 85")
      == [(1.5, 0.1382), (2.5, 0.1493), (3.5, 0.3989), (4.5, 0.5278)]

    // These are 6, 25 and 85%.
    expect black_dots("--min-dot 6 --max-dot 85 --dot-gain press.txt")
      == [(2.5, 0.1382), (3.5, 0.2821), (4.5, 0.5278)]

    expect black_dots("--min-dot 50 --max-dot 50") == [(3.5, 0.3989), (4.5, 0.3989)]
  })
}

test "the default limits are 0 and 100, which keep every dot" with scenarios {
  with_tool(() => {
    expect black_dots("--min-dot 0 --max-dot 100").size == 5

    // This has the smallest dot and the largest.
    write_file("ends.ppm", "P3 2 1 10000  9999 9999 9999  1 1 1")
    expect run_command("ends.ppm -o out --dpi 45 --black-angle 0") == CommandResult {}
    expect plate_text("black").contains(`r="0.0056"`)
    by_default = saved_files()
    expect run_command("ends.ppm -o out --dpi 45 --black-angle 0 --min-dot 0 --max-dot 100")
      == CommandResult {}
    expect saved_files() == by_default
  })
}

test "--max-dot leaves a solid whole" with scenarios {
  with_tool(() => {
    // The inks are 50, 70, 100 and 0 percent.
    expect run_command("in.ppm -o out --dpi 45 --gray-replacement 0 --max-dot 50")
      == CommandResult {}
    expect radii() == [0.3989, 0.3989, 0.72, none]
  })
}

test "the dot limits change the image, and never the marks or the strip" with scenarios {
  with_tool(() => {
    expect run_grays("--ruling 20 --marks").exit_code == 0
    (marks, image) = marks_and_image("black")

    limits = each("--min-dot 7.25", "--max-dot 85")
    expect run_grays("--ruling 20 {limits} --marks") == printed("film 7x3 in, image 5x1 in")
    expect marks_and_image("black").0 == marks
    expect marks_and_image("black").1 != image
  })
}
