// What --marks and --sheet add, and the line that gives the sizes.
import server/scenarios { CommandResult, run_command, start_command, write_file }
import ../main {
  card, has_whole_job, ink_names, marks_and_image, plate_text, printed, refusal, white_image,
  with_tool,
}

// Runs a job on a 3 by 2 inch card.
fn run_card(options: Str) -> CommandResult {
  write_file("card.ppm", card)
  run_command("card.ppm -o out --dpi 1 --ruling 20 {options}")
}

test "a sheet has to hold the image, which isn't turned to fit" with scenarios {
  with_tool(() => {
    expect run_card("--sheet 2x3") == refusal("the sheet is too small: this job needs 3x2 inches")
    expect run_card("--sheet 3x2") == printed("film 3x2 in, image 3x2 in")
  })
}

test "marks work alone or on a sheet" with scenarios {
  with_tool(() => {
    expect run_card("--marks") == printed("film 6x4 in, image 3x2 in")
    expect plate_text("cyan").contains(`width="6in" height="4in"`)
    expect plate_text("cyan").count(`r="125" fill="none" stroke="black" stroke-width="15"`) == 4

    expect run_card("--marks --sheet 19x3.999")
      == refusal("the sheet is too small: this job needs 6x4 inches")

    write_file("press.txt", "25 38\n50 68\n75 88\n")
    expect run_card("--sheet 8.50x11 --marks --dot-gain press.txt --cyan-angle 22.5")
      == printed("film 8.5x11 in, image 3x2 in")
    expect plate_text("cyan").contains(">cyan 20 lpi 22.5 deg</text>")
    expect plate_text("magenta").contains(">magenta 20 lpi 75 deg</text>")
  })
}

test "a blank image still gets its marks" with scenarios {
  with_tool(() => {
    write_file("white.ppm", white_image(13, 1))
    expect run_command("white.ppm -o out --dpi 3 --marks")
      == printed("film 6.334x2.334 in, image 4.334x0.334 in")
    saved = plate_text(each(ink_names))
    expect saved.count(`r="125"`) == 4
    expect saved.count(`clip-path="url(#square`) == 8
    expect saved.count("</text>") == 1
  })
}

test "marks allow a ruling of 300, and a sheet alone allows more" with scenarios {
  with_tool(() => {
    write_file("bar.ppm", "P3 1 11 1\n" + "0 0 0\n".repeat(11))
    expect run_command("bar.ppm -o out --dpi 10 --ruling 300 --marks --sheet 6x3.1")
      == printed("film 6x3.1 in, image 0.1x1.1 in")
    expect run_command("in.ppm -o out --ruling 301 --sheet 1x1")
      == printed("film 1x1 in, image 0.004x0.004 in")
  })
}

test "a curve changes the image, and never the strip" with scenarios {
  with_tool(() => {
    expect run_card("--marks").exit_code == 0
    (marks, image) = marks_and_image("magenta")
    expect run_card("--marks --dot-gain press.txt").exit_code == 0
    expect marks_and_image("magenta").0 == marks
    expect marks_and_image("magenta").1 != image
  })
}

test "a job that isn't saved prints no sizes" with scenarios {
  with_tool(() => {
    outcome = run_command("in.ppm -o press.txt --sheet 13x19")
    expect outcome.exit_code == 1
    expect outcome.stdout == ""
  })
}

test "a job is kept if nobody is left to read its sizes" with scenarios {
  with_tool(() => {
    process = start_command("in.ppm -o out --marks", has_piped_output: true)
    process.close_output()
    expect process.wait_for_exit(1m) == 1
    expect process.stderr().contains("the job was saved, but its sizes couldn't be printed")
    expect has_whole_job("out")
  })
}
