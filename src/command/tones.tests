// How gray replacement and a press's curve size the dots.
import server/scenarios { CommandResult, read_file_bytes, run_command, write_file }
import ../main { card, radii, with_tool }

test "gray replacement and dot gain size the dots" with scenarios {
  with_tool(() => {
    // The inks are 0, 20, 50 and 50 percent.
    expect run_command("in.ppm -o out --dpi 45") == CommandResult {}
    expect radii() == [none, 0.2523, 0.3989, 0.3989]

    // They're 50, 70, 100 and 0 percent, which this press prints from 25, 55, 100 and 0.
    expect run_command("in.ppm -o out --dpi 45 --gray-replacement 0 --dot-gain press.txt")
      == CommandResult {}
    expect radii() == [0.2821, 0.4184, 0.72, none]
  })
}

test "black is only solid if all gray is replaced" with scenarios {
  with_tool(() => {
    write_file("black.ppm", "P3 1 1 1  0 0 0")
    amount = each("0.8", "0.9999", "1")
    expect run_command("black.ppm -o out --dpi 45 --gray-replacement {amount}") == CommandResult {}
    expect (radii()[3] == 0.72) == (amount == "1")
  })
}

// The average sample in the preview of a flat color.
fn lightness(color: Str, gray_replacement: F64) -> Int {
  write_file("flat.ppm", "P3 1 1 255 {color}")
  expect run_command("flat.ppm -o out --dpi 1 --ruling 20 --gray-replacement {gray_replacement}")
    == CommandResult {}
  saved = read_file_bytes("out/preview.ppm") else panic("it wasn't saved")
  samples = saved.last_items(3 * 120 * 120)
  samples.sum(sample => Int(sample)) / samples.size
}

test "less gray replacement darkens navy, but first lightens black and brown" with scenarios {
  with_tool(() => {
    expect [0.0, 0.5, 0.8, 1.0].map(amount => lightness("0 0 128", amount)).is_sorted()

    color = each("0 0 0", "60 30 10")
    expect lightness(color, 0.0) < lightness(color, 1.0) < lightness(color, 0.8)
  })
}

test "a curve may lose its fine dots" with scenarios {
  with_tool(() => {
    write_file("card.ppm", card)
    write_file("mesh.txt", "5 0\n24.99 0\n25 5\n50 45\n")
    expect run_command("card.ppm -o out --dpi 1 --ruling 20 --dot-gain mesh.txt")
      == CommandResult {}
  })
}

test "a curve with fractions in its second column is refused" with scenarios {
  with_tool(() => {
    write_file("gray.ppm", "P3 1 1 255 230 230 230\n")
    write_file("percent.txt", "25 38\n50 68\n75 88\n")
    write_file("fractions.txt", "25 0.38\n50 0.68\n75 0.88\n")

    // This radius is a 6% dot's.
    expect run_command("gray.ppm -o out --dpi 45 --dot-gain percent.txt") == CommandResult {}
    expect radii() == [none, none, none, 0.1433]

    outcome = run_command("gray.ppm -o out --dpi 45 --dot-gain fractions.txt")
    expect radii() == [none, none, none, 0.1433]
    expect outcome.exit_code == 2
    expect outcome.stderr.contains("percentages")
  })
}
