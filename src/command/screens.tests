// The angle and the ruling of each plate's screen.
import vectors { vec2 }
import server/scenarios { CommandResult, run_command, write_file }
import ../main { circles, ink_names, plate_text, with_tool }

test "each plate has its own angle" with scenarios {
  with_tool(() => {
    angles = "--cyan-angle 1 --magenta-angle -2 --yellow-angle 3.5 --black-angle 400"
    expect run_command("in.ppm -o out --ruling 62.5 {angles}") == CommandResult {}
    expect plate_text("cyan").contains("cyan plate, 62.5 lines per inch at 1 degrees")
    expect plate_text("magenta").contains("at -2 degrees")
    expect plate_text("yellow").contains("at 3.5 degrees")
    expect plate_text("black").contains("at 400 degrees")
  })
}

// Measures a saved screen as a printer would: the direction from the middle dot to its nearest
// neighbor, from 0 to 90 degrees counterclockwise, and the distance to it.
fn measured_screen(ink: Str, middle: F64) -> (F64, F64) {
  offsets = circles(ink).map(circle => vec2(circle.x - middle, middle - circle.y))
  neighbor = offsets.filter(at => at.x > 0.0 and at.y >= 0.0).min_by(at => at.length())
    else panic("{ink} has too few dots")
  (neighbor.y.atan2(neighbor.x).to_degrees(), neighbor.length())
}

// Runs a job with the default screens, on a gray that takes all four inks.
fn default_screens() -> List<(F64, F64)> {
  write_file("gray.ppm", "P3 21 21 2 " + "1 ".repeat(3 * 21 * 21))
  expect run_command("gray.ppm -o out --gray-replacement 0.5") == CommandResult {}
  ink_names.map(ink => measured_screen(ink, 10.5))
}

test "the default screens are at 15, 75, 0 and 45 degrees, and 45 lines per inch" with scenarios {
  with_tool(() => {
    for i, (angle, pitch) in default_screens() {
      expect angle.is_near([15.0, 75.0, 0.0, 45.0][i], 0.01)
      expect pitch.is_near(300.0 / 45.0, 0.001)
    }

    expect plate_text("cyan").contains(`width="0.07in" height="0.07in"`)
  })
}

test "the default screens are far enough apart to avoid moiré" with scenarios {
  with_tool(() => {
    screens = default_screens()
    yellow = 2
    for a in 0..4 {
      for b in 0..a {
        // A square grid repeats every 90 degrees, which leaves 30 between three strong inks.
        // Yellow is faint enough to fit between two of them.
        turn = (screens[a].0 - screens[b].0).abs()
        expect min(turn, 90.0 - turn) > if a == yellow or b == yellow { 14.99 } else { 29.99 }
      }
    }
  })
}
