// What the tests in command/ share. They run the real main on a simulated machine, and each file
// there has one subject.
import server/scenarios { CommandResult, read_file, read_file_bytes }

// Runs a test's commands on a machine that has a one-pixel brown image and a press's curve.
pub fn with_tool(scene: fn()) {
  scenarios.run(
    main,
    autostart: false,
    files: [("in.ppm", "P3 1 1 10\n5 3 0\n"), ("press.txt", "# plate paper\n25 50\n")],
    scene,
  )
}

// Six colors, which are 3 by 2 inches at `--dpi 1`.
pub const card = "P3 3 2 255  230 60 40  250 200 60  60 160 90  40 90 200  130 80 50  128 128 128"

pub fn white_image(width: Int, height: Int) -> Text {
  "P3 {width} {height} 1\n" + "1 1 1\n".repeat(width * height)
}

// These two jobs differ in every file.
pub const first_job = "in.ppm -o out"
pub const second_job = "in.ppm -o out --ruling 60 --gray-replacement 0"

pub fn refusal(message: Str) -> CommandResult {
  CommandResult { exit_code: 2, stderr: "halftone: {message}\n" }
}

pub fn printed(line: Str) -> CommandResult { CommandResult { stdout: "{line}\n" } }

pub const ink_names: List<Text> = ["cyan", "magenta", "yellow", "black"]

pub type JobFiles = List<List<u8>?>

pub const no_files: JobFiles = [none, none, none, none, none]

pub fn saved_files(folder: Str = "out") -> JobFiles {
  names = ink_names.map(ink => "{ink}.svg") + ["preview.ppm"]
  names.map(name => read_file_bytes("{folder}/{name}"))
}

pub fn has_whole_job(folder: Str) -> Bool { saved_files(folder).all(file => file is not none) }

pub fn plate_text(ink: Str) -> Text { read_file("out/{ink}.svg") else panic("{ink} wasn't saved") }

pub data Circle { x: F64, y: F64, radius: F64 }

pub fn circles(ink: Str) -> List<Circle> {
  plate_text(ink).lines().filter(line => line.starts_with("<circle")).map(line => {
    Circle { x: number_at(line, "cx"), y: number_at(line, "cy"), radius: number_at(line, "r") }
  })
}

fn number_at(line: Str, attribute: Str) -> F64 {
  (_, some(after)) = line.cut_text(" {attribute}=\"") else panic("a circle has no {attribute}")
  after.cut('"').0.to_float() else panic("{attribute} isn't a number")
}

// The radius of each plate's one dot, or none if it's bare.
pub fn radii() -> List<F64?> { ink_names.map(ink => circles(ink).first()?.radius) }

// A film's text before its image, which has the marks, and from there on.
pub fn marks_and_image(ink: Str) -> (Text, Text) {
  saved = plate_text(ink)
  (marks, some(image)) = saved.cut_text(`<clipPath id="image">`) else panic("{ink} has no image")
  (marks, image)
}
