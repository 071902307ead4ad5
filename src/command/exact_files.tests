// Two jobs whose five files are pinned byte for byte. Other tests say whether the files are right,
// and these say whether a change has altered them at all.
import codec
import sha256
import server/scenarios { run_command, write_file }
import ../main { printed, saved_files, with_tool }

// The first 16 digits of each file's SHA-256.
fn checksums() -> List<Text> {
  saved_files().map(file => codec.hex(sha256.sha256(file else panic("it wasn't saved"))[..8]))
}

test "a plain 16-bit image, on a sheet at a dpi that isn't whole" with scenarios {
  with_tool(() => {
    write_file("deep.ppm", "P3 # from a scanner\n2 1\n65535\n65535 0 32768  1000 2000 3000\n")
    expect run_command("deep.ppm -o out --dpi 0.75 --ruling 10 --sheet 3x2")
      == printed("film 3x2 in, image 2.667x1.334 in")
    expect checksums() == [
      "1b62bd520af56c80", "acb7bd05f7226b9b", "86997e7b66512233", "0549c2d30b14177a",
      "f829c68e8782cb21",
    ]
  })
}

test "a raw image, with marks and a curve in every form of line" with scenarios {
  with_tool(() => {
    write_file("raw.ppm", "P6 2 1 255\nAbzzbA")
    write_file("press.txt", "# plate, paper\r75%, 88%\r25\t38.257 # quarter tone\r50 68\r")
    options = "--dpi 1 --ruling 10 --marks --dot-gain press.txt --black-angle -400"
    expect run_command("raw.ppm -o out {options}") == printed("film 6x3 in, image 2x1 in")
    expect checksums() == [
      "b1792aef9eb39c55", "c9222a49da6505b8", "17d71e00502473a8", "6c11e9ee11664f68",
      "7a7ca62b6cff3f9f",
    ]
  })
}
