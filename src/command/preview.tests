// The preview's file and its size.
import server/scenarios { CommandResult, read_file_bytes, run_command, write_file }
import ../main { with_tool }

test "the preview is saved beside the plates" with scenarios {
  with_tool(() => {
    write_file("red.ppm", "P3 1 1 1  1 0 0")
    expect run_command("red.ppm -o out") == CommandResult {}
    expect read_file_bytes("out/preview.ppm") == concat(["P6\n1 1\n255\n", [236, 0, 0]])
  })
}

test "a preview whose cells are just six pixels across isn't enlarged further" with scenarios {
  with_tool(() => {
    write_file("gray.ppm", "P3 1 1 255 230 230 230\n")
    expect run_command("gray.ppm -o out --dpi 1 --ruling 161") == CommandResult {}
    saved = read_file_bytes("out/preview.ppm") else panic("it wasn't saved")
    expect saved[..11].utf8() == "P6\n966 966\n"
  })
}
