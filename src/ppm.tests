test "a plain image is read in rows from the top" {
  image = decode("P3 # from a scanner\n2 2\n4\n4 0 0  0 4 0\n0 0 4  1 2 3\n")
  expect (image.width, image.height) == (2, 2)
  expect image.color_at(0, 0) == rgb(1, 0, 0)
  expect image.color_at(1, 0) == rgb(0, 1, 0)
  expect image.color_at(0, 1) == rgb(0, 0, 1)
  expect image.color_at(1, 1) == rgb(0.25, 0.5, 0.75)
}

test "raw samples may look like blanks or comments" {
  expect decode("P6\n2 1\n255\n\n #\t\r#").samples == [10, 32, 35, 9, 13, 35]
  expect decode("P6#a\n1#b\r1 255#c\n ab").samples == [32, 97, 98]
  expect decode("P6 1 1 255 ab## the end").samples == [97, 98, 35]
  expect decode("P6 1 1 255 #ab\n").samples == [35, 97, 98]
}

test "a raw image with a Windows line end after its header isn't read a byte early" {
  // Red, and then the usual screen color of black ink, whose last byte looks like a space.
  file = concat(["P6\r\n2 1\r\n255\r\n", [255, 0, 0, 35, 31, 32]])
  expect decode(file) fails :unclear_start
}

test "raw, plain and 16-bit files give the same samples" (pixels: List<[u16; 3]>, is_wide: Bool) {
  max_value: u16 = if is_wide { 65535 } else { 255 }
  samples = (pixels + [[1, 2, 3]]).flat_map(pixel => pixel.map(sample => sample & max_value))
  header = "{samples.size / 3} 1\n{max_value}\n"

  var raw = copy "P6\n{header}".bytes, plain = "P3\n{header}"
  for sample in samples {
    if is_wide { raw.put_be16(sample) } else { raw.push(u8(sample)) }
    plain.add("{sample} ")
  }

  expect decode(raw).samples == samples
  expect decode(plain).samples == samples
}

// What a writer may put between a header and its pixels, or after the pixels.
table Filler | text: Str {
  space      | " "
  tab        | "\t"
  line_feed  | "\n"
  carriage   | "\r"
  comment    | "#\n"
}

type Fillers = List<Filler> where it.size <= 3

// Most of these are the bytes of some filler.
const sample_bytes: List<u8> = [' ', '\t', '\n', '\r', '#', 0, 200]

type SampleChoice = Int where 0 <= it < sample_bytes.size

test "a raw image is read as it was written or refused, whatever is around its pixels" (
  choices: [SampleChoice; 6],
  gap: Filler,
  extra_gap: Fillers,
  ending: Fillers,
  is_wide: Bool,
) {
  raster = choices.map(choice => sample_bytes[choice])
  file = concat([
    if is_wide { "P6 1 1 65535" } else { "P6 2 1 255" },
    gap.text,
    extra_gap.map(filler => filler.text).join(""),
    raster,
    ending.map(filler => filler.text).join(""),
  ])

  image = decode(file) catch _ {
    // After a proper header, only an ending and a first sample that both look like filler can be
    // grounds to refuse it.
    expect not extra_gap.is_empty() or (not ending.is_empty() and raster[0] is not 0 | 200)
    return
  }

  var read_back = List<u8>()
  for sample in image.samples {
    if is_wide { read_back.put_be16(sample) } else { read_back.push(u8(sample)) }
  }

  expect read_back == raster
}

type SmallSide = Int where 1 <= it <= 9

test "each pixel is found where it was written" (width: SmallSide, height: SmallSide) {
  var raw = copy "P6 {width} {height} 16\n".bytes
  for y in 0..height {
    for x in 0..width { raw.extend([u8(x), u8(y), 16]) }
  }

  image = decode(raw)
  expect (image.width, image.height) == (width, height)
  for y in 0..height {
    for x in 0..width {
      expect image.color_at(x, y) == rgb(F32(x) / 16, F32(y) / 16, 1)
    }
  }
}

test "a damaged image is refused" {
  expect decode("") fails :not_ppm
  expect decode("P5 1 1 255 a") fails :not_ppm
  expect decode("P3 0 1 255") fails :bad_size
  expect decode("P3 1 -1 255 0 0 0") fails :bad_size
  expect decode("P3 1 0 255") fails :bad_size
  expect decode("P3 1 1 0 0 0 0") fails :bad_max_value
  expect decode("P3 1 1 65536 0 0 0") fails :bad_max_value
  expect decode("P3 1 1 7 0 8 0") fails :bad_sample
  expect decode("P3 1 1 7 0 x 0") fails :bad_sample
  expect decode("P3 1 1 65535 0 65536 0") fails :bad_sample
  expect decode("P6 1 1 97 abc") fails :bad_sample
  expect decode("P3 1 1") fails :cut_short
  expect decode("P3 1 1 7 0 0") fails :cut_short
  expect decode("P6 1 1 255 ab") fails :cut_short
  expect decode("P6 1 1 256 abc") fails :cut_short
  expect decode("P6 2147483647 2147483647 255 abc") fails :cut_short
  expect decode("P3 1 1 7 0 0 0 0") fails :extra_data
}
