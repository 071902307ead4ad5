// Reads PPM images, both plain (P3) and raw (P6), and writes raw ones.
import shading { Rgb, rgb }
import ./inks { Color }

// A width or a height, in pixels.
pub type Side = Int where 1 <= it <= 0x7fff_ffff

// The sample value that stands for full brightness.
type MaxValue = u16 where it >= 1

pub type Image {
  pub readonly width: Side,
  pub readonly height: Side,
  max_value: MaxValue,
  samples: List<u16>,  // Red, green and blue for each pixel, in rows from the top.
}
  claim @samples.size == 3 * @width * @height
  claim every sample in @samples { sample <= @max_value }

pub table Problem | message: Str {
  not_ppm         | "it isn't a PPM image, which starts with P3 or P6"
  bad_size        | "its width and height have to be whole numbers from 1 to 2,147,483,647"
  bad_max_value   | "its maximum value has to be a whole number from 1 to 65,535"
  bad_sample      | "a sample isn't a whole number from 0 to the image's maximum value"
  cut_short       | "it ends before its last pixel"
  extra_data      | "it has more data after its last pixel"
  unclear_start   | "it's unclear where its pixels start: put just one blank before them, and none after"
}

pub fn Image.color_at(self, x: Int, y: Int) -> Color {
  require 0 <= x < @width, 0 <= y < @height

  claim never panics

  // It's pixel x of row y, with each sample as a share of the maximum value.
  spec row = @samples[3 * @width * y..3 * @width * (y + 1)]
  claim result.r == F32(row[3 * x]) / F32(@max_value)
  claim result.g == F32(row[3 * x + 1]) / F32(@max_value)
  claim result.b == F32(row[3 * x + 2]) / F32(@max_value)

  at = 3 * (y * @width + x)
  full = F32(@max_value)
  rgb(F32(@samples[at]) / full, F32(@samples[at + 1]) / full, F32(@samples[at + 2]) / full)
}

pub fn decode(bytes: [u8]) -> Image {
  var reader = Reader { rest: bytes }
  magic = reader.word()
  if magic != "P3" and magic != "P6" { fail Problem.not_ppm }

  width = Side.of(reader.number(:bad_size)) else fail Problem.bad_size
  height = Side.of(reader.number(:bad_size)) else fail Problem.bad_size
  max_value = MaxValue.of(reader.number(:bad_max_value)) else fail Problem.bad_max_value

  // This comes first so that a header can't ask for more memory than its file could fill.
  if width * height > reader.rest.size / 3 { fail Problem.cut_short }

  count = 3 * width * height
  samples = if magic == "P3" {
    reader.plain_samples(count)
  } else {
    reader.raw_samples(count, max_value)
  }

  if samples.any(sample => sample > max_value) { fail Problem.bad_sample }
  if not reader.word().is_empty() { fail Problem.extra_data }

  Image { width, height, max_value, samples }
}

pub fn raw_header(width: Side, height: Side) -> Text { "P6\n{width} {height}\n255\n" }

pub fn put_raw_pixel(edit bytes: List<u8>, color: Rgb) {
  for channel in [color.r, color.g, color.b] {
    bytes.push(u8((channel * 255).round().to_int_clamped(0, 255)))
  }
}

const blanks = ascii_set(" \t\r\n\u{b}\u{c}")
const line_ends = ascii_set("\r\n")
const word_ends = ascii_set(" \t\r\n\u{b}\u{c}#")

type Reader { rest: [u8] }

// Stops at the end of the comment's line, and leaves the line break.
fn Reader.skip_comment(edit self) {
  if @rest.starts_with("#") { @rest = @rest[(@rest.find_in(line_ends) else @rest.size)..] }
}

// Returns the next word, which is empty if only blanks and comments are left.
fn Reader.word(edit self) -> [u8] {
  loop {
    @rest = @rest[@rest.skip(0, blanks)..]
    if not @rest.starts_with("#") { break }
    @skip_comment()
  }

  word = @rest[..(@rest.find_in(word_ends) else @rest.size)]
  @rest = @rest[word.size..]
  word
}

fn Reader.number(edit self, if_invalid: Problem) -> u64 {
  word = @word()
  if word.is_empty() { fail Problem.cut_short }
  word.to_u64() else fail if_invalid
}

fn Reader.plain_samples(edit self, count: Size) -> List<u16> {
  claim if succeeds { result.size == count }

  var samples = List<u16>()
  for _ in 0..count {
    samples.push(u16.of(@number(:bad_sample)) else fail Problem.bad_sample)
  }

  samples
}

fn Reader.raw_samples(edit self, count: Size, max_value: MaxValue) -> List<u16> {
  claim if succeeds { result.size == count }

  // Just one blank follows the header, since the first sample's byte may look like another.
  @skip_comment()
  sample_size = if max_value < 256 { 1 } else { 2 }
  raster = @rest.slice(1, 1 + count * sample_size) else fail Problem.cut_short
  if could_start_later(@rest[1..], raster.size) { fail Problem.unclear_start }
  @rest = @rest[1 + raster.size..]

  if sample_size == 1 { return raster.map(byte => u16(byte)) }
  List.filled_by(count, i => u16(raster[2 * i]) * 256 + raster[2 * i + 1])
}

// Whether these bytes could also be more of the header, such as the LF of a CR LF, and then a whole
// raster. A wrong guess would move every sample to another channel.
fn could_start_later(bytes: [u8], raster_size: Size) -> Bool {
  var reader = Reader { rest: bytes }
  reader.skip_comment()
  reader.rest.size > raster_size and blanks.has(reader.rest[0])
}
