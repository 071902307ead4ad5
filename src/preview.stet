// Draws the plates overprinted on white paper, as the press would print them.
import parallel
import shading { Rgb, rgb, white }
import ./dot_size
import ./inks { Ink }
import ./job { Job }
import ./job_size
import ./plate { Plate }
import ./ppm { Side }
import ./screen

// With fewer pixels than this across a cell, its dot wouldn't look round.
const min_pixels_per_cell = 6.0

// Each pixel is the average of a square of samples, with this many along a side.
const samples_per_side = 4

const rows_per_band = 32
const bands_at_once = 16

// `scale` is the number of preview pixels along the side of a source pixel.
pub type Canvas { scale: Side, width: Side, height: Side }

pub fn Canvas.for_job(job: Job) -> Canvas {
  proved require job_size.measure(job).may_be_made()

  // Any job that's within the limits has a preview that fits in a PPM.
  claim never panics

  // Dividing last keeps this exact for whole numbers. The pitch has already been rounded.
  scale =
    (min_pixels_per_cell * job.ruling / job.dpi).ceil().to_int() else panic("a dpi isn't zero")
  prove (F64(scale) - 1.0) * job.pitch() <= 7.0
  proof job_size.sides_are_short(job_size.measure(job))
  proof enlarged_side_fits(job.image.width, job.pitch(), scale)
  proof enlarged_side_fits(job.image.height, job.pitch(), scale)
  Canvas { scale, width: job.image.width * scale, height: job.image.height * scale }
}

// A side that's enlarged at all gets at most 14 pixels for each of its cells.
proof fn enlarged_side_fits(side: Side, pitch: screen.Pitch, scale: Side) {
  require F64(side) <= 20_000.0 * pitch, (F64(scale) - 1.0) * pitch <= 7.0

  claim side * scale <= 0x7fff_ffff

  if scale > 1 {
    prove F64(side) * F64(scale) <= 300_000.0
    enlarged = side * scale
    prove enlarged <= 400_000_000_000_000
    prove (F64(side) * F64(scale) - F64(enlarged)).abs() <= 1.0
    prove F64(enlarged) <= 400_000.0
    prove enlarged <= 500_000
  } else {
    prove scale == 1
  }
}

// The usual screen colors of process inks. Colors are mixed as sRGB values, with no gamma removed,
// since that's how the image was separated.
fn ink_color(ink: Ink) -> Rgb {
  match ink {
    :cyan => rgb(0, 174, 239) / 255
    :magenta => rgb(236, 0, 140) / 255
    :yellow => rgb(255, 242, 0) / 255
    :black => rgb(35, 31, 32) / 255
  }
}

// A sample has a bit set for each ink that covers it.
fn ink_bit(ink: Ink) -> u8 { 1 << Int(ink) }

// The color of each value of a sample. Inks are transparent, so each filters what's beneath it.
const overprints: List<Rgb> = List.filled_by(16, sample => overprint(u8(sample)))

fn overprint(sample: u8) -> Rgb {
  var color = white
  for ink in Ink.all {
    if (sample & ink_bit(ink)) != 0 { color = color * ink_color(ink) }
  }

  color
}

// Passes a raw PPM to `add` a band at a time.
pub fn write<E>(canvas: Canvas, plates: [Plate], add: fn([u8]) fails E) {
  add(ppm.raw_header(canvas.width, canvas.height))
  band_count = canvas.height.ceil_div(rows_per_band)
  for first in 0..band_count by bands_at_once {
    count = min(bands_at_once, band_count - first)
    for pixels in parallel.filled_by(count, i => draw_band(canvas, plates, first + i)) {
      add(pixels)
    }
  }
}

// Some whole rows of the preview. Positions are in samples, from the preview's top left corner.
type Band { top: Int, bottom: Int, width: Int, samples: List<u8> }

fn draw_band(canvas: Canvas, plates: [Plate], index: Int) -> List<u8> {
  top = index * rows_per_band * samples_per_side
  bottom = min((index + 1) * rows_per_band, canvas.height) * samples_per_side
  width = canvas.width * samples_per_side
  var band = Band { top, bottom, width, samples: List.filled((bottom - top) * width, 0) }
  for plate in plates { band.print(plate, F64(canvas.scale * samples_per_side)) }
  band.pixels()
}

// `zoom` is the number of samples along the side of a source pixel.
fn Band.print(edit self, plate: Plate, zoom: F64) {
  pitch = plate.job.pitch()
  reach = dot_size.solid_radius * pitch
  for dot in plate.dots_between(F64(@top) / zoom - reach, F64(@bottom) / zoom + reach) {
    radius = dot_size.radius(plate.job.curve.printed(dot.coverage)) * pitch
    @fill_circle(dot.center.x * zoom, dot.center.y * zoom, radius * zoom, ink_bit(plate.ink))
  }
}

fn Band.fill_circle(edit self, x: F64, y: F64, radius: F64, bit: u8) {
  for row in first_sample(y - radius, @top, @bottom)..first_sample(y + radius, @top, @bottom) {
    rise = F64(row) + 0.5 - y
    half = max(radius * radius - rise * rise, 0.0).sqrt()
    start = (row - @top) * @width
    for column in first_sample(x - half, 0, @width)..first_sample(x + half, 0, @width) {
      @samples[start + column] |= bit
    }
  }
}

// Returns the first sample whose middle is at or past this edge of a shape, cut to the band.
fn first_sample(edge: F64, low: Int, high: Int) -> Int {
  (edge - 0.5).ceil().to_int_clamped(low, high)
}

fn Band.pixels(self) -> List<u8> {
  var bytes = List<u8>()
  for top in 0..@bottom - @top by samples_per_side {
    for left in 0..@width by samples_per_side {
      var total = shading.black
      for row in top..top + samples_per_side {
        for column in left..left + samples_per_side {
          total += overprints[Int(@samples[row * @width + column])]
        }
      }

      ppm.put_raw_pixel(edit bytes, total / F32(samples_per_side * samples_per_side))
    }
  }

  bytes
}
