import random
import vectors { vec2 }
import ./dot_gain { Curve }
import ./dot_limits { DotLimits }
import ./ppm { Image }
import ./samples { gaining_press, job_of }

fn plates_of(job: Job) -> List<Plate> {
  Ink.all.map(ink => Plate.new(job, ink, [15.0, 75.0, 0.0, 45.0][Int(ink)]))
}

fn preview_of(job: Job) -> Image {
  var bytes = List<u8>()
  write(Canvas.for_job(job), plates_of(job), piece => bytes.extend(piece))
  ppm.decode(bytes)
}

// The colors of a flat image's preview, away from the edges.
fn flat_preview(job: Job, pixel: Str) -> List<Rgb> {
  image = preview_of(Job { ..job, image: ppm.decode("P3 24 24 10 " + "{pixel} ".repeat(24 * 24)) })
  List.filled_by(120 * 120, i => image.color_at(12 + i % 120, 12 + i / 120))
}

const any_job = "P3 1 1 1 0 0 0"

test "paper is white, and solids overprint with no pinholes" {
  job = job_of(any_job)
  expect flat_preview(job, "10 10 10").all(color => color == white)
  expect flat_preview(job, "0 10 10").all(color => color == rgb(0, 174, 239) / 255)
  expect flat_preview(job, "0 10 0").all(color => color == rgb(0, 165, 0) / 255)
  expect flat_preview(job, "0 0 0").all(color => color == rgb(35, 31, 32) / 255)
}

test "a tint prints at the image's tone, once the press has gained what was taken off" {
  job = Job { ..job_of(any_job), curve: each(Curve.without_gain(), gaining_press()) }
  tenths = each(1, 3, 5, 9)

  // Cyan absorbs all red, so the red that's left is the share of bare paper.
  colors = flat_preview(job, "{tenths} 10 10")
  bare = colors.sum(color => F64(color.r)) / F64(colors.size)
  expect bare.is_near(F64(tenths) / 10.0, 0.005)
}

test "the preview shows the limited dots, as the press spreads them" {
  job = Job {
    ..job_of(any_job),
    curve: gaining_press(),
    dot_limits: DotLimits { min: 2000, max: 6000 },
  }

  // Inks of 10, 20 and 90% get no dot, a 20% dot and a 60% dot, which print as 0, 28 and 76%.
  (tenths, printed) = each((1, 0.0), (2, 0.28), (9, 0.76))
  colors = flat_preview(job, "{10 - tenths} 10 10")
  bare = colors.sum(color => F64(color.r)) / F64(colors.size)
  expect bare.is_near(1.0 - printed, 0.005)
}

test "the preview is the image's size, or a multiple of it that shows the dots" {
  job = job_of("P3 2 1 1  0 0 0  0 0 0")
  expect Canvas.for_job(Job { ..job, dpi: 60 }) == Canvas { scale: 1, width: 2, height: 1 }
  expect Canvas.for_job(Job { ..job, dpi: 25 }) == Canvas { scale: 3, width: 6, height: 3 }
}

type WholeDpi = Int where 1 <= it <= 100_000

test "the scale is the smallest that gives a cell six pixels, at and beside each tie" (
  dpi: WholeDpi,
) {
  var job = Job { ..job_of(any_job), dpi: F64(dpi) }

  // Past a scale of 30,000, even one pixel is over the size limit.
  for tied_scale in 1..30_000 {
    tie = tied_scale * dpi / 6
    for ruling in max(tie - 1, 1)..=min(tie + 1, 100_000) {
      job.ruling = F64(ruling)
      scale = Canvas.for_job(job).scale
      expect (scale - 1) * dpi < 6 * ruling <= scale * dpi
    }
  }
}

// Tests every sample against every dot, with no bands.
fn model_pixel(plates: [Plate], dots: [List<plate.Dot>], scale: Int, x: Int, y: Int) -> Rgb {
  var total = shading.black
  for i in 0..16 {
    at = vec2(F64(x) + (F64(i % 4) + 0.5) / 4.0, F64(y) + (F64(i / 4) + 0.5) / 4.0) / F64(scale)
    var color = white
    for p, each_plate in plates {
      job = each_plate.job
      is_inked = dots[p].any(dot => {
        (dot.center - at).length() < dot_size.radius(job.curve.printed(dot.coverage)) * job.pitch()
      })

      if is_inked { color = color * ink_color(each_plate.ink) }
    }

    total += color
  }

  total / 16
}

test "a preview of many bands matches one that's drawn a sample at a time" (seed: u32) {
  // The second has cells of about the default size, and so isn't enlarged.
  (dpi, scale) = each((41.0, 2), (66.7, 1))
  (width, height) = (6 / scale, 560 / scale)
  var rng = random.new(seed)
  pixels = List.filled_by(3 * width * height, _ => "{rng.below(10)}").join(" ")
  job = Job {
    ..job_of("P3 {width} {height} 9 {pixels}"),
    dpi,
    gray_replacement: 0.6,
    curve: gaining_press(),
  }

  plates = plates_of(job)
  dots = plates.map(each_plate => each_plate.dots_between(0.0, F64(height)))

  image = preview_of(job)
  expect (image.width, image.height) == (6, 560)

  // These rows are at the ends of the image, of a band, and of the bands that are drawn at once.
  for y in [0, 31, 32, 511, 512, 559, rng.below(560)] {
    for x in 0..6 {
      error = (image.color_at(x, y) - model_pixel(plates, dots, scale, x, y)).map(shading.abs)
      expect max(error.r, max(error.g, error.b)) <= 0.501 / 255
    }
  }
}
