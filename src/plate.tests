import ./dot_limits { DotLimits }
import ./samples { gaining_press, job_of }

// Lists each dot's x, y and coverage.
fn dots_of(job: Job, ink: Ink) -> List<(F64, F64, Int)> {
  dots = Plate.new(job, ink, 0.0).dots_between(0.0, F64(job.image.height))
  dots.map(dot => (dot.center.x, dot.center.y, Int(dot.coverage)))
}

test "each plate has its own ink's share of each pixel, and no dot where there's none" {
  job = job_of("P3 2 2 10  10 10 10  10 0 5  2 6 4  0 0 0")
  expect dots_of(job, :cyan) == [(0.5, 1.5, 4000)]
  expect dots_of(job, :magenta) == [(1.5, 0.5, 10_000)]
  expect dots_of(job, :yellow) == [(0.5, 1.5, 2000), (1.5, 0.5, 5000)]
  expect dots_of(job, :black) == [(0.5, 1.5, 4000), (1.5, 1.5, 10_000)]
}

test "a cell takes the pixel under its center, and none of the others that it covers" {
  job = Job { ..job_of("P3 3 1 10  0 0 0  7 7 7  0 0 0"), dpi: 30 }
  expect dots_of(job, :black) == [(1.5, 0.5, 3000)]
}

test "dot gain is taken off after gray replacement" {
  job = Job { ..job_of("P3 1 1 10  0 0 0"), gray_replacement: 0.7, curve: gaining_press() }
  expect dots_of(job, :black) == [(0.5, 0.5, 5000)]
  expect dots_of(job, :cyan) == [(0.5, 0.5, 2143)]
}

test "the dot limits serve all four inks, and move no dot" {
  job = Job {
    ..job_of("P3 4 1 100  98 97 3  97 3 98  3 98 97  93 93 93"),
    gray_replacement: 0.5,
    dot_limits: DotLimits { min: 400, max: 8500 },
  }

  // Black takes 1% of each color, which leaves 1, 2 and 96%. The gray is 3.5% of every ink.
  expect dots_of(job, :cyan) == [(1.5, 0.5, 400), (2.5, 0.5, 8500), (3.5, 0.5, 400)]
  expect dots_of(job, :magenta) == [(0.5, 0.5, 400), (1.5, 0.5, 8500), (3.5, 0.5, 400)]
  expect dots_of(job, :yellow) == [(0.5, 0.5, 8500), (2.5, 0.5, 400), (3.5, 0.5, 400)]
  expect dots_of(job, :black) == [(3.5, 0.5, 400)]
}
