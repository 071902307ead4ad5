import ./job_size { JobSize }
import ./sheet { Sheet }

// The image is 3 by 2 inches. A sheet moves nothing, since it has the same center.
fn card_film() -> Film {
  sheet: Sheet? = if each(false, true) { Sheet { width: 13, height: 19 } } else { none }
  Film.new(JobSize { width: 3, height: 2, dpi: 1, ruling: 20 }, true, sheet)
}

test "a target is 0.55 out from the middle of each side" {
  expect targets(card_film())
    == [vec2(0.0, -1550.0), vec2(2050.0, 0.0), vec2(0.0, 1550.0), vec2(-2050.0, 0.0)]
}

test "a target's cross is 0.4 across" {
  expect cross(vec2(2050.0, 0.0)) == [
    Area { left: 1850, top: -7.5, right: 2250, bottom: 7.5 },
    Area { left: 2042.5, top: -200, right: 2057.5, bottom: 200 },
  ]
}

test "two trim marks continue the edges at each corner, from 0.1 to 0.3 out" {
  lines = trim_marks(card_film())
  expect lines.has(Area { left: 1600, top: 992.5, right: 1800, bottom: 1007.5 })
  expect lines.has(Area { left: 1492.5, top: 1100, right: 1507.5, bottom: 1300 })
  for line in lines {
    expect lines.has(Area { ..line, left: -line.right, right: -line.left })
    expect lines.has(Area { ..line, top: -line.bottom, bottom: -line.top })
  }
}

fn strip_corner(ink: Ink) -> (F64, F64) {
  first = square(card_film(), ink, 0)
  (first.left, first.top)
}

test "each ink's strip has a corner of its own" {
  expect strip_corner(:cyan) == (-2500.0, -1800.0)
  expect strip_corner(:magenta) == (500.0, -1800.0)
  expect strip_corner(:yellow) == (-2500.0, 1550.0)
  expect strip_corner(:black) == (500.0, 1550.0)
}

test "a strip's squares run from left to right" {
  film = card_film()
  expect square(film, :yellow, 1) == Area { left: -2250, top: 1550, right: -2000, bottom: 1800 }
  expect square(film, :magenta, 7) == Area { left: 2250, top: -1800, right: 2500, bottom: -1550 }
}

test "a label is between its strip and the image" {
  film = card_film()
  expect label_area(film, :cyan) == Area { left: -2500, top: -1500, right: -500, bottom: -1350 }
  expect label_area(film, :black) == Area { left: 500, top: 1350, right: 2500, bottom: 1500 }
}
