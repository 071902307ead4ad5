fn outcome(size: JobSize, has_marks: Bool, sheet: Str?) -> Text {
  given = sheet.map(text => Sheet.read(text) else panic("that isn't a sheet"))
  film = Film.new(size, has_marks, given) catch e { return "needs {e.needed.text()}" }
  film.summary()
}

fn without_marks(width: Side, height: Side, dpi: PerInch, sheet: Str) -> Text {
  outcome(JobSize { width, height, dpi, ruling: 45 }, false, sheet)
}

fn with_marks(width: Side, height: Side, dpi: PerInch, sheet: Str?) -> Text {
  outcome(JobSize { width, height, dpi, ruling: 45 }, true, sheet)
}

test without_marks {
  3, 2, 1, "8.50x11"              => "film 8.5x11 in, image 3x2 in"
  3, 2, 1, "2x3"                  => "needs 3x2"

  // An exact fit, and a thousandth less each way.
  3, 2, 1, "3x2"                  => "film 3x2 in, image 3x2 in"
  3, 2, 1, "2.999x2"              => "needs 3x2"
  3, 2, 1, "3x1.999"              => "needs 3x2"

  // In inches, floats would round each of these sides up by another thousandth.
  2007, 2011, 1000, "2.007x2.011" => "film 2.007x2.011 in, image 2.007x2.011 in"

  // Any part of a thousandth counts.
  13, 1, 3, "4.333x1"             => "needs 4.334x0.334"
  13, 1, 3, "4.334x1"             => "film 4.334x1 in, image 4.334x0.334 in"
  100_001, 1, 100_000, "1x1"      => "needs 1.001x0.001"

  // The dpi isn't whole.
  10, 5, 2.5, "4x2"               => "film 4x2 in, image 4x2 in"
  100, 50, 72.27, "1.383x1"       => "needs 1.384x0.692"
  10_000, 1, 0.01, "200x200"      => "needs 1000000x100"
}

test with_marks {
  // The margin comes first, and then the film is widened.
  3, 2, 1, none         => "film 6x4 in, image 3x2 in"
  4, 2, 1, none         => "film 6x4 in, image 4x2 in"
  4001, 1, 1000, none   => "film 6.001x2.001 in, image 4.001x0.001 in"
  13, 1, 3, none        => "film 6.334x2.334 in, image 4.334x0.334 in"
  100, 50, 7.5, none    => "film 15.334x8.667 in, image 13.334x6.667 in"
  10_000, 1, 0.01, none => "film 1000002x102 in, image 1000000x100 in"

  // A sheet has to hold the marks too.
  3, 2, 1, "8.50x11"    => "film 8.5x11 in, image 3x2 in"
  3, 2, 1, "6x4"        => "film 6x4 in, image 3x2 in"
  3, 2, 1, "19x3.999"   => "needs 6x4"
  3, 2, 1, "5.999x19"   => "needs 6x4"
  1, 11, 10, "6x3.1"    => "film 6x3.1 in, image 0.1x1.1 in"
  13, 1, 3, "6.333x19"  => "needs 6.334x2.334"
}

test "only the reported size is rounded, and not the film" {
  film = Film.new(JobSize { width: 13, height: 1, dpi: 3, ruling: 45 }, true, none)
  expect film.extent.width.mils.is_near(19_000.0 / 3.0, 1e-9)
  expect film.extent.height.mils.is_near(7000.0 / 3.0, 1e-9)
}
