fn outcome(width: Side, height: Side, dpi: PerInch, sheet: Str) -> Text {
  size = JobSize { width, height, dpi, ruling: 45 }
  film = Film.new(size, Sheet.read(sheet) else panic("that isn't a sheet")) catch e {
    return "needs {e.needed.text()}"
  }

  film.summary()
}

test outcome {
  3, 2, 1, "8.50x11"              => "film 8.5x11 in, image 3x2 in"
  3, 2, 1, "2x3"                  => "needs 3x2"

  // An exact fit, and a thousandth less each way.
  3, 2, 1, "3x2"                  => "film 3x2 in, image 3x2 in"
  3, 2, 1, "2.999x2"              => "needs 3x2"
  3, 2, 1, "3x1.999"              => "needs 3x2"

  // In inches, floats would round each of these sides up by another thousandth.
  2007, 2011, 1000, "2.007x2.011" => "film 2.007x2.011 in, image 2.007x2.011 in"

  // Any part of a thousandth counts.
  13, 1, 3, "4.333x1"             => "needs 4.334x0.334"
  13, 1, 3, "4.334x1"             => "film 4.334x1 in, image 4.334x0.334 in"
  100_001, 1, 100_000, "1x1"      => "needs 1.001x0.001"

  // The dpi isn't whole.
  10, 5, 2.5, "4x2"               => "film 4x2 in, image 4x2 in"
  100, 50, 72.27, "1.383x1"       => "needs 1.384x0.692"
  10_000, 1, 0.01, "200x200"      => "needs 1000000x100"
}
