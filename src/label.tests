expect text(:cyan, 45, 22.5) == "cyan 45 lpi 22.5 deg"
expect text(:black, 62.499, -400.0) == "black 62.5 lpi -400 deg"

test number {
  100.0     => "100"
  18.434949 => "18.43"
  71.565051 => "71.57"
  299.999   => "300"
  1.005     => "1.01"
  -0.125    => "-0.13"
  -0.004    => "0"
  -0.0      => "0"
  1e-300    => "0"
  -1e21     => "-1000000000000000000000"
}

expect font_size("magenta 45 lpi 22.5 deg", 2000.0) == 120.0

test "any label fits its room" (ink: Ink, ruling: PerInch, angle: Degrees) {
  words = text(ink, ruling, angle)
  expect 0.0 < font_size(words, 2000.0) * 0.62 * F64(words.size) <= 2000.0
}
