fn fits(width: Side, height: Side, dpi: PerInch, ruling: PerInch) -> Bool {
  JobSize { width, height, dpi, ruling }.is_within_limits()
}

test fits {
  // 48 by 72 inches at 85 lines, and a photo with a slip in its dpi.
  14_400, 21_600, 300, 85                    => true
  14_400, 21_600, 300, 86                    => false
  3000, 2000, 300, 45                        => true
  3000, 2000, 3, 45                          => false

  // Right at each limit, and just over it.
  500, 1, 1, 20                              => true
  501, 1, 1, 20                              => false
  1, 500, 1, 20                              => true
  1, 501, 1, 20                              => false
  1, 1, 1, 5000                              => true
  1, 1, 1, 5001                              => false
  500, 125, 1, 20                            => true
  500, 126, 1, 20                            => false

  // A part of a cell counts, and isn't rounded up either.
  60_001, 1, 270, 45                         => false
  14_999, 15_001, 135, 45                    => true

  // Floats put the first of these over the area's limit, and the others under it.
  3920, 12_500, 7, 5                         => true
  269_197, 889_756, 99_937, 1021             => false
  334_826, 488_585, 88_254, 1091             => false

  // The dpi or the ruling isn't whole.
  1, 1, 1, 4999.999                          => true
  1, 1, 1, 5000.001                          => false
  999, 1, 0.1, 1                             => true
  1001, 1, 0.1, 1                            => false
  1, 1001, 6.25, 62.5                        => false
  3, 2, 0.01, 100_000                        => false

  // The widest image that can be read.
  0x7fff_ffff, 0x7fff_ffff, 100_000, 0.01    => true
  0x7fff_ffff, 0x7fff_ffff, 100_000, 100_000 => false
}
