test decimal_places {
  1e-7 => 11
  1.0  => 4
  6.0  => 3
  1e7  => 1
}
