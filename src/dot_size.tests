test "no coverage has no dot, and a solid's dot reaches past its cell's corners" {
  expect radius(0) == 0.0
  expect radius(solid) > (0.5).sqrt()
}

test "every step up in coverage gives a larger dot" {
  for share in 0..solid { expect radius(share) < radius(share + 1) }
}

// Adds up thin slices of the part of a dot that's within its cell.
fn measured_area(r: F64) -> F64 {
  slices = 20_000
  var area = 0.0
  for i in 0..slices {
    x = (F64(i) + 0.5) / F64(slices) - 0.5
    area += min(1.0, 2.0 * max(r * r - x * x, 0.0).sqrt()) / F64(slices)
  }

  area
}

test "a dot covers its share of a cell, even where it overlaps its neighbors" {
  share = each(1, 100, 2500, 5000, 7853, 7854, 8000, 9000, 9900, 9999, 10_000)
  expect measured_area(radius(share)).is_near(F64(share) / 10_000.0, 1e-6)
}
