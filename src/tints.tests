import ./coverage { solid }

const middle = vec2(-2375.0, 1675.0)

// The share of some points that the square's dots cover. They're given from the square's middle.
fn inked_share(points: [Point], coverage: Coverage, ruling: PerInch, angle: Degrees) -> F64 {
  radius = dot_size.radius(coverage) * pitch(ruling)
  found = dots(middle, coverage, ruling, angle)
  inked = points.count(point => found.any(dot => (middle + point - dot.center).length() < radius))
  F64(inked) / F64(points.size)
}

test "a solid square has no gaps along its edges" {
  edges = List.filled_by(251, i => F64(i - 125)).flat_map(along => {
    [vec2(along, -125.0), vec2(along, 125.0), vec2(-125.0, along), vec2(125.0, along)]
  })

  ruling = each(0.01, 3.0, 7.0, 20.0, 45.0, 62.5)
  expect inked_share(edges, solid, ruling, each(0.0, 15.0, 45.0, -7.5, 1e300)) == 1.0
}

test "a square's dots cover its tint" {
  // The points are staggered, so that they don't line up with a level screen.
  points = List.filled_by(10_946, i => {
    vec2(F64(i) + 0.5, F64(i * 6765 % 10_946) + 0.5) * (250.0 / 10_946.0) - vec2(125.0, 125.0)
  })

  square = each(0..8)
  percent = [5.0, 10.0, 25.0, 50.0, 75.0, 90.0, 95.0, 100.0][square]
  found = inked_share(points, coverages[square], 45, each(15.0, 0.0, 45.0))
  expect (100.0 * found).is_near(percent, 0.5)
}

test "a square's dots are a cell apart, at the plate's angle" {
  found = dots(middle, 5000, 20, 30.0)
  first = middle + vec2(12.5, 12.5)
  for offset in [vec2(0.0, 0.0), vec2(43.301, -25.0), vec2(25.0, 43.301)] {
    expect found.count(dot => (dot.center - first - offset).length() < 0.001) == 1
  }
}
