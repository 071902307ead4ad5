import ./dot_gain { Measurement }

const mesh = DotLimits { min: 600, max: 8500 }

// `inks` are in hundredths of a percent, as the dots are.
fn dots_for(limits: DotLimits, inks: [Int], curve: Curve = Curve.without_gain()) -> List<Int> {
  inks.map(ink => Int(limits.coverage_for(F32(ink) / 10_000, curve)))
}

test "a small dot is left out or raised, and a large one is cut down" {
  expect dots_for(mesh, [1, 299, 300, 599, 600, 601]) == [0, 0, 600, 600, 600, 601]
  expect dots_for(mesh, [8499, 8500, 8501, 9999]) == [8499, 8500, 8500, 8500]
}

test "half of an odd limit isn't rounded" {
  expect dots_for(DotLimits { ..mesh, min: 725 }, [362, 363]) == [0, 725]
  expect dots_for(DotLimits { ..mesh, min: 1 }, [0, 1]) == [0, 1]
}

test "limits that meet leave one size of dot" {
  expect dots_for(DotLimits { min: 5000, max: 5000 }, [2499, 2500, 9999]) == [0, 5000, 5000]
}

test "the limits apply after compensation" {
  curve = Curve.through([Measurement { plate: 2500, paper: 5000 }])
  expect dots_for(mesh, [200, 300, 700, 5000, 8800, 9700], curve) == [0, 0, 600, 2500, 8200, 8500]
}

test "bare paper stays bare, and a solid stays solid" (limits: DotLimits) {
  expect dots_for(limits, [0, solid]) == [0, solid]
}

test "a shadow is cut down even if the curve gives it a full dot" {
  losing_press = Curve.through([Measurement { plate: 9000, paper: 6000 }])
  expect dots_for(unlimited, [9997, 9999], losing_press) == [solid, solid]
  expect dots_for(mesh, [9997, 9999, solid], losing_press) == [8500, 8500, solid]
}
