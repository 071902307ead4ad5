fn curve_of(percents: [(Int, Int)]) -> Curve {
  Curve.through(percents.map(((plate, paper)) => Measurement {
    plate: plate * 100,
    paper: paper * 100,
  }))
}

test "a press with no gain needs no compensation" (wanted: Coverage) {
  expect curve_of([]).compensate(F32(wanted) / 10_000) == wanted
  expect Curve.without_gain().compensate(F32(wanted) / 10_000) == wanted
}

test "the curve is straight between measurements, which may come in any order" {
  curve = curve_of([(100, 100), (50, 70), (20, 40), (0, 0), (50, 70)])
  expect [1000, 2000, 3500, 5000, 7500].map(plate => curve.printed(plate))
    == [2000, 4000, 5500, 7000, 8500]
  expect curve.compensate(0.2) == 1000
  expect curve.compensate(0.7) == 5000
  expect curve.compensate(0.85) == 7500
}

test "a press that drops highlights and fills in shadows keeps its paper and its solids" {
  curve = curve_of([(5, 0), (90, 100)])
  expect curve.compensate(0) == 0
  expect curve.compensate(0.0001) == 501
  expect curve.compensate(0.9999) == 9000
  expect curve.compensate(1) == solid
}

test "measurements that no curve fits are refused" {
  expect curve_of([(40, 60), (50, 59)]) fails :falls(5000)
  expect curve_of([(50, 60), (50, 61)]) fails :measured_twice(5000)
  expect curve_of([(0, 2)]) fails :moves_an_end(0)
  expect curve_of([(100, 98)]) fails :moves_an_end(10_000)
}

type Inner = Int where 0 < it < solid
type Patches = List<(Inner, Coverage)> where it.size <= 8

test "any rising measurements give a curve through them all" (patches: Patches) {
  plates = Set.of(patches.map(patch => patch.0)).keys().sorted()
  papers = patches.map(patch => patch.1).sorted()
  measurements =
    List.filled_by(plates.size, i => Measurement { plate: plates[i], paper: papers[i] })

  curve = Curve.through(measurements.reversed())
  expect measurements.all(each => curve.printed(each.plate) == each.paper)
}
