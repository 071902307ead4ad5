// Ink spreads, so a dot prints larger than it is on the plate. A press's curve says by how much,
// and compensation runs that curve backward.
import ./coverage { Coverage, solid }
import ./inks { Fraction }

// A patch with this coverage on the plate was measured to have that coverage on paper.
pub data Measurement { plate: Coverage, paper: Coverage }

// Each case holds the plate coverage of the measurement that's at fault.
pub type Problem = measured_twice(Coverage) | falls(Coverage) | moves_an_end(Coverage)

pub type Curve { on_paper: List<Coverage> }  // Indexed by the coverage on the plate.
  claim @on_paper.size == solid + 1
  claim @on_paper[0] == 0 and @on_paper[solid] == solid
  claim @on_paper.is_sorted()

pub fn Curve.without_gain() -> Curve {
  claim every plate: Coverage { result.printed(plate) == plate }

  Curve { on_paper: List.filled_by(solid + 1, plate => plate) }
}

// Joins the measurements, in any order, by straight lines from bare paper to a solid.
pub fn Curve.through(measurements: [Measurement]) -> Curve {
  claim if succeeds {
    every each in measurements { result.printed(each.plate) == each.paper }
  }

  var on_paper: List<Coverage> = [0]
  sorted = measurements.sorted_by(each => each.plate)
  for at, next in sorted {
    invariant every each in sorted[..at] {
      each.plate < on_paper.size and on_paper[each.plate] == each.paper
    }

    is_end = next.plate == 0 or next.plate == solid
    if is_end and next.paper != next.plate { fail Problem.moves_an_end(next.plate) }

    if next.plate < on_paper.size {
      if next.paper != on_paper[next.plate] { fail Problem.measured_twice(next.plate) }
    } else {
      if next.paper < on_paper[on_paper.size - 1] { fail Problem.falls(next.plate) }
      draw_line(edit on_paper, next)
    }
  }

  if on_paper.size <= solid {
    draw_line(edit on_paper, Measurement { plate: solid, paper: solid })
  }

  Curve { on_paper }
}

// Extends the table in a straight line from its last entry.
fn draw_line(edit on_paper: List<Coverage>, to: Measurement) {
  require 1 <= on_paper.size <= to.plate, on_paper[on_paper.size - 1] <= to.paper

  claim on_paper.size == to.plate + 1 and on_paper[to.plate] == to.paper
  claim on_paper[..old on_paper.size] == old on_paper
  claim if (old on_paper).is_sorted() { on_paper.is_sorted() }

  from = Measurement { plate: on_paper.size - 1, paper: on_paper[on_paper.size - 1] }
  run = to.plate - from.plate
  rise = to.paper - from.paper
  for step in 1..run + 1 { on_paper.push(from.paper + rise * step / run) }
}

// What the press prints from this coverage on the plate.
pub fn Curve.printed(self, plate: Coverage) -> Coverage { @on_paper[plate] }

// Returns the coverage to put on the plate, so that the press prints this ink value.
pub fn Curve.compensate(self, value: Fraction) -> Coverage {
  claim if value == 0.0 { result == 0 }
  claim if value == 1.0 { result == solid }

  // It's the smallest dot that prints dark enough.
  spec asked = coverage.nearest(value)
  claim @printed(result) >= asked
  claim if asked < solid {
    every smaller in 0..result { @printed(smaller) < asked }
  }

  wanted = coverage.nearest(value)

  // A press that fills in its shadows prints a solid from less, but a solid has to stay one.
  if wanted == solid { return solid }

  @on_paper.partition_point(printed => printed < wanted)
}

pub proof fn compensation_never_decreases(curve: Curve, less: Fraction, more: Fraction) {
  require less <= more

  claim curve.compensate(less) <= curve.compensate(more)

  coverage.nearest_keeps_order(less, more)
}
