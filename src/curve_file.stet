// Reads a press's dot-gain curve. Each line has a patch's percent coverage on the plate and then on
// paper, as in "50 68" or "50%, 68%". A # starts a comment.
import ./coverage { Coverage, Percent, one_percent }
import ./dot_gain { Curve, Measurement }

pub type Problem =
  | bad_line(Int)
  | no_measurements
  | no_curve(dot_gain.Problem)
  | too_light(Coverage)

pub fn parse(text: Str) -> Curve {
  // In a curve that's accepted, each patch of 25% or more measured at least 5%.
  claim if succeeds {
    last Curve.through(patches) returned curve
      and result == curve
      and every patch in patches { patch.plate < 2500 or patch.paper >= 500 }
  }

  // One that's refused for that has no other fault, and the smallest such patch is named.
  claim if fails Problem.too_light(named) {
    last Curve.through(patches) returned _
      and (any patch in patches { patch.plate == named and patch.paper < 500 })
      and named >= 2500
      and every patch in patches {
        if 2500 <= patch.plate < named { patch.paper >= 500 }
      }
  }

  var measurements = List<Measurement>()

  // A lone CR ends a line too, or a comment would run on over the next measurements.
  with_line_feeds = text.replace("\r\n", "\n").replace("\r", "\n")
  for index, line in with_line_feeds.lines() {
    (content, _) = line.cut('#')
    if content.is_blank() { continue }
    measurements.push(parse_measurement(content) else fail Problem.bad_line(index + 1))
  }

  // A file of fractions from 0 to 1 would otherwise pass for a press with almost no gain.
  if measurements.all(each => each.plate <= one_percent) { fail Problem.no_measurements }

  curve = Curve.through(measurements) catch problem { fail Problem.no_curve(problem) }
  if measurements.filter(is_too_light).min_by(each => each.plate) is some(smallest) {
    fail Problem.too_light(smallest.plate)
  }

  curve
}

// No press loses this much, so it was probably measured as a fraction or a density. A smaller patch
// may print nothing at all, since a mesh loses fine dots.
fn is_too_light(patch: Measurement) -> Bool {
  patch.plate >= 25 * one_percent and patch.paper < 5 * one_percent
}

fn parse_measurement(line: Str) -> Measurement? {
  fields = if line.has(',') { line.split(',').list() } else { line.words().list() }
  [plate, paper] = fields else return none
  Measurement { plate: try parse_percent(plate), paper: try parse_percent(paper) }
}

// This takes more forms than an option does, since an instrument may have written the file.
fn parse_percent(field: Str) -> Coverage? {
  coverage.from_percent(try field.trim().trim_suffix("%").to_float())
}

pub fn Problem.message(self) -> Text {
  match self {
    :bad_line(number) => "line {number}: expected two percentages from 0 to 100, as in 50 68"
    :no_measurements => "it has no measurement above 1%: write percentages, as in 50 68"
    :no_curve(:measured_twice(plate)) => "{Percent(plate)}% has two different measurements"
    :no_curve(:falls(plate)) => "{Percent(plate)}% prints lighter than a smaller dot does"
    :no_curve(:moves_an_end(plate)) => "{Percent(plate)}% has to print as {Percent(plate)}%"
    :too_light(plate) => "{Percent(plate)}% measured under 5%: write percentages, as in 50 68"
  }
}
