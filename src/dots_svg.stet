// Draws dots as SVG circles, for an image or for a square of a strip.
import ./dot_size
import ./plate { Dot }

// `pitch` is the length of a cell's side, in the same units as the dots' centers.
pub fn circles(dots: [Dot], pitch: F64) -> Text {
  places = decimal_places(pitch)
  var text = ""
  for dot in dots {
    x = dot.center.x.to_fixed(places)
    y = dot.center.y.to_fixed(places)
    radius = (dot_size.radius(dot.coverage) * pitch).to_fixed(places)
    text.add("<circle cx=\"{x}\" cy=\"{y}\" r=\"{radius}\"/>\n")
  }

  text
}

// Enough that rounding moves nothing by more than a ten-thousandth of a cell.
fn decimal_places(pitch: F64) -> Int {
  var places = 1
  while 0.5 / (10.0).powi(places) > pitch / 10_000.0 { places += 1 }
  places
}
