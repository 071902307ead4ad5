// Draws a plate as a film positive: black dots on a clear page, at the size that it's printed.
import ./dot_size
import ./plate { Plate }

const cells_per_strip = 32.0

// Passes the file to `add` a strip at a time.
pub fn write<E>(plate: Plate, add: fn([u8]) fails E) {
  // The strips run from the top of the page to the bottom, and each starts where the last ended.
  claim before Plate.dots_between(drawn, from, to) {
    identical(drawn, plate)
      and from <= to
      and if Plate.dots_between called {
        last Plate.dots_between(_, _, reached) returned _ and from == reached
      } else {
        from == 0.0
      }
  } except [add]

  claim if succeeds {
    last Plate.dots_between(_, _, reached) returned _ and reached == F64(plate.job.image.height)
  } except [add]

  job = plate.job
  (width, height) = (job.image.width, job.image.height)
  add("""
    <svg xmlns="http://www.w3.org/2000/svg" width="{job.inches(width)}in" height="{job.inches(height)}in" viewBox="0 0 {width} {height}">
    <title>{plate.ink.name} plate, {job.ruling} lines per inch at {plate.angle} degrees</title>
    <g fill="black">

    """)

  var top = 0.0
  while top < F64(height) {
    invariant 0.0 <= top <= F64(height)
    invariant if Plate.dots_between called {
      last Plate.dots_between(_, _, reached) returned _ and reached == top
    } else {
      top == 0.0
    }

    bottom = min(top + cells_per_strip * job.pitch(), F64(height))
    add(circles(plate, top, bottom))
    top = bottom
  }

  add("</g>\n</svg>\n")
}

fn circles(plate: Plate, top: F64, bottom: F64) -> Text {
  pitch = plate.job.pitch()
  places = decimal_places(pitch)
  var text = ""
  for dot in plate.dots_between(top, bottom) {
    x = dot.center.x.to_fixed(places)
    y = dot.center.y.to_fixed(places)
    radius = (dot_size.radius(dot.coverage) * pitch).to_fixed(places)
    text.add("<circle cx=\"{x}\" cy=\"{y}\" r=\"{radius}\"/>\n")
  }

  text
}

// Enough that rounding moves nothing by more than a ten-thousandth of a cell.
fn decimal_places(pitch: F64) -> Int {
  var places = 1
  while 0.5 / (10.0).powi(places) > pitch / 10_000.0 { places += 1 }
  places
}
