// Draws a plate as a film positive: black dots on clear film, at the size that it's printed.
import ./dots_svg
import ./film { Film, mils_per_inch }
import ./marks_svg
import ./plate { Plate }

const cells_per_band = 32.0

// Passes the file to `add` a band at a time. With no `film`, the SVG is just the image.
pub fn write<E>(plate: Plate, film: Film?, add: fn([u8]) fails E) {
  // The bands run from the top of the image to the bottom, and each starts where the last ended.
  claim before Plate.dots_between(drawn, from, to) {
    identical(drawn, plate)
      and from <= to
      and if Plate.dots_between called {
        last Plate.dots_between(_, _, reached) returned _ and from == reached
      } else {
        from == 0.0
      }
  } except [add]

  claim if succeeds {
    last Plate.dots_between(_, _, reached) returned _ and reached == F64(plate.job.image.height)
  } except [add]

  job = plate.job
  height = job.image.height
  frame = if film is some(drawn_on) { film_frame(plate, drawn_on) } else { image_frame(plate) }
  add(frame.opening)

  var top = 0.0
  while top < F64(height) {
    invariant 0.0 <= top <= F64(height)
    invariant if Plate.dots_between called {
      last Plate.dots_between(_, _, reached) returned _ and reached == top
    } else {
      top == 0.0
    }

    bottom = min(top + cells_per_band * job.pitch(), F64(height))
    add(dots_svg.circles(plate.dots_between(top, bottom), job.pitch()))
    top = bottom
  }

  add(frame.closing)
}

// All that comes before the image's dots, and the tags that close it after them.
data Frame { opening: Text, closing: Text }

fn title(plate: Plate) -> Text {
  "<title>{plate.ink.name} plate, {plate.job.ruling} lines per inch at {plate.angle} degrees</title>"
}

fn image_frame(plate: Plate) -> Frame {
  job = plate.job
  (width, height) = (job.image.width, job.image.height)
  opening = """
    <svg xmlns="http://www.w3.org/2000/svg" width="{job.inches(width)}in" height="{job.inches(height)}in" viewBox="0 0 {width} {height}">
    {title(plate)}
    <g fill="black">

    """

  Frame { opening, closing: "</g>\n</svg>\n" }
}

// A film is drawn in mils from its center. The image's dots go in a group that counts in pixels
// and cuts them at its edge, so that they're written just as they are without a film.
fn film_frame(plate: Plate, film: Film) -> Frame {
  (width, height) = (film.extent.width.mils, film.extent.height.mils)
  (left, top) = (-film.half_image_width(), -film.half_image_height())
  job = plate.job
  marks = if film.has_marks { marks_svg.draw(film, plate) } else { "" }
  opening = """
    <svg xmlns="http://www.w3.org/2000/svg" width="{width / mils_per_inch}in" height="{height / mils_per_inch}in" viewBox="0 0 {width} {height}">
    {title(plate)}
    <g fill="black" transform="translate({width / 2.0} {height / 2.0})">
    {marks}<g transform="translate({left} {top}) scale({mils_per_inch / job.dpi})">
    <clipPath id="image"><rect width="{job.image.width}" height="{job.image.height}"/></clipPath>
    <g clip-path="url(#image)">

    """

  Frame { opening, closing: "</g>\n</g>\n</g>\n</svg>\n" }
}
