// Draws a film's marks as SVG elements, in mils from the film's center.
import ./dots_svg
import ./film { Film }
import ./label
import ./marks { Area }
import ./plate { Plate }
import ./tints

pub fn draw(film: Film, plate: Plate) -> Text {
  shared_marks(film) + strip(film, plate) + plate_label(film, plate)
}

// These take no plate, so they can't differ from one ink to the next.
fn shared_marks(film: Film) -> Text {
  var text = ""
  for line in marks.trim_marks(film) { text.add("{rectangle(line)}\n") }
  for center in marks.targets(film) {
    for line in marks.cross(center) { text.add("{rectangle(line)}\n") }
    text.add("""
      <circle cx="{center.x}" cy="{center.y}" r="{marks.ring_radius}" fill="none" stroke="black" stroke-width="{marks.line_width}"/>

      """)
  }

  text
}

fn strip(film: Film, plate: Plate) -> Text {
  ruling = plate.job.ruling
  var text = ""
  for index, coverage in tints.coverages {
    square = marks.square(film, plate.ink, index)
    dots = tints.dots(square.middle(), coverage, ruling, plate.angle)
    text.add("""
      <clipPath id="square{index}">{rectangle(square)}</clipPath>
      <g clip-path="url(#square{index})">
      {dots_svg.circles(dots, tints.pitch(ruling))}</g>

      """)
  }

  text
}

fn plate_label(film: Film, plate: Plate) -> Text {
  area = marks.label_area(film, plate.ink)
  words = label.text(plate.ink, plate.job.ruling, plate.angle)
  size = label.font_size(words, area.right - area.left)
  """
    <text x="{area.middle().x}" y="{area.bottom - label.room_below_baseline}" text-anchor="middle" font-family="monospace" font-size="{size}">{words}</text>

    """
}

fn rectangle(area: Area) -> Text {
  (width, height) = (area.right - area.left, area.bottom - area.top)
  "<rect x=\"{area.left}\" y=\"{area.top}\" width=\"{width}\" height=\"{height}\"/>"
}
