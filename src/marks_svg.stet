// Draws a film's marks as SVG elements, in mils from the film's center.
import ./film { Film }
import ./marks { Area }

pub fn draw(film: Film) -> Text {
  var text = ""
  for line in marks.trim_marks(film) { text.add("{rectangle(line)}\n") }
  for center in marks.targets(film) {
    for line in marks.cross(center) { text.add("{rectangle(line)}\n") }
    text.add("""
      <circle cx="{center.x}" cy="{center.y}" r="{marks.ring_radius}" fill="none" stroke="black" stroke-width="{marks.line_width}"/>

      """)
  }

  text
}

fn rectangle(area: Area) -> Text {
  (width, height) = (area.right - area.left, area.bottom - area.top)
  "<rect x=\"{area.left}\" y=\"{area.top}\" width=\"{width}\" height=\"{height}\"/>"
}
