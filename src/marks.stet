// Where a film's marks go. Positions are in mils from the film's center, and y points down.
import vectors { vec2 }
import ./film { Film }
import ./inks { Ink }
import ./screen { Point }

pub const line_width = 15.0

// This is measured to the middle of the ring's line.
pub const ring_radius = 125.0

const cross_arm = 200.0

pub const square_side = 250.0

// These are distances out from the image's edge.
const target_out = 550.0
const trim_from = 100.0
const trim_to = 300.0
const label_from = 350.0
const label_to = 500.0
const strip_from = 550.0
const strip_to = 800.0

// These are distances from the film's vertical center line.
const strip_inner = 500.0
const strip_outer = 2500.0

pub data Area { left: F64, top: F64, right: F64, bottom: F64 }

pub fn Area.middle(self) -> Point { vec2((@left + @right) / 2.0, (@top + @bottom) / 2.0) }

// The centers of the registration targets.
pub fn targets(film: Film) -> [Point; 4] {
  (x, y) = (film.half_image_width() + target_out, film.half_image_height() + target_out)
  [vec2(0.0, -y), vec2(x, 0.0), vec2(0.0, y), vec2(-x, 0.0)]
}

pub fn cross(center: Point) -> [Area; 2] {
  [
    level_line(center.x - cross_arm, center.x + cross_arm, center.y),
    upright_line(center.x, center.y - cross_arm, center.y + cross_arm),
  ]
}

pub fn trim_marks(film: Film) -> [Area; 8] {
  (x, y) = (film.half_image_width(), film.half_image_height())
  [
    level_line(-x - trim_to, -x - trim_from, -y),
    level_line(x + trim_from, x + trim_to, -y),
    level_line(-x - trim_to, -x - trim_from, y),
    level_line(x + trim_from, x + trim_to, y),
    upright_line(-x, -y - trim_to, -y - trim_from),
    upright_line(x, -y - trim_to, -y - trim_from),
    upright_line(-x, y + trim_from, y + trim_to),
    upright_line(x, y + trim_from, y + trim_to),
  ]
}

// One of the eight squares in an ink's strip, counted from the left.
pub fn square(film: Film, ink: Ink, index: Int) -> Area {
  require 0 <= index < 8

  strip = own_area(film, ink, strip_from, strip_to)
  left = strip.left + F64(index) * square_side
  Area { ..strip, left, right: left + square_side }
}

pub fn label_area(film: Film, ink: Ink) -> Area { own_area(film, ink, label_from, label_to) }

// An area that's as long as the strip, in the ink's own corner, so that it prints in one ink.
fn own_area(film: Film, ink: Ink, from: F64, to: F64) -> Area {
  y = film.half_image_height()
  (left, right) = match ink {
    :cyan | :yellow => (-strip_outer, -strip_inner)
    :magenta | :black => (strip_inner, strip_outer)
  }

  match ink {
    :cyan | :magenta => Area { left, top: -y - to, right, bottom: -y - from }
    :yellow | :black => Area { left, top: y + from, right, bottom: y + to }
  }
}

fn level_line(left: F64, right: F64, y: F64) -> Area {
  Area { left, top: y - line_width / 2.0, right, bottom: y + line_width / 2.0 }
}

fn upright_line(x: F64, top: F64, bottom: F64) -> Area {
  Area { left: x - line_width / 2.0, top, right: x + line_width / 2.0, bottom }
}

// They're at least 0.05 of an inch apart.
spec fn are_apart(a: Area, b: Area) -> Bool {
  a.right + 50.0 <= b.left
    or b.right + 50.0 <= a.left
    or a.bottom + 50.0 <= b.top
    or b.bottom + 50.0 <= a.top
}

// It's whole on the film, and clear of the image.
spec fn is_in_margin(area: Area, film: Film) -> Bool {
  (width, height) = (film.image.width.mils, film.image.height.mils)
  image = Area { left: -width / 2.0, top: -height / 2.0, right: width / 2.0, bottom: height / 2.0 }
  are_apart(area, image)
    and -film.extent.width.mils / 2.0 <= area.left < area.right <= film.extent.width.mils / 2.0
    and -film.extent.height.mils / 2.0 <= area.top < area.bottom <= film.extent.height.mils / 2.0
}

spec fn ring_area(center: Point) -> Area {
  reach = ring_radius + line_width / 2.0
  Area {
    left: center.x - reach,
    top: center.y - reach,
    right: center.x + reach,
    bottom: center.y + reach,
  }
}

pub proof fn trim_marks_are_in_margin(film: Film) {
  require film.has_marks

  claim every line in trim_marks(film) { is_in_margin(line, film) }

  (x, y) = (film.half_image_width(), film.half_image_height())
  level_pair_is_in_margin(film, -y)
  level_pair_is_in_margin(film, y)
  upright_pair_is_in_margin(film, -x)
  upright_pair_is_in_margin(film, x)
}

proof fn level_pair_is_in_margin(film: Film, y: F64) {
  require film.has_marks, -film.half_image_height() <= y <= film.half_image_height()

  spec x = film.half_image_width()
  claim is_in_margin(level_line(-x - trim_to, -x - trim_from, y), film)
  claim is_in_margin(level_line(x + trim_from, x + trim_to, y), film)
}

proof fn upright_pair_is_in_margin(film: Film, x: F64) {
  require film.has_marks, -film.half_image_width() <= x <= film.half_image_width()

  spec y = film.half_image_height()
  claim is_in_margin(upright_line(x, -y - trim_to, -y - trim_from), film)
  claim is_in_margin(upright_line(x, y + trim_from, y + trim_to), film)
}

spec fn target_is_in_margin(center: Point, film: Film) -> Bool {
  is_in_margin(ring_area(center), film)
    and is_in_margin(cross(center)[0], film)
    and is_in_margin(cross(center)[1], film)
}

pub proof fn targets_are_in_margin(film: Film) {
  require film.has_marks

  claim every center in targets(film) { target_is_in_margin(center, film) }

  prove target_is_in_margin(targets(film)[0], film)
  prove target_is_in_margin(targets(film)[1], film)
  prove target_is_in_margin(targets(film)[2], film)
  prove target_is_in_margin(targets(film)[3], film)
}

pub proof fn own_marks_are_in_margin(film: Film, ink: Ink) {
  require film.has_marks

  claim is_in_margin(label_area(film, ink), film)
  claim every index in 0..8 { is_in_margin(square(film, ink, index), film) }
}
