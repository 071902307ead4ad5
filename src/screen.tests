type SmallSide = Int where 1 <= it <= 12
type Tenths = Int where 7 <= it <= 60
type HalfDegrees = Int where -800 <= it <= 800

fn Screen.all_cells(self) -> List<Cell> { @cells_between(0.0, F64(@height)) }

test "an unturned screen of one-pixel cells samples each pixel once, at its middle" {
  cells = Screen.new(3, 2, 1.0, each(0.0, 90.0, -180.0)).all_cells()
  expect cells.map(cell => (cell.x, cell.y)).sorted()
    == [(0, 0), (0, 1), (1, 0), (1, 1), (2, 0), (2, 1)]
  expect cells.all(cell => cell.center == vec2(F64(cell.x) + 0.5, F64(cell.y) + 0.5))
}

test "a center on the top or left edge is on the image, and one on the bottom or right isn't" {
  cells = Screen.new(3, 3, 1.5, 0.0).all_cells()
  expect cells.map(cell => (cell.x, cell.y)).sorted() == [(0, 0), (0, 1), (1, 0), (1, 1)]
}

test "an angle turns the rows counterclockwise" {
  // From the middle at (10.5, 10.5), the next cell is 8.66 to the right and 5 up.
  cells = Screen.new(21, 21, 10.0, 30.0).all_cells()
  expect cells.any(cell => (cell.x, cell.y) == (19, 5))
  expect not cells.any(cell => (cell.x, cell.y) == (19, 15))
}

test "an image that's smaller than a cell still has one" (angle: Degrees) {
  expect Screen.new(1, 2, each(3.0, 1e8), angle).all_cells().map(cell => (cell.x, cell.y))
    == [(0, 1)]
}

test "a strip is cut to the page" {
  screen = Screen.new(9, 7, 2.0, 15.0)
  expect screen.cells_between(-F64.infinity(), 1e300) == screen.all_cells()
  expect screen.cells_between(-5.0, 0.0).is_empty()
  expect screen.cells_between(7.0, 1e300).is_empty()
  expect screen.cells_between(5.0, 2.0).is_empty()
}

test "every angle gives a turn that passes its check" (angle: Degrees, thousandths: u32) {
  for each_angle in [angle, F64(thousandths) / 1000.0, -1e-20, 45.0 - 1e-14, -45.0, -1e308] {
    turn = Screen.new(1, 1, 1.0, each_angle).turn
    expect is_turn(turn.x, turn.y)
  }
}

// Tries every cell of a grid that's far larger than the image, by plain trigonometry. `margin`
// grows or shrinks the image, since rounding decides a center that's right on its edge.
fn model_centers(width: Int, height: Int, pitch: F64, angle: F64, margin: F64) -> List<Point> {
  cos = angle.to_radians().cos()
  sin = angle.to_radians().sin()
  var centers = List<Point>()
  for i in -20..=20 {
    for j in -20..=20 {
      x = F64(width / 2) + 0.5 + pitch * (F64(i) * cos + F64(j) * sin)
      y = F64(height / 2) + 0.5 + pitch * (F64(j) * cos - F64(i) * sin)
      if -margin < x < F64(width) + margin and -margin < y < F64(height) + margin {
        centers.push(vec2(x, y))
      }
    }
  }

  centers
}

test "strips together have each cell of the rotated grid exactly once" (
  width: SmallSide,
  height: SmallSide,
  pitch_tenths: Tenths,
  strip_tenths: Tenths,
  half_degrees: HalfDegrees,
) {
  pitch = F64(pitch_tenths) / 10.0
  angle = F64(half_degrees) / 2.0
  screen = Screen.new(width, height, pitch, angle)

  var found = List<Point>()
  for top in 0..height * 10 by strip_tenths {
    strip = screen.cells_between(F64(top) / 10.0, F64(top + strip_tenths) / 10.0)
    found.append(strip.map(cell => cell.center))
  }

  for center in model_centers(width, height, pitch, angle, margin: -1e-9) {
    expect found.count(other => (other - center).length() < 1e-9) == 1
  }

  allowed = model_centers(width, height, pitch, angle, margin: 1e-9)
  expect found.all(center => allowed.any(other => (other - center).length() < 1e-9))
}
