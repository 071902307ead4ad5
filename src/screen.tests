type SmallSide = Int where 1 <= it <= 12
type Tenths = Int where 7 <= it <= 60
type HalfDegrees = Int where -800 <= it <= 800

fn Screen.all_cells(self) -> List<Cell> { @cells_between(0.0, F64(@height)) }

test "an unturned screen of one-pixel cells samples each pixel once, at its middle" {
  cells = Screen.new(3, 2, 1.0, each(0.0, 90.0, -180.0)).all_cells()
  expect cells.map(cell => (cell.x, cell.y)).sorted()
    == [(0, 0), (0, 1), (1, 0), (1, 1), (2, 0), (2, 1)]
  expect cells.all(cell => cell.center == vec2(F64(cell.x) + 0.5, F64(cell.y) + 0.5))
}

test "a center on the top or left edge is on the image, and one on the bottom or right isn't" {
  cells = Screen.new(3, 3, 1.5, 0.0).all_cells()
  expect cells.map(cell => (cell.x, cell.y)).sorted() == [(0, 0), (0, 1), (1, 0), (1, 1)]
}

test "an angle turns the rows counterclockwise" {
  // From the middle at (10.5, 10.5), the next cell is 8.66 to the right and 5 up.
  cells = Screen.new(21, 21, 10.0, 30.0).all_cells()
  expect cells.any(cell => (cell.x, cell.y) == (19, 5))
  expect not cells.any(cell => (cell.x, cell.y) == (19, 15))
}

test "an image that's smaller than a cell still has one" (angle: Degrees) {
  expect Screen.new(1, 2, each(3.0, 1e8), angle).all_cells().map(cell => (cell.x, cell.y))
    == [(0, 1)]
}

test "a band is cut to the image" {
  screen = Screen.new(9, 7, 2.0, 15.0)
  expect screen.cells_between(-F64.infinity(), 1e300) == screen.all_cells()
  expect screen.cells_between(-5.0, 0.0).is_empty()
  expect screen.cells_between(7.0, 1e300).is_empty()
  expect screen.cells_between(5.0, 2.0).is_empty()
}

test "every angle gives a turn that passes its check" (angle: Degrees, thousandths: u32) {
  for each_angle in [angle, F64(thousandths) / 1000.0, -1e-20, 45.0 - 1e-14, -45.0, -1e308] {
    turn = Screen.new(1, 1, 1.0, each_angle).turn
    expect is_turn(turn.x, turn.y)
  }
}

// Tries every cell of a grid that's far larger than the image, by plain trigonometry. `margin`
// grows or shrinks the image, since rounding decides a center that's right on its edge.
fn model_centers(width: Int, height: Int, pitch: F64, angle: F64, margin: F64) -> List<Point> {
  cos = angle.to_radians().cos()
  sin = angle.to_radians().sin()
  var centers = List<Point>()
  for i in -20..=20 {
    for j in -20..=20 {
      x = F64(width / 2) + 0.5 + pitch * (F64(i) * cos + F64(j) * sin)
      y = F64(height / 2) + 0.5 + pitch * (F64(j) * cos - F64(i) * sin)
      if -margin < x < F64(width) + margin and -margin < y < F64(height) + margin {
        centers.push(vec2(x, y))
      }
    }
  }

  centers
}

test "bands together have each cell of the rotated grid exactly once" (
  width: SmallSide,
  height: SmallSide,
  pitch_tenths: Tenths,
  band_tenths: Tenths,
  half_degrees: HalfDegrees,
) {
  pitch = F64(pitch_tenths) / 10.0
  angle = F64(half_degrees) / 2.0
  screen = Screen.new(width, height, pitch, angle)

  var found = List<Point>()
  for top in 0..height * 10 by band_tenths {
    band = screen.cells_between(F64(top) / 10.0, F64(top + band_tenths) / 10.0)
    found.append(band.map(cell => cell.center))
  }

  for center in model_centers(width, height, pitch, angle, margin: -1e-9) {
    expect found.count(other => (other - center).length() < 1e-9) == 1
  }

  allowed = model_centers(width, height, pitch, angle, margin: 1e-9)
  expect found.all(center => allowed.any(other => (other - center).length() < 1e-9))
}

// The centers within 12 cells of a point, by plain trigonometry.
fn model_centers_around(screen: Screen, angle: F64, point: Point) -> List<Point> {
  cos = angle.to_radians().cos()
  sin = angle.to_radians().sin()
  middle = vec2(F64(screen.width / 2) + 0.5, F64(screen.height / 2) + 0.5)
  offset = (point - middle) / screen.pitch
  first_i = (offset.x * cos - offset.y * sin).round() - 12.0
  first_j = (offset.x * sin + offset.y * cos).round() - 12.0
  List.filled_by(25 * 25, at => {
    (i, j) = (first_i + F64(at % 25), first_j + F64(at / 25))
    middle + vec2(i * cos + j * sin, j * cos - i * sin) * screen.pitch
  })
}

// Compares a square of the image with the model. It's 8 cells on a side, unless an edge cuts it.
fn expect_model_cells(screen: Screen, angle: F64, middle: Point) {
  reach = 4.0 * screen.pitch
  (left, right) = (max(middle.x - reach, 0.0), min(middle.x + reach, F64(screen.width)))
  (top, bottom) = (max(middle.y - reach, 0.0), min(middle.y + reach, F64(screen.height)))
  cells = screen.cells_between(top, middle.y) + screen.cells_between(middle.y, bottom)
  found = cells.map(cell => cell.center).filter(center => left <= center.x < right)
  model = model_centers_around(screen, angle, middle)

  // An SVG rounds a position by this much, and rounding decides a center that's right on an edge.
  slack = screen.pitch / 10_000.0
  for center in model {
    if left + slack < center.x < right - slack and top + slack < center.y < bottom - slack {
      expect found.count(other => (other - center).length() < slack) == 1
    }
  }

  expect found.all(center => model.any(other => (other - center).length() < slack))
}

type Percent = Int where 0 <= it <= 100

// Cells run from a thousandth of a pixel, below which a band of the thinnest image is too long for
// a quick test, up to the largest that --dpi and --ruling give.
type PitchPower = Int where -300 <= it <= 700

test "tiny and huge cells are on the grid, anywhere down the tallest image" (
  pitch_power: PitchPower,
  half_degrees: HalfDegrees,
  across: Percent,
  down: Percent,
) {
  pitch = (10.0).pow(F64(pitch_power) / 100.0)
  angle = F64(half_degrees) / 2.0
  width = (pitch * 40.0).to_int_clamped(1, 0x7fff_ffff)
  height = (pitch * 1e9).to_int_clamped(1, 0x7fff_ffff)

  middle = vec2(F64(width) * F64(across), F64(height) * F64(down)) / 100.0
  expect_model_cells(Screen.new(width, height, pitch, angle), angle, middle)
}

test "the default screens reach the corners of a poster and of a long banner" {
  angle = each(15.0, 75.0, 0.0, 45.0)
  (width, height) = each((5400, 7200), (60_000, 900))
  screen = Screen.new(width, height, 300.0 / 45.0, angle)
  for x in [0.0, F64(width)] {
    for y in [0.0, F64(height)] { expect_model_cells(screen, angle, vec2(x, y)) }
  }
}
