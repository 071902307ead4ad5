// A rotated grid of square cells, laid over the image. Positions are in source pixels, from the
// image's top left corner.
part proofs/screen

import vectors { vec2 }
import extra/space
import ./ppm { Side }

pub type Point = vectors.Vec2<F64>

// Counterclockwise, as the image is seen.
pub type Degrees = F64 where it.is_finite()

// The length of a cell's side. The range keeps the number of cells across any image within an Int.
pub type Pitch = F64 where 1e-8 <= it <= 1e8

// A cell's column or row. The range is all that a float can count, and runs far past any image.
pub type Index = Int where -(1 << 53) <= it <= 1 << 53

// A direction within 45 degrees of level, with a length of 1. The prover can't follow a sine, so
// this is checked as each screen is made.
type Turn = Point where is_turn(it.x, it.y)

fn is_turn(cos: F64, sin: F64) -> Bool {
  0.7 <= cos <= 1.0 and -0.71 <= sin <= 0.71 and (cos * cos + sin * sin - 1.0).abs() <= 1e-14
}

// Whether there are few enough cells along a side that rounding can't blur one into the next.
// Every job that's small enough to be made is within this.
pub spec fn cells_stay_distinct(width: Side, height: Side, pitch: Pitch) -> Bool {
  F64(width) <= 1e9 * pitch and F64(height) <= 1e9 * pitch
}

// x and y are the source pixel that the cell samples.
pub data Cell { column: Index, row: Index, center: Point, x: Int, y: Int }

pub type Screen {
  pub readonly width: Side,
  pub readonly height: Side,
  pub readonly pitch: Pitch,
  origin: Point,  // The center of the cell in column 0 and row 0.
  turn: Turn,     // The direction in which a row runs.
}
  claim cells_stay_distinct(@width, @height, @pitch)
  claim @is_on_image(@origin)

pub fn Screen.new(width: Side, height: Side, pitch: Pitch, angle: Degrees) -> Screen {
  proved require cells_stay_distinct(width, height, pitch)

  claim result.width == width and result.height == height and result.pitch == pitch

  // A quarter turn leaves a square grid as it was. With the angle within 45 degrees of level,
  // columns always run down the image, which `cells_between` relies on.
  tilt = (angle.floor_mod(90.0) + 45.0).floor_mod(90.0) - 45.0

  // One cell is centered on the middle pixel, so even the smallest image has a cell.
  origin = vec2(F64(width / 2) + 0.5, F64(height / 2) + 0.5)

  // The image's y axis points down, which reverses angles.
  Screen { width, height, pitch, origin, turn: space.direction_from_degrees(-tilt) }
}

pub spec fn Screen.is_on_image(self, point: Point) -> Bool {
  0.0 <= point.x < F64(@width) and 0.0 <= point.y < F64(@height)
}

// The grid, as claims know it. It runs on past the image in every direction.
pub spec fn Screen.center_of(self, column: Index, row: Index) -> Point {
  vec2(
    @origin.x + (F64(column) * @turn.x - F64(row) * @turn.y) * @pitch,
    @origin.y + (F64(column) * @turn.y + F64(row) * @turn.x) * @pitch,
  )
}

// How far one point is from another, in cells.
pub spec fn Screen.offset(self, to: Point, from: Point) -> Point {
  vec2((to.x - from.x) / @pitch, (to.y - from.y) / @pitch)
}

pub spec fn length_squared(offset: Point) -> F64 { offset.x * offset.x + offset.y * offset.y }

// They're at least 0.99 of a cell apart.
pub spec fn Screen.are_a_cell_apart(self, a: Point, b: Point) -> Bool {
  length_squared(@offset(a, b)) >= 0.9801
}

// Every point of the image is within 0.715 of a cell from a center. Near an edge, that center may
// be off the image.
pub proof fn grid_has_no_gaps(screen: Screen, point: Point) {
  require screen.is_on_image(point)

  claim any column: Index {
    any row: Index {
      length_squared(screen.offset(screen.center_of(column, row), point)) <= 0.51
    }
  }

  position = screen.to_grid(point)
  nearest_cell_is_close(screen, point, nearest_index(position.x), nearest_index(position.y))
}

fn Screen.to_image(self, column: Index, row: Index) -> Point {
  claim identical(result, @center_of(column, row))

  @origin + vec2(F64(column), F64(row)).rotate(@turn) * @pitch
}

// The reverse of `to_image`: x is the column and y is the row.
fn Screen.to_grid(self, point: Point) -> Point {
  (point - @origin).rotate(vec2(@turn.x, -@turn.y)) / @pitch
}

// A pixel includes its top and left edges and not the others, so no point is in two.
pub spec fn is_in_pixel(point: Point, x: Int, y: Int) -> Bool {
  F64(x) <= point.x < F64(x) + 1.0 and F64(y) <= point.y < F64(y) + 1.0
}

pub spec fn Screen.samples_its_own_pixel(self, cell: Cell) -> Bool {
  0 <= cell.x < @width and 0 <= cell.y < @height and is_in_pixel(cell.center, cell.x, cell.y)
}

// A cell belongs to the screen only if its center is on the image.
fn Screen.cell_at(self, column: Index, row: Index) -> Cell? {
  claim (result is not none) == @is_on_image(@center_of(column, row))
  claim if result is some(cell) {
    cell.column == column and cell.row == row and @is_on_grid(cell) and @samples_its_own_pixel(cell)
  }

  center = @to_image(column, row)
  if not (0.0 <= center.x < F64(@width) and 0.0 <= center.y < F64(@height)) { return none }
  Cell { column, row, center, x: try center.x.to_int(), y: try center.y.to_int() }
}

pub spec fn Screen.is_on_grid(self, cell: Cell) -> Bool {
  identical(cell.center, @center_of(cell.column, cell.row))
}

pub spec fn Screen.is_a_center(self, point: Point) -> Bool {
  any column: Index {
    any row: Index { identical(point, @center_of(column, row)) }
  }
}

pub spec fn Screen.is_in_band(self, point: Point, top: F64, bottom: F64) -> Bool {
  @is_on_image(point) and top <= point.y < bottom
}

pub spec fn has_cell(cells: [Cell], column: Int, row: Int) -> Bool {
  any cell in cells { cell.column == column and cell.row == row }
}

// Returns the cells whose centers are at or below `top` and above `bottom`. It's meant for bands
// that are a few dozen cells tall, so that a whole plate never has to be in memory.
pub fn Screen.cells_between(self, top: F64, bottom: F64) -> List<Cell> {
  claim every cell in result {
    @is_on_grid(cell) and @samples_its_own_pixel(cell) and top <= cell.center.y < bottom
  }

  // None is missing.
  claim every column: Index {
    every row: Index {
      if @is_in_band(@center_of(column, row), top, bottom) { has_cell(result, column, row) }
    }
  }

  // None is doubled.
  claim every j, later in result {
    every i in 0..j { @are_a_cell_apart(result[i].center, later.center) }
  }

  if not (top < bottom and top < F64(@height) and 0.0 < bottom) { return [] }
  band = Band { top: max(top, 0.0), bottom: min(bottom, F64(@height)) }

  var cells = List<Cell>()
  (first_column, last_column) = @columns_crossing(band)
  for column in first_column..last_column + 1 {
    invariant @are_cells_up_to(cells, band, column, -(1 << 53))

    (first_row, last_row) = @rows_crossing(band, column)
    for row in first_row..last_row + 1 {
      invariant @are_cells_up_to(cells, band, column, row)

      if @cell_at(column, row) is some(cell) and top <= cell.center.y < bottom { cells.push(cell) }
    }
  }

  proof ordered_cells_are_apart(self, cells)
  cells
}

// The part of the image that's at or below `top` and above `bottom`.
data Band { top: F64, bottom: F64 }

spec fn Screen.holds(self, band: Band) -> Bool { 0.0 <= band.top <= band.bottom <= F64(@height) }

spec fn Screen.crosses(self, band: Band, column: Index, row: Index) -> Bool {
  opaque
  @is_in_band(@center_of(column, row), band.top, band.bottom)
}

// Returns the first and last columns that may have a cell in the band.
fn Screen.columns_crossing(self, band: Band) -> (Index, Index) {
  proved require @holds(band)

  claim every column: Index {
    every row: Index {
      if @crosses(band, column, row) { result.0 <= column <= result.1 }
    }
  }

  top_left = @to_grid(vec2(0.0, band.top)).x
  bottom_left = @to_grid(vec2(0.0, band.bottom)).x
  top_right = @to_grid(vec2(F64(@width), band.top)).x
  bottom_right = @to_grid(vec2(F64(@width), band.bottom)).x
  prove every column: Index {
    every row: Index {
      if @crosses(band, column, row) {
        min(top_left, bottom_left) - 0.5 <= F64(column) <= max(top_right, bottom_right) + 0.5
      }
    }
  } by {
    column_is_between_corners(self, band, column, row)
  }

  (round_down(min(top_left, bottom_left)), round_up(max(top_right, bottom_right)))
}

// Returns the first and last rows that may have a cell of this column in the band.
fn Screen.rows_crossing(self, band: Band, column: Index) -> (Index, Index) {
  proved require @holds(band)

  claim every row: Index {
    if @crosses(band, column, row) { result.0 <= row <= result.1 }
  }

  highest = @row_at(column, band.top)
  lowest = @row_at(column, band.bottom)
  prove every row: Index {
    if @crosses(band, column, row) { highest - 0.5 <= F64(row) <= lowest + 0.5 }
  } by {
    row_is_between_edges(self, band, column, row)
  }

  (round_down(highest), round_up(lowest))
}

// Where a column crosses a level line, counted in rows.
fn Screen.row_at(self, column: Index, y: F64) -> F64 {
  (y - @to_image(column, 0).y) / (@turn.x * @pitch)
}

fn round_down(position: F64) -> Index {
  claim every index: Index {
    if position - 0.5 <= F64(index) { result <= index }
  }

  position.floor().to_int(-(1 << 40), 1 << 40) else panic("a band is on the image")
}

fn round_up(position: F64) -> Index {
  claim every index: Index {
    if F64(index) <= position + 0.5 { index <= result }
  }

  -round_down(-position)
}
