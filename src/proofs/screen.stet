// The geometry behind a screen's claims. Each bound leaves room for rounding.
part of screen

// Turning a cell's center to the image and back again finds that cell.
proof fn center_maps_back(screen: Screen, column: Index, row: Index) {
  require is_near(column), is_near(row)

  spec found = screen.to_grid(screen.center_of(column, row))
  claim (found.x - F64(column)).abs() <= 0.001
  claim (found.y - F64(row)).abs() <= 0.001
}

// ---- The image is near the origin, where rounding is slight.

spec fn is_near(index: Index) -> Bool { F64(index).abs() <= 3e9 }

spec fn Screen.is_near_image(self, point: Point) -> Bool {
  point.x.abs() <= 1e10 * @pitch and point.y.abs() <= 1e10 * @pitch
}

proof fn cell_on_image_is_near(screen: Screen, column: Index, row: Index) {
  require screen.is_on_image(screen.center_of(column, row))

  claim is_near(column) and is_near(row)

  turn = screen.turn
  right = F64(column) * turn.x - F64(row) * turn.y
  down = F64(column) * turn.y + F64(row) * turn.x
  offset_on_image_is_small(screen.origin.x, right, screen.pitch, F64(screen.width))
  offset_on_image_is_small(screen.origin.y, down, screen.pitch, F64(screen.height))
  small_offset_is_near(F64(column), F64(row), turn.x, turn.y)
}

proof fn offset_on_image_is_small(origin: F64, offset: F64, pitch: Pitch, side: F64) {
  require offset.abs() <= 1e17, 0.0 <= origin < side <= 3e9, side <= 1e9 * pitch
  require 0.0 <= origin + offset * pitch < side

  claim offset.abs() <= 1.1e9
}

proof fn small_offset_is_near(column: F64, row: F64, cos: F64, sin: F64) {
  spec right = column * cos - row * sin
  spec down = column * sin + row * cos

  require is_turn(cos, sin), column.abs() <= 1e16, row.abs() <= 1e16
  require right.abs() <= 1.1e9, down.abs() <= 1.1e9

  claim column.abs() <= 3e9 and row.abs() <= 3e9

  prove (right * cos + down * sin - column).abs() <= 1000.0
  prove (down * cos - right * sin - row).abs() <= 1000.0
}

proof fn near_cell_is_near_image(screen: Screen, column: Index, row: Index) {
  require is_near(column), is_near(row)

  claim screen.is_near_image(screen.center_of(column, row))
}

// ---- Distances are the same on the grid as on the image.

// Whether these are one offset, in cells: along the image's sides, and along the grid's.
spec fn is_same_offset(on_image: Point, on_grid: Point, cos: F64, sin: F64) -> Bool {
  is_turn(cos, sin)
    and on_image.x.abs() <= 3e10
    and on_image.y.abs() <= 3e10
    and (on_grid.x - (on_image.x * cos + on_image.y * sin)).abs() <= 0.0003
    and (on_grid.y - (on_image.y * cos - on_image.x * sin)).abs() <= 0.0003
}

proof fn to_grid_keeps_offsets(screen: Screen, a: Point, b: Point) {
  require screen.is_near_image(a), screen.is_near_image(b)

  spec on_grid = screen.to_grid(a) - screen.to_grid(b)
  claim is_same_offset(screen.offset(a, b), on_grid, screen.turn.x, screen.turn.y)

  (cos, sin) = (screen.turn.x, screen.turn.y)
  (right, down) = ((a.x - b.x) / screen.pitch, (a.y - b.y) / screen.pitch)
  prove right.abs() <= 3e10 and down.abs() <= 3e10
  prove (screen.to_grid(a).x - screen.to_grid(b).x - (right * cos + down * sin)).abs() <= 0.0003
  prove (screen.to_grid(a).y - screen.to_grid(b).y - (down * cos - right * sin)).abs() <= 0.0003
}

proof fn turning_keeps_length(on_image: Point, on_grid: Point, cos: F64, sin: F64) {
  require is_same_offset(on_image, on_grid, cos, sin)
  require on_image.x.abs() <= 2.0, on_image.y.abs() <= 2.0

  claim (length_squared(on_grid) - length_squared(on_image)).abs() <= 0.005

  exact = vec2(on_image.x * cos + on_image.y * sin, on_image.y * cos - on_image.x * sin)

  // A true turn keeps the length, and the grid's offset is very near it.
  prove (length_squared(exact) - length_squared(on_image)).abs() <= 1e-6
  squares_stay_close(on_grid.x, exact.x)
  squares_stay_close(on_grid.y, exact.y)
}

proof fn squares_stay_close(a: F64, b: F64) {
  require b.abs() <= 3.5, (a - b).abs() <= 0.0003

  claim (a * a - b * b).abs() <= 0.0022
}

proof fn long_on_grid_is_long(on_image: Point, on_grid: Point, cos: F64, sin: F64) {
  require is_same_offset(on_image, on_grid, cos, sin)
  require on_grid.x.abs() >= 0.997 or on_grid.y.abs() >= 0.997

  claim length_squared(on_image) >= 0.9801

  if on_image.x.abs() <= 2.0 and on_image.y.abs() <= 2.0 {
    turning_keeps_length(on_image, on_grid, cos, sin)
  }
}

proof fn short_on_grid_is_short(on_image: Point, on_grid: Point, cos: F64, sin: F64) {
  require is_same_offset(on_image, on_grid, cos, sin)
  require on_grid.x.abs() <= 0.502, on_grid.y.abs() <= 0.502

  claim length_squared(on_image) <= 0.51

  exact = vec2(on_image.x * cos + on_image.y * sin, on_image.y * cos - on_image.x * sin)

  // Turning it back gives the offset on the image.
  prove (exact.x * cos - exact.y * sin - on_image.x).abs() <= 0.01
  prove (exact.x * sin + exact.y * cos - on_image.y).abs() <= 0.01  // The same for y.
  prove on_image.x.abs() <= 2.0 and on_image.y.abs() <= 2.0
  turning_keeps_length(on_image, on_grid, cos, sin)
}

// ---- So cells are evenly spread.

proof fn indexes_are_one_apart(a: Index, b: Index, near_a: F64, near_b: F64) {
  require a != b, is_near(a), is_near(b)
  require (near_a - F64(a)).abs() <= 0.001, (near_b - F64(b)).abs() <= 0.001

  claim (near_a - near_b).abs() >= 0.997
}

proof fn different_cells_are_apart(screen: Screen, a: (Index, Index), b: (Index, Index)) {
  spec center_a = screen.center_of(a.0, a.1)
  spec center_b = screen.center_of(b.0, b.1)

  require a != b, screen.is_on_image(center_a), screen.is_on_image(center_b)

  claim screen.are_a_cell_apart(center_a, center_b)

  cell_on_image_is_near(screen, a.0, a.1)
  cell_on_image_is_near(screen, b.0, b.1)
  center_maps_back(screen, a.0, a.1)
  center_maps_back(screen, b.0, b.1)
  (found_a, found_b) = (screen.to_grid(center_a), screen.to_grid(center_b))
  if a.0 != b.0 {
    indexes_are_one_apart(a.0, b.0, found_a.x, found_b.x)
  } else {
    indexes_are_one_apart(a.1, b.1, found_a.y, found_b.y)
  }

  to_grid_keeps_offsets(screen, center_a, center_b)
  on_image = screen.offset(center_a, center_b)
  long_on_grid_is_long(on_image, found_a - found_b, screen.turn.x, screen.turn.y)
}

spec fn Screen.is_on_image_or_edge(self, point: Point) -> Bool {
  0.0 <= point.x <= F64(@width) and 0.0 <= point.y <= F64(@height)
}

proof fn image_is_near_on_grid(screen: Screen, point: Point) {
  require screen.is_on_image_or_edge(point)

  claim screen.is_near_image(point)
  claim screen.to_grid(point).x.abs() <= 2e9 and screen.to_grid(point).y.abs() <= 2e9

  prove (point.x - screen.origin.x).abs() <= 1.1e9 * screen.pitch
  prove (point.y - screen.origin.y).abs() <= 1.1e9 * screen.pitch
}

spec fn nearest_index(position: F64) -> Index {
  position.round().to_int(-3_000_000_000, 3_000_000_000) else 0
}

proof fn nearest_index_is_close(position: F64) {
  require position.abs() <= 2e9

  claim is_near(nearest_index(position))
  claim (F64(nearest_index(position)) - position).abs() <= 0.5001
}

proof fn errors_add_up(found: F64, index: F64, position: F64) {
  require position.abs() <= 2e9, (found - index).abs() <= 0.001, (index - position).abs() <= 0.5001

  claim (found - position).abs() <= 0.502
}

proof fn nearest_cell_is_close(screen: Screen, point: Point, column: Index, row: Index) {
  spec position = screen.to_grid(point)

  require screen.is_on_image(point)
  require column == nearest_index(position.x), row == nearest_index(position.y)

  spec center = screen.center_of(column, row)
  claim length_squared(screen.offset(center, point)) <= 0.51

  image_is_near_on_grid(screen, point)
  nearest_index_is_close(position.x)
  nearest_index_is_close(position.y)
  center_maps_back(screen, column, row)
  found = screen.to_grid(center)
  errors_add_up(found.x, F64(column), position.x)
  errors_add_up(found.y, F64(row), position.y)
  near_cell_is_near_image(screen, column, row)
  to_grid_keeps_offsets(screen, center, point)
  short_on_grid_is_short(
    screen.offset(center, point),
    found - position,
    screen.turn.x,
    screen.turn.y,
  )
}

// ---- The search of a band starts early enough and ends late enough.

spec fn comes_before(cell: Cell, column: Int, row: Int) -> Bool {
  cell.column < column or (cell.column == column and cell.row < row)
}

spec fn are_in_order(cells: [Cell]) -> Bool {
  every j, later in cells {
    every i in 0..j { comes_before(cells[i], later.column, later.row) }
  }
}

proof fn ordered_cells_are_apart(screen: Screen, cells: [Cell]) {
  require are_in_order(cells)
  require every cell in cells { screen.is_on_grid(cell) and screen.is_on_image(cell.center) }

  claim every j, later in cells {
    every i in 0..j { screen.are_a_cell_apart(cells[i].center, later.center) }
  } by {
    different_cells_are_apart(screen, (cells[i].column, cells[i].row), (later.column, later.row))
  }
}

// Whether these are just the band's cells that come before this column and row.
spec fn Screen.are_cells_up_to(self, cells: [Cell], band: Band, column: Int, row: Int) -> Bool {
  are_in_order(cells)
    and (every cell in cells {
      @is_on_grid(cell)
        and @samples_its_own_pixel(cell)
        and band.top <= cell.center.y < band.bottom
        and comes_before(cell, column, row)
    })
    and (every c: Index {
      every r: Index {
        if (c < column or (c == column and r < row)) and @crosses(band, c, r) {
          has_cell(cells, c, r)
        }
      }
    })
}

proof fn column_is_between_corners(screen: Screen, band: Band, column: Index, row: Index) {
  require screen.holds(band), screen.crosses(band, column, row)

  spec top_left = screen.to_grid(vec2(0.0, band.top)).x
  spec bottom_left = screen.to_grid(vec2(0.0, band.bottom)).x
  spec top_right = screen.to_grid(vec2(F64(screen.width), band.top)).x
  spec bottom_right = screen.to_grid(vec2(F64(screen.width), band.bottom)).x
  claim min(top_left, bottom_left) - 0.5 <= F64(column) <= max(top_right, bottom_right) + 0.5

  center = screen.center_of(column, row)
  cell_on_image_is_near(screen, column, row)
  center_maps_back(screen, column, row)
  image_is_near_on_grid(screen, center)
  image_is_near_on_grid(screen, vec2(0.0, band.top))
  image_is_near_on_grid(screen, vec2(0.0, band.bottom))
  image_is_near_on_grid(screen, vec2(F64(screen.width), band.top))
  image_is_near_on_grid(screen, vec2(F64(screen.width), band.bottom))
  (left_y, right_y) = if screen.turn.y >= 0.0 {
    (band.top, band.bottom)
  } else {
    (band.bottom, band.top)
  }

  (first, last) = (vec2(0.0, left_y), vec2(F64(screen.width), right_y))
  columns_rise_along_turn(screen, first, center)
  columns_rise_along_turn(screen, center, last)
  found = screen.to_grid(center).x
  is_nearly_between(
    min(top_left, bottom_left),
    screen.to_grid(first).x,
    found,
    F64(column),
    screen.to_grid(last).x,
    max(top_right, bottom_right),
  )
}

proof fn is_nearly_between(low: F64, first: F64, found: F64, index: F64, last: F64, high: F64) {
  require low <= first, first <= found + 0.01, found <= last + 0.01, last <= high
  require first.abs() <= 2e9, found.abs() <= 2e9, last.abs() <= 2e9, (found - index).abs() <= 0.001
  require low.abs() <= 2e9, high.abs() <= 2e9

  claim low - 0.5 <= index <= high + 0.5
}

proof fn columns_rise_along_turn(screen: Screen, from: Point, to: Point) {
  require screen.is_on_image_or_edge(from), screen.is_on_image_or_edge(to), from.x <= to.x
  require if screen.turn.y >= 0.0 { from.y <= to.y } else { to.y <= from.y }

  claim screen.to_grid(from).x <= screen.to_grid(to).x + 0.01
}

proof fn row_is_between_edges(screen: Screen, band: Band, column: Index, row: Index) {
  require screen.holds(band), screen.crosses(band, column, row)

  claim screen.row_at(column, band.top) - 0.5 <= F64(row)
  claim F64(row) <= screen.row_at(column, band.bottom) + 0.5

  cell_on_image_is_near(screen, column, row)
}
