// The places where a grain can lie. They're packed like a honeycomb, so every other row is shifted
// by half a cell, and each cell has six neighbors.
//
// Cells are numbered from the top left. Rows have 104 and 103 cells by turns, which puts each
// neighbor at the same offset from every cell.
import shading { Vec2, vec2 }

pub const row_count = 184
pub const cell_count = 19_044

// Columns are half a cell wide, so a row has a cell in every second one.
pub const column_count = 207
pub const middle_column = 103

// The world is measured in cell widths. Kernels lie flat, so rows are closer together than that.
pub const row_height = 0.75

pub type Cell = Int where 0 <= it < cell_count

pub table Side | offset: Int {
  up_left      | -104
  up_right     | -103
  left         | -1
  right        | 1
  down_left    | 103
  down_right   | 104
}

// The sides just above and below `left` or `right`.
pub fn Side.upper(self) -> Side {
  if self == :left { :up_left } else { :up_right }
}

pub fn Side.lower(self) -> Side {
  if self == :left { :down_left } else { :down_right }
}

pub fn row_of(cell: Cell) -> Int { 2 * cell / column_count }

pub fn column_of(cell: Cell) -> Int { 2 * cell % column_count }

// The first cell of a row. That of the next row is one past its last.
pub fn row_start(row: Int) -> Int { (row * column_count + 1) / 2 }

// x runs right from the bin's center line, and y runs down from its top.
pub fn center_of(cell: Cell) -> Vec2 {
  vec2(F32(column_of(cell) - middle_column) / 2, F32(row_of(cell)) * row_height)
}

// The nearest cell to a point, or none if that's outside the lattice.
pub fn cell_at(point: Vec2) -> Cell? {
  // The cart pours at this height.
  claim if result is some(cell) and point.y == row_height { row_of(cell) == 1 }

  row = try (point.y / row_height).round().to_int()
  if not (0 <= row < row_count) or point.x.abs() > 51 { return none }
  first = row_start(row)
  Cell.of(first + try (point.x - center_of(first).x).round().to_int())
}

// To go straight up or down, bear left from these cells and right from the others.
pub fn zigzags_left(cell: Cell) -> Bool { row_of(cell) % 2 == 1 }

// The border is always solid, so anything that isn't has all six of its neighbors.
pub fn is_border(cell: Cell) -> Bool {
  not (1 <= row_of(cell) < row_count - 1 and 2 <= column_of(cell) < column_count - 2)
}

// Whether two cells touch. This goes by where they are, and knows nothing of the offsets.
pub spec fn are_adjacent(a: Cell, b: Cell) -> Bool {
  rows = (row_of(a) - row_of(b)).abs()
  columns = (column_of(a) - column_of(b)).abs()
  (rows == 0 and columns == 2) or (rows == 1 and columns == 1)
}

pub fn neighbor(cell: Cell, side: Side) -> Cell {
  require not is_border(cell)
  claim result == cell + side.offset and are_adjacent(cell, result)

  cell + side.offset
}

expect row_start(row_count) == cell_count
expect (row_of(103), column_of(103), row_of(104), column_of(104)) == (0, 206, 1, 1)

test "a cell is the nearest one to its own center" (cell: Cell) {
  expect is_border(cell) or cell_at(center_of(cell) + vec2(0.3, -0.3)) == cell
}
