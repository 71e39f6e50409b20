// Makes the bin's walls match a design. A wall can only be built in a gap, so where there's grain
// in the way, the fitter first brings a gap to that cell by shifting a line of grains along.
import ./bin { Bin, have_same_grain }
import ./design { Design }
import ./lattice { Cell, Side, cell_count, center_of, neighbor, row_count, row_start }

// Says for each cell whether the design has a wall there.
pub fn blueprint(design: Design) -> List<Bool> {
  cone = design.fitted_cone()
  var is_wall = List.filled(cell_count, true)
  for row in 1..row_count - 1 {
    half_width = design.half_width_at(center_of(row_start(row)).y)
    for cell in row_start(row)..row_start(row + 1) {
      at = center_of(cell)
      is_wall[cell] = at.x.abs() > half_width or cone.covers(at)
    }
  }

  is_wall
}

// Returns whether every wall was built. If not, the grain that's in the way has nowhere to go.
pub fn fit(edit bin: Bin, is_wall: [Bool]) -> Bool {
  claim have_same_grain(old bin, bin)

  // The walls come down first, to make room.
  for cell in 0..cell_count {
    if bin.has_wall(cell) and not is_wall[cell] { bin.set_wall(cell, false) }
  }

  // Working from the bottom up leaves the way open above the grain that's being lifted.
  var visited_for = List.filled(cell_count, -1)
  for cell in reverse 0..cell_count {
    if not is_wall[cell] or bin.has_wall(cell) { continue }
    if bin.has_grain(cell) {
      path = way_out(bin, cell, edit visited_for) else return false
      for step in reverse path { _ = bin.slide(step.from, step.side) }
    }

    bin.set_wall(cell, true)
  }

  true
}

data Step { from: Cell, side: Side }

// A way through the grain to a gap. It heads straight up wherever it can, so layers rise whole.
fn way_out(bin: Bin, start: Cell, edit visited_for: List<Int>) -> List<Step>? {
  var path = List<Step>(), here = start
  visited_for[start] = start
  while not bin.has_gap(here) {
    next = upward_first(here).first_where(side => {
      not bin.has_wall(neighbor(here, side)) and visited_for[neighbor(here, side)] != start
    })

    if next is some(side) {
      path.push(Step { from: here, side })
      here = neighbor(here, side)
      visited_for[here] = start
    } else {
      here = (try path.pop()).from
    }
  }

  path
}

// No cell is straight above another, so the way up is a zigzag.
fn upward_first(cell: Cell) -> [Side; 6] {
  if lattice.zigzags_left(cell) {
    [:up_left, :up_right, :left, :right, :down_left, :down_right]
  } else {
    [:up_right, :up_left, :right, :left, :down_right, :down_left]
  }
}
