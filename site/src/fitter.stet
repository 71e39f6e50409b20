// Makes the bin's walls match a design. A wall can only be built in a gap, so where there's grain
// in the way, the fitter first brings a gap to that cell by shifting a line of grains along.
import ./bin { Bin, have_same_grain, have_same_walls }
import ./design { Design }
import ./lattice { Cell, Side, cell_count, center_of, is_border, neighbor, row_count, row_start }

// Says for each cell whether the design has a wall there.
pub fn blueprint(design: Design) -> List<Bool> {
  cone = design.fitted_cone()
  var is_wall = List.filled(cell_count, true)
  for row in 1..row_count - 1 {
    half_width = design.half_width_at(center_of(row_start(row)).y)
    for cell in row_start(row)..row_start(row + 1) {
      at = center_of(cell)
      is_wall[cell] = at.x.abs() > half_width or cone.covers(at)
    }
  }

  is_wall
}

// Whether the bin has these walls, and no others but its border.
pub spec fn has_walls(bin: Bin, is_wall: [Bool]) -> Bool {
  is_wall.size == cell_count
    and every cell in 0..cell_count { bin.has_wall(cell) == (is_wall[cell] or is_border(cell)) }
}

// Returns whether every wall was built. If not, the grain that's in the way has nowhere to go.
pub fn fit(edit bin: Bin, is_wall: [Bool]) -> Bool {
  require is_wall.size == cell_count
  claim have_same_grain(old bin, bin)
  claim if result { has_walls(bin, is_wall) }
  claim if old bin.labels.is_empty() { result }

  // The walls come down first, to make room.
  for cell in 0..cell_count {
    invariant every done in 0..cell { not bin.has_wall(done) or is_wall[done] or is_border(done) }

    if bin.has_wall(cell) and not is_wall[cell] { bin.set_wall(cell, false) }
  }

  // Working from the bottom up leaves the way open above the grain that's being lifted.
  var visited_for = List.filled(cell_count, -1)
  for cell in reverse 0..cell_count {
    invariant every other in 0..cell_count {
      if bin.has_wall(other) {
        is_wall[other] or is_border(other)
      } else {
        other < cell or not is_wall[other]
      }
    }

    if not is_wall[cell] or bin.has_wall(cell) { continue }
    if bin.has_grain(cell) {
      path = way_out(bin, cell, edit visited_for) else return false
      shift_along(edit bin, path, cell)
    }

    bin.set_wall(cell, true)
  }

  true
}

data Step { from: Cell, side: Side }

// Each step is from a grain to the next step's, or at last to a gap, and no cell is met twice.
spec fn leads_through_grain(path: [Step], bin: Bin, start: Cell, end: Int) -> Bool {
  (if path.is_empty() { start == end } else { path[0].from == start }) and every k, step in path {
    bin.has_grain(step.from)
      and step.from != end
      and step.from + step.side.offset == (if k + 1 < path.size { path[k + 1].from } else { end })
      and every j in 0..k { path[j].from != step.from }
  }
}

// Moves each grain on the path along by one, which brings the gap to its start.
fn shift_along(edit bin: Bin, path: [Step], start: Cell) {
  proved require any end in 0..cell_count {
    bin.has_gap(end) and leads_through_grain(path, bin, start, end)
  }

  claim have_same_grain(old bin, bin) and have_same_walls(old bin, bin) and bin.has_gap(start)

  for k, step in reverse path {
    invariant have_same_grain(old bin, bin) and have_same_walls(old bin, bin)
    invariant bin.has_gap(if k == 0 { start } else { path[k - 1].from + path[k - 1].side.offset })

    _ = bin.slide(step.from, step.side)
  }
}

// A way through the grain to a gap. It heads straight up wherever it can, so layers rise whole.
fn way_out(bin: Bin, start: Cell, edit visited_for: List<Int>) -> List<Step>? {
  proved require bin.has_grain(start) and visited_for.size == cell_count
  claim visited_for.size == cell_count
  claim if result is some(path) {
    any end in 0..cell_count {
      bin.has_gap(end) and leads_through_grain(path, bin, start, end)
    }
  }

  var path = List<Step>(), here = start
  visited_for[start] = start
  while not bin.has_gap(here) {
    invariant leads_through_grain(path, bin, start, here) and not bin.has_wall(here)
    invariant visited_for.size == cell_count and visited_for[here] == start
    invariant every step in path { visited_for[step.from] == start }

    next = upward_first(here).first_where(side => {
      not bin.has_wall(neighbor(here, side)) and visited_for[neighbor(here, side)] != start
    })

    if next is some(side) {
      path.push(Step { from: here, side })
      here = neighbor(here, side)
      visited_for[here] = start
    } else {
      here = (try path.pop()).from
    }
  }

  path
}

// No cell is straight above another, so the way up is a zigzag.
fn upward_first(cell: Cell) -> [Side; 6] {
  if lattice.zigzags_left(cell) {
    [:up_left, :up_right, :left, :right, :down_left, :down_right]
  } else {
    [:up_right, :up_left, :right, :left, :down_right, :down_left]
  }
}
