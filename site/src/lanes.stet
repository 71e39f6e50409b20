// Works out where the bin's flow goes, from its walls alone.
//
// A cell's *ease* is how readily its grain comes down. It's 1 over the outlet and spreads slowly
// upward. A wall that's steep enough for its roughness passes ease on, and any other soaks it up.
// Each row's flow is then shared out by ease. A gap keeps to a *lane*, which is a fraction of that
// flow, counted from the left.
import shading { saturate }
import ./bin { Bin, outlet_row }
import ./design { Cone, Design }
import ./lattice { Cell, cell_count, center_of, neighbor, row_height, row_start }

// How quickly the flow widens as it rises.
const drag: F32 = 0.2

// The stream that passes on each side of a cone is about this wide, if there's room.
const stream_width: F32 = 12
const narrowest_stream: F32 = 5

// The hollow that forms under a cone is about this deep, for each unit of its radius.
const hollow_depth: F32 = 0.6

// `shares` says how much of its row's flow passes to the left of each cell.
pub type Lanes { shares: List<F32> } where shares.size == cell_count

// The least slope, in degrees, on which grain slides as fast as it does in the middle of the bin.
// Beyond 90, the wall drags on the grain even where it's upright.
fn sliding_slope(roughness: F32) -> F32 { 54 + 52 * roughness * roughness }

pub fn Lanes.new(bin: Bin, design: Design) -> Lanes {
  cone = design.fitted_cone()
  var ease: List<F32> = List.filled(cell_count, 0), shares = copy ease
  for cell in row_start(outlet_row)..row_start(outlet_row + 1) {
    if not bin.has_wall(cell) { ease[cell] = 1 }
  }

  for row in reverse 1..outlet_row {
    y = F32(row) * row_height
    shortfall = saturate((sliding_slope(design.roughness) - design.slope_at(y)) / 32)
    slip = Slip { of_wall: 1 - shortfall * shortfall, cone }
    rise(edit ease, bin, row, slip)
    creep_along_ledges(edit ease, bin, row, slip)
    blur(edit ease, bin, row)
    if y > cone.base.y {
      part_below_cone(edit ease, bin, row, cone, design.half_width_at(y))
    }

    share_out(edit shares, edit ease, row)
  }

  Lanes { shares }
}

// Whether a lane passes to one side of a cell, without touching it.
pub fn Lanes.is_left_of(self, cell: Cell, lane: F32) -> Bool { lane < @shares[cell] }

pub fn Lanes.is_right_of(self, cell: Cell, lane: F32) -> Bool { lane > @shares[cell + 1] }

// How much ease is left after grain rubs on a wall. The cone is polished, and takes none.
data Slip { of_wall: F32, cone: Cone }

fn Slip.on(self, wall: Cell) -> F32 {
  if @cone.covers(center_of(wall)) { 1 } else { @of_wall }
}

// Each cell gets the mean ease of the two that it rests on.
fn rise(edit ease: List<F32>, bin: Bin, row: Int, slip: Slip) {
  for cell in row_start(row)..row_start(row + 1) {
    if bin.has_wall(cell) { continue }
    (left, right) = (neighbor(cell, :down_left), neighbor(cell, :down_right))
    ease[cell] = if bin.has_wall(left) {
      ease[right] * slip.on(left)
    } else if bin.has_wall(right) {
      ease[left] * slip.on(right)
    } else {
      (ease[left] + ease[right]) / 2
    }
  }
}

// Grain that rests on nothing but wall has to go sideways, toward whichever end is easier.
fn creep_along_ledges(edit ease: List<F32>, bin: Bin, row: Int, slip: Slip) {
  for cell in row_start(row)..row_start(row + 1) {
    if is_on_ledge(bin, cell) { ease[cell] = ease[cell - 1] * slip.of_wall }
  }

  for cell in reverse row_start(row)..row_start(row + 1) {
    if is_on_ledge(bin, cell) { ease[cell] = max(ease[cell], ease[cell + 1] * slip.of_wall) }
  }
}

fn is_on_ledge(bin: Bin, cell: Cell) -> Bool {
  not bin.has_wall(cell)
    and bin.has_wall(neighbor(cell, :down_left))
    and bin.has_wall(neighbor(cell, :down_right))
}

// Grain drags on the grain beside it, so neighbors in a row even out some of their difference.
fn blur(edit ease: List<F32>, bin: Bin, row: Int) {
  var passed_on: F32 = 0
  for cell in row_start(row)..row_start(row + 1) - 1 {
    is_joined = not bin.has_wall(cell) and not bin.has_wall(cell + 1)
    passing: F32 = if is_joined { (ease[cell] - ease[cell + 1]) * drag } else { 0 }
    ease[cell] += passed_on - passing
    passed_on = passing
  }
}

// No grain can come from straight under a cone. So the flow parts round a wedge below it, as wide
// as the cone at the top, and runs in a stream on each side. The wedge never reaches a wall.
fn part_below_cone(edit ease: List<F32>, bin: Bin, row: Int, cone: Cone, half_width: F32) {
  depth = F32(row) * row_height - cone.base.y
  wedge = min(cone.radius - depth / hollow_depth, half_width - cone.base.x.abs() - narrowest_stream)
  if wedge <= 0 { return }
  var blocked: F32 = 0
  for cell in row_start(row)..row_start(row + 1) {
    if (center_of(cell).x - cone.base.x).abs() < wedge { blocked = max(blocked, ease[cell]) }
  }

  for cell in row_start(row)..row_start(row + 1) {
    beyond = (center_of(cell).x - cone.base.x).abs() - wedge
    if beyond < 0 {
      ease[cell] = 0
    } else if beyond < min(stream_width, cone.radius) and not bin.has_wall(cell) {
      ease[cell] = max(ease[cell], blocked * 2)
    }
  }
}

// Scales a row's ease to add up to 1, and notes the running total.
fn share_out(edit shares: List<F32>, edit ease: List<F32>, row: Int) {
  var total: F32 = 1e-20, passed: F32 = 0
  for cell in row_start(row)..row_start(row + 1) { total += ease[cell] }
  for cell in row_start(row)..row_start(row + 1) {
    ease[cell] /= total
    shares[cell] = passed
    passed += ease[cell]
  }
}
