// What there is to take hold of in the picture.
import shading { Vec2 }
import ./belt { belt_y }
import ./design { Cone, Design, outlet_y, widest }
import ./lattice { cell_at, center_of }
import ./stage { ceiling_y }

pub table Target | hint: Str                                       | cursor: Literal {
  nothing        | "Drag a wall to redraw the bin. Hold above it to pour. Point at grain to look closely." | "default"
  wall           | "Drag up or down to draw new walls."            | "crosshair"
  cone           | "Drag to move the cone."                        | "grab"
  cart           | "Hold to pour a new delivery here."             | "pointer"
  gate           | "Click to open or shut the outlet."             | "pointer"
  grain          | "Point at a grain or a sack to read its label." | "zoom-in"
}

// A wall can be caught from this far inside it, or from anywhere out to the posts.
const wall_margin: F32 = 3
const posts_x: F32 = widest + 8

// Two strips of the bin are also controls. A press in the top seven rows pours, as it does above
// the bin, and one in the spout's last three rows works the gate.
const pouring_strip_bottom: F32 = 6
const gate_strip_top: F32 = outlet_y - 2

// The gate's slide lies across the spout, and draws back to the right.
const gate_left: F32 = -12
const gate_right: F32 = 24
const gate_bottom: F32 = outlet_y + 7

// The miller stands right of the posts, and a press on him or his lever works the gate too.
const miller_top: F32 = outlet_y - 12

// Under the gate, the sacks reach from the rack to the far side of the one that's being filled.
const sacks_right: F32 = 11

pub fn target_at(design: Design, at: Vec2) -> Target {
  if at.y < ceiling_y or at.y > belt_y { return :nothing }

  // The rack of sacks fills the room left of the posts.
  if at.x < -posts_x { return :grain }
  if at.y < pouring_strip_bottom { return :cart }
  if at.x > posts_x {
    return if at.y > miller_top { :gate } else { :nothing }
  }

  if at.y > gate_bottom {
    return if at.x < sacks_right { :grain } else { :nothing }
  }

  if at.y > gate_strip_top {
    return if gate_left < at.x < gate_right { :gate } else { :nothing }
  }

  if catches(design.fitted_cone(), at) { return :cone }
  if at.x.abs() > design.half_width_at(at.y) - wall_margin { :wall } else { :grain }
}

// The cone's edge laps over the grains beside it, and a press on one of those only reads it.
fn catches(cone: Cone, at: Vec2) -> Bool {
  cone.covers(at) and cell_at(at) is some(cell) and cone.covers(center_of(cell))
}
