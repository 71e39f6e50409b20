// What there is to take hold of in the picture.
import shading { Vec2, vec2 }
import ./belt { belt_y }
import ./design { Cone, Design, outlet_y, widest }
import ./lattice { cell_at, center_of }
import ./stage { ceiling_y }

pub table Target | hint: Str                                       | cursor: Literal {
  nothing        | "Drag a wall to redraw the bin. Hold above it to pour. Point at grain to look closely." | "default"
  wall           | "Drag up or down to draw new walls."            | "crosshair"
  cone           | "Drag to move the cone."                        | "grab"
  cart           | "Hold to pour a new delivery here."             | "pointer"
  gate           | "Click to open or shut the outlet."             | "pointer"
  grain          | "Point at a grain or a sack to read its label." | "zoom-in"
}

// A wall can be caught from this far inside it, or from anywhere out to the posts.
const wall_margin: F32 = 3
const posts_x: F32 = widest + 8

pub fn target_at(design: Design, at: Vec2) -> Target {
  if at.y < ceiling_y or at.y > belt_y { return :nothing }
  if at.x < -posts_x { return :grain }
  if at.y < 6 { return :cart }
  if at.x > posts_x and at.y > outlet_y - 12 { return :gate }
  if at.y > outlet_y + 7 {
    return if at.x < 11 { :grain } else { :nothing }
  }

  if at.y > outlet_y - 2 {
    return if -12 < at.x < 24 { :gate } else { :nothing }
  }

  if at.x > posts_x { return :nothing }
  if catches(design.fitted_cone(), at) { return :cone }
  if at.x.abs() > design.half_width_at(at.y) - wall_margin { :wall } else { :grain }
}

// The cone's edge laps over the grains beside it, and a press on one of those only reads it.
fn catches(cone: Cone, at: Vec2) -> Bool {
  cone.covers(at) and cell_at(at) is some(cell) and cone.covers(center_of(cell))
}

test "each part of the picture has its target" {
  var design = Design(45, 0.5)
  design.set_cone(vec2(0, 100), 10)
  places = [
    (0, -10), (0, 50), (47, 50), (-40, 120), (0, 95), (10, 138), (0, 160), (-100, 60), (90, 60),
    (80, 150),
  ]
  expect places.map(((x, y)) => target_at(design, vec2(F32(x), F32(y))))
    == [:cart, :grain, :wall, :wall, :cone, :gate, :grain, :grain, :nothing, :gate]
}
