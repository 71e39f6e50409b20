// The cone: its shape, where it may stand, and how much of it the walls leave room for.
part of design

// A cone is this many times as tall as its radius, and always leaves a passage beside it.
pub const cone_steepness: F32 = 1.7
const cone_clearance: F32 = 6

// Its tip stays this far under the rim, so it's well clear of the top rows, where grain is poured.
const tip_clearance: F32 = 12

// Its base stays this far above the outlet, which is some two knots above the spout. That leaves
// grain room to come together under the cone, so the cone never caps the spout.
const outlet_clearance: F32 = 14

// Grain that has passed the cone can be relied on to roll this far inward for each unit it drops.
const rolling_run: F32 = 2

// `base` is the middle of its underside. With a radius of 0 there's no cone.
pub data Cone { base: Vec2, radius: F32 }

pub fn Cone.apex(self) -> Vec2 { @base - vec2(0, @radius * cone_steepness) }

pub fn Cone.covers(self, point: Vec2) -> Bool {
  point.y <= @base.y and (point.x - @base.x).abs() * cone_steepness < point.y - @apex().y
}

// The cone, shrunk if need be so that it can't plug the bin.
pub fn Design.fitted_cone(self) -> Cone {
  margin = @cone.base.x.abs() + cone_clearance
  var largest = @half_width_at(@cone.base.y) - margin

  // It has to fit within each stretch of wall above its base, or else stop short of it.
  for knot in knot_below(@cone.base.y) + 1..knot_count {
    stopping_short = (@cone.base.y - knot_y(knot - 1)) / cone_steepness
    largest = min(largest, max(@half_widths[knot] - margin, stopping_short))
  }

  // Over a ledge or a flat hopper, the passage has to go on downhill under the cone.
  for knot in 0..=knot_below(@cone.base.y) {
    room = @half_widths[knot] + (knot_y(knot) - @cone.base.y) * rolling_run
    largest = min(largest, room - margin)
  }

  Cone { ..@cone, radius: clamp(largest, 0, @cone.radius) }
}

// In grains, as the slider and the book give it.
pub fn Design.cone_width(self) -> Int { (2 * @fitted_cone().radius).round().to_int_clamped() }

// Puts in a cone of just this radius, as near to `base` as it can stand.
pub fn Design.set_cone(edit self, base: Vec2, radius: F32) {
  y = cone_height_near(base.y, radius)
  reach = max(@half_width_at(y) - cone_clearance - radius, 0)
  @cone = Cone { base: vec2(clamp(base.x, -reach, reach), y), radius }
}

pub fn Design.move_cone(edit self, base: Vec2) { @set_cone(base, @cone.radius) }

fn cone_height_near(y: F32, radius: F32) -> F32 {
  clamp(y, tip_clearance + radius * cone_steepness, outlet_y - outlet_clearance)
}
