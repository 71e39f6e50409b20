// What the miller has drawn: the outline of the walls, how rough they are, and the cone inside.
import fields
import json { Json }
import math { pi }
import shading { Vec2, clamp, mix, saturate, vec2 }
import ./bin { outlet_row }
import ./lattice { row_height }

part cone, cone_slider, saved_design

pub const outlet_y: F32 = F32(outlet_row) * row_height
pub const outlet_half_width: F32 = 5.2
pub const widest: F32 = 48.2

// The outline passes through knots that are evenly spaced up from the outlet, and is the same on
// both sides. The lowest ones make the spout, which can't be redrawn.
pub const knot_count = 31
pub const knot_spacing: F32 = 4.5
const spout_knots = 2

// A stroke of the pen can bring a wall no nearer to the middle than this.
const narrowest_drawn: F32 = outlet_half_width + 2

// The ends of the hopper's slider, in degrees.
pub const flattest_slope = 5
pub const steepest_slope = 70

// - `roughness` runs from 0 for polished steel to 1 for split logs.
// - `cone` is the cone as it was placed. What's built is `fitted_cone()`, which may be narrower.
// - `spare_notches` is how far the cone's slider stands above that cone, as cone_slider.stet tells.
pub type Design {
  pub readonly half_widths: List<F32>,
  pub roughness: F32,
  pub readonly cone: Cone = Cone { base: vec2(0, outlet_y - 32), radius: 0 },
  pub readonly spare_notches: Int = 0,
} where half_widths.size == knot_count

pub Design is Json
pub Design is fields.Fields

pub fn Design.new(slope: F32, roughness: F32) -> Design {
  Design { half_widths: hopper(slope), roughness }
}

// Upright walls on a hopper whose sides rise at this many degrees.
fn hopper(slope: F32) -> List<F32> {
  run_per_knot = knot_spacing / (slope * F32(pi) / 180).tan()
  List.filled_by(knot_count, knot => {
    min(outlet_half_width + F32(max(knot + 1 - spout_knots, 0)) * run_per_knot, widest)
  })
}

pub fn knot_y(knot: Int) -> F32 { outlet_y - F32(knot) * knot_spacing }

fn knot_below(y: F32) -> Int {
  ((outlet_y - y) / knot_spacing).floor().to_int_clamped(0, knot_count - 2)
}

pub fn Design.half_width_at(self, y: F32) -> F32 {
  knot = knot_below(y)
  mix(@half_widths[knot], @half_widths[knot + 1], saturate((knot_y(knot) - y) / knot_spacing))
}

// In degrees: 0 for a floor, 90 for an upright wall, and more for one that overhangs.
pub fn Design.slope_at(self, y: F32) -> F32 {
  knot = knot_below(y)
  knot_spacing.atan2(@half_widths[knot + 1] - @half_widths[knot]) * 180 / F32(pi)
}

// ## What the sliders read

// `slope` is where the hopper's slider was last set.
pub fn Design.is_hand_drawn(self, slope: Int) -> Bool { @half_widths != hopper(F32(slope)) }

pub fn Design.roughness_percent(self) -> Int { (@roughness * 100).round().to_int_clamped(0, 100) }

// ## Telling bins apart

// The grain meets only the cone that there's room for, and a cone that isn't there has no place.
pub fn Design.is_same_bin_as(self, other: Design) -> Bool {
  (cone, other_cone) = (@fitted_cone(), other.fitted_cone())
  @half_widths == other.half_widths
    and @roughness == other.roughness
    and (cone == other_cone or (cone.radius == 0 and other_cone.radius == 0))
}

// ## Changes

pub fn Design.set_slope(edit self, slope: F32) { @half_widths = hopper(slope) }

// Redraws the walls along a stroke of the pen, on whichever side that is.
pub fn Design.draw_wall(edit self, from: Vec2, to: Vec2) {
  (top, bottom) = (min(from.y, to.y), max(from.y, to.y))
  for knot in spout_knots..knot_count {
    y = knot_y(knot)
    if top - knot_spacing / 2 <= y <= bottom + knot_spacing / 2 {
      along = if bottom - top < 0.01 { 1 } else { saturate((y - from.y) / (to.y - from.y)) }
      @half_widths[knot] = clamp(mix(from.x, to.x, along).abs(), narrowest_drawn, widest)
    }
  }
}

// This design with any other walls and cone, such as those that stand partway through rebuilding.
pub fn Design.with_shape(self, take half_widths: List<F32>, cone: Cone) -> Design {
  Design { ..self, half_widths, cone }
}
