// The check on a design that's read back from the book, which anything may have written to.
part of design

// Whether the controls can ask for this, with the hopper's slider last set to `slope`.
pub fn Design.could_be_made(self, slope: Int) -> Bool {
  if not (flattest_slope <= slope <= steepest_slope) { return false }
  for knot, undrawn in hopper(F32(slope)) {
    is_drawn = knot >= spout_knots and narrowest_drawn <= @half_widths[knot] <= widest
    if not is_drawn and @half_widths[knot] != undrawn { return false }
  }

  // The walls may have been at their widest when the cone was placed, give or take rounding.
  @roughness == F32(@roughness_percent()) / 100
    and 0 <= @spare_notches <= @cone_notch() <= highest_cone_notch
    and @cone.radius == F32(@cone_notch() - @spare_notches)
    and @cone.base.y == cone_height_near(@cone.base.y, @cone.radius)
    and @cone.base.x.abs() <= widest - cone_clearance - @cone.radius + 0.001
}
