import ./helpers { Touch, design_after }

test "whatever the controls ask for could be made" (touches: List<Touch>) {
  for count in 0..=touches.size {
    (design, slope) = design_after(touches[..count])
    expect design.could_be_made(slope) and design.is_same_bin_as(design)
  }
}

test "every place on each slider could be made, with the cone in any corner" {
  for slope in 5..=70 { expect Design(F32(slope), 0).could_be_made(slope) }
  for percent in 0..=100 { expect Design(35, F32(percent) / 100).could_be_made(35) }
  for radius in 0..=30 {
    for y in 0..=255 {
      (design, slope) = design_after([:slope(5), :cone(radius), :drag_cone(255, u8(y)), :slope(70)])
      expect design.could_be_made(slope)
    }
  }
}

fn with_knot(knot: Int, half_width: F32) -> Design {
  var design = Design(35, 0.5)
  design.half_widths[knot] = half_width
  design
}

fn with_cone(x: F32, y: F32, radius: F32) -> Design {
  Design { ..Design(35, 0.5), cone: Cone { base: vec2(x, y), radius } }
}

test "walls, a roughness or a cone that no control gives couldn't be made" {
  expect with_knot(30, 7.2).could_be_made(35) and with_cone(32, 29, 10).could_be_made(35)
  designs = [
    with_knot(30, 48.3), with_knot(30, 7.1), with_knot(1, 8), with_knot(9, -20),
    Design(35, 1.01), Design(35, -0.01), Design(35, 0.505), Design(70, 0.5),
    with_cone(0, 100, 31), with_cone(0, 100, -1), with_cone(0, 100, 2.5),
    with_cone(0, 123, 10), with_cone(0, 28, 10), with_cone(-33, 60, 10),
  ]
  for design in designs { expect not design.could_be_made(35) }
  expect not Design(4, 0).could_be_made(4) and not Design(71, 0).could_be_made(71)
}
