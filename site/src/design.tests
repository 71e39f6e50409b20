import ./helpers { Touch, design_after }

fn is_near(a: F32, b: F32) -> Bool { (a - b).abs() < 0.01 }

test "a hopper rises at its slope from the spout, and then the walls are upright" {
  design = Design(45, 0)
  expect is_near(design.half_width_at(outlet_y - 2), 5.2)
  expect is_near(design.half_width_at(outlet_y - 24.5), 25.2)
  expect is_near(design.half_width_at(10), 48.2)
  expect is_near(design.slope_at(outlet_y - 20), 45) and is_near(design.slope_at(10), 90)
}

test "a stroke on either side redraws just the walls that it passes" {
  side: F32 = each(-1.0, 1.0)
  var design = Design(45, 0)
  design.draw_wall(vec2(side * 40, 19.5), vec2(side * 22, 37.5))
  expect is_near(design.half_width_at(28.5), 31)
  expect is_near(design.half_width_at(10), 48.2) and is_near(design.half_width_at(46), 48.2)
}

test "no stroke closes the bin, leaves the lattice or moves the spout" (
  x: i16,
  from: i16,
  to: i16,
) {
  var design = Design(45, 0)
  design.draw_wall(vec2(F32(x), F32(from)), vec2(-F32(x), F32(to)))
  expect design.half_widths.all(half_width => outlet_half_width <= half_width <= widest)
  expect design.half_width_at(outlet_y - 2) == outlet_half_width
}

fn are_same_bin(these: [Touch], those: [Touch]) -> Bool {
  design_after(these).0.is_same_bin_as(design_after(those).0)
}

test "bins differ by their walls, roughness and cone, and not by how they were asked for" {
  expect not are_same_bin([], [:slope(36)]) and not are_same_bin([], [:roughness(51)])
  expect not are_same_bin([], [:stroke(40, 90, 40, 90)]) and not are_same_bin([], [:cone(1)])
  expect not are_same_bin([:cone(10)], [:cone(11)])
  expect not are_same_bin([:cone(10)], [:cone(10), :drag_cone(150, 120)])

  // The cone is taken out, squeezed out, or shrunk to the same width.
  expect are_same_bin([], [:cone(10), :drag_cone(150, 120), :cone(0)])
  expect are_same_bin([:slope(70)], [:cone(10), :drag_cone(255, 180), :slope(70)])
  expect are_same_bin([:slope(70), :cone(20)], [:slope(70), :cone(30)])
}
