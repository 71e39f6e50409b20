import ./helpers { Across, Down }

test "a cone shrinks to leave a passage, and keeps its size where there's room" {
  var design = Design(45, 0)
  design.set_cone(vec2(30, outlet_y - 24.5), 30)
  expect design.cone.base.x == 0 and is_near(design.fitted_cone().radius, 19.2)
  design.set_cone(vec2(30, 70), 20)
  expect is_near(design.cone.base.x, 22.2) and is_near(design.fitted_cone().radius, 20)
}

test "a cone that's asked to grow into a waist above it stops short, and doesn't collapse" {
  var design = Design(35, 0.5)
  design.draw_wall(vec2(8, 60), vec2(8, 50))
  design.set_cone(vec2(0, 104.5), 23)
  expect design.fitted_cone().radius == 23
  design.set_cone(vec2(0, 104.5), 24)
  expect 23 <= design.fitted_cone().radius < 24
}

test "asking for a wider cone never gives a narrower one, or more than was asked for" (
  dents: List<(Across, Down)>,
  x: Across,
  y: Down,
) {
  var design = Design(35, 0.5), widest_yet: F32 = 0
  for (across, down) in dents {
    at = vec2(F32(across), F32(down))
    design.draw_wall(at, at)
  }

  for radius in 0..=30 {
    design.cone = Cone { base: vec2(F32(x), F32(y)), radius: F32(radius) }
    expect widest_yet <= design.fitted_cone().radius <= F32(radius)
    widest_yet = design.fitted_cone().radius
  }
}
