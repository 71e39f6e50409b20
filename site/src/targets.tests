import shading { vec2 }
import ./bin { outlet_row }
import ./fitter
import ./helpers { Touch, design_after }
import ./lattice { row_height }

test "each part of the picture has its target" {
  var design = Design(45, 0.5)
  design.set_cone(vec2(0, 100), 10)
  places = [
    (0, -10), (0, 50), (47, 50), (-40, 120), (0, 95), (10, 138), (0, 160), (-100, 60), (90, 60),
    (80, 150),
  ]
  expect places.map(((x, y)) => target_at(design, vec2(F32(x), F32(y))))
    == [:cart, :grain, :wall, :wall, :cone, :gate, :grain, :grain, :nothing, :gate]
}

test "down the middle of the bin, just the top seven rows pour and the last three work the gate" {
  targets =
    List.filled_by(outlet_row, k => target_at(Design(35, 0.5), vec2(0, F32(k + 1) * row_height)))
  expect targets
    == List.filled(7, Target.cart)
      + List.filled(outlet_row - 10, Target.grain)
      + List.filled(3, Target.gate)
}

test "a press along the cone's edge never takes hold of it where a grain can lie" (
  touches: List<Touch>,
) {
  set_time_limit(2m)
  design = design_after([Touch.cone(20)] + touches).0
  (cone, is_wall) = (design.fitted_cone(), fitter.blueprint(design))
  (left, right) = (cone.base - vec2(cone.radius, 0), cone.base + vec2(cone.radius, 0))
  for (from, to) in [(left, right), (right, cone.apex()), (cone.apex(), left)] {
    for part in 0..50 {
      place = from.mix(to, F32(part) / 50).mix(cone.base.mix(cone.apex(), 0.3), 0.01)
      cell = cell_at(place) else panic("the cone is in the bin")
      expect is_wall[cell] or target_at(design, place) != :cone
    }
  }
}
