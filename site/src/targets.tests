import ./fitter
import ./helpers { Touch, design_after }

test "a press along the cone's edge never takes hold of it where a grain can lie" (
  touches: List<Touch>,
) {
  set_time_limit(2m)
  design = design_after([Touch.cone(20)] + touches).0
  (cone, is_wall) = (design.fitted_cone(), fitter.blueprint(design))
  (left, right) = (cone.base - vec2(cone.radius, 0), cone.base + vec2(cone.radius, 0))
  for (from, to) in [(left, right), (right, cone.apex()), (cone.apex(), left)] {
    for part in 0..50 {
      place = from.mix(to, F32(part) / 50).mix(cone.base.mix(cone.apex(), 0.3), 0.01)
      cell = cell_at(place) else panic("the cone is in the bin")
      expect is_wall[cell] or target_at(design, place) != :cone
    }
  }
}
