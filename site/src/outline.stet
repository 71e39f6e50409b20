// A small drawing of a bin and its cone, for the book.
import shading { Vec2, vec2 }
import ./design { Design, knot_count, knot_y }

pub view Outline(design: Design) {
  cone = design.fitted_cone()
  wall = List.filled_by(knot_count, knot => vec2(design.half_widths[knot], knot_y(knot)))
  mirrored = wall.reversed().map(point => point * vec2(-1, 1))
  rim = vec2(cone.radius, 0)

  <svg class="outline" viewBox="-52 -2 104 142" aria-hidden="true">
    <polyline
      points={points_of(mirrored + wall)}
      fill="#0008"
      stroke="#d9b27c"
      stroke-width="4"
      stroke-linejoin="round"
    />
    if cone.radius > 0 {
      <polygon points={points_of([cone.apex(), cone.base + rim, cone.base - rim])} fill="#e0834a"/>
    }
  </svg>
}

fn points_of(corners: [Vec2]) -> Text {
  corners.map(corner => "{corner.x.to_fixed(1)},{corner.y.to_fixed(1)}").join(" ")
}
