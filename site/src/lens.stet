// A magnifying glass, which shows single kernels and the gaps between them.
import gpu
import graphics { Extent, RenderPass, Texture }
import shading { Camera2d, Quad, Rgba, Vec2, black, rgb, smoothstep, vec2 }
import ./stage { Stage }

const radius: F32 = 21
const power: F32 = 3.4

// The glass shows what's round `subject`. It's held off to one side if a finger would hide it.
pub data Lens { subject: Vec2, center: Vec2 }

pub fn Lens.over(subject: Vec2, is_by_finger: Bool) -> Lens {
  Lens { subject, center: if is_by_finger { subject - vec2(0, radius + 12) } else { subject } }
}

// How many pixels across its picture should be.
pub fn width_on(stage: Stage) -> Extent { (2 * radius / stage.pixel).to_int_clamped(1, 2048) }

// The stage as it's seen through the glass.
pub fn Lens.magnify(self, stage: Stage) -> Stage {
  reach = vec2(radius, radius) / power
  Stage {
    ..stage,
    camera: Camera2d { top_left: @subject - reach, size: reach * 2 },
    pixel: stage.pixel / power,
  }
}

pub fn Lens.draw(self, edit pass: RenderPass, stage: Stage, picture: Texture) {
  pass.draw_quads(
    gpu.Buffer.of([@center]),
    :alpha,
    center => Quad.square(center, radius + 6),
    (pixel, center) => { glass_color(stage, pixel.position_2d() - center, picture) },
  )
}

// The glass is in a brass ring, and casts a soft shadow.
fn glass_color(stage: Stage, at: Vec2, picture: Texture) -> Rgba {
  outside = at.length() - radius
  seen = picture.sample(at / (2 * radius) + 0.5).rgb() * (0.6 + 0.4 * smoothstep(0, -4, outside))
  gleam = 0.75 + 0.45 * at.normalize_or_zero().dot(vec2(0.7, -0.7))
  ring = rgb(0.75, 0.48, 0.13) * gleam * (0.35 + 0.65 * smoothstep(0.9, 0.1, (outside - 0.4).abs()))
  color = seen.mix(ring, stage.coverage(-outside - 0.4)).mix(black, stage.coverage(1.3 - outside))
  color.with_alpha(max(stage.coverage(outside - 1.3), 0.6 * smoothstep(5.5, 0, outside)))
}
