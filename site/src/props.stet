// Furniture and people are put together from rounded pieces, which one shader draws.
import gpu
import graphics { RenderPass }
import shading { Quad, Rgb, Rgba, Vec2, direction, mix, noise, rgb, smoothstep, vec2 }
import ./stage { Stage, box_distance }

pub type Finish = wood | metal | matte | grainy

pub data Material { color: Rgb, finish: Finish }

pub const oak = Material { color: rgb(0.25, 0.125, 0.05), finish: :wood }
pub const pine = Material { color: rgb(0.52, 0.3, 0.125), finish: :wood }
pub const iron = Material { color: rgb(0.075, 0.08, 0.095), finish: :metal }
pub const brass = Material { color: rgb(0.6, 0.38, 0.1), finish: :metal }

pub fn matte(color: Rgb) -> Material { Material { color, finish: :matte } }

// A box with rounded corners, turned by `angle`. With a `taper`, its top is that much wider than
// its middle, and its bottom that much narrower.
pub data Piece {
  center: Vec2,
  size: Vec2,
  material: Material,
  angle: F32 = 0,
  corner: F32 = 0.3,
  taper: F32 = 0,
}

pub fn beam(from: Vec2, to: Vec2, width: F32, material: Material) -> Piece {
  along = to - from
  Piece {
    center: from.mix(to, 0.5),
    size: vec2(along.length(), width),
    material,
    angle: along.y.atan2(along.x),
  }
}

// A beam with round ends.
pub fn limb(from: Vec2, to: Vec2, width: F32, material: Material) -> Piece {
  piece = beam(from, to, width, material)
  Piece { ..piece, size: piece.size + vec2(width, 0), corner: width / 2 }
}

pub fn disc(center: Vec2, radius: F32, material: Material) -> Piece {
  Piece { center, size: vec2(radius, radius) * 2, material, corner: radius }
}

pub fn wheel(center: Vec2, radius: F32, angle: F32) -> [Piece; 4] {
  spoke = direction(angle) * radius * 0.7
  [
    disc(center, radius, iron),
    beam(center - spoke, center + spoke, radius * 0.25, brass),
    beam(center - spoke.perpendicular(), center + spoke.perpendicular(), radius * 0.25, brass),
    disc(center, radius * 0.3, brass),
  ]
}

pub fn draw(edit pass: RenderPass, stage: Stage, pieces: gpu.Buffer<Piece>) {
  pass.draw_quads(
    pieces,
    :alpha,
    piece => Quad.rectangle(
      piece.center,
      piece.size * vec2(1 + piece.taper.abs(), 1) + 2,
      piece.angle,
    ),
    (pixel, piece) => piece.color_at(stage, pixel.position_2d()),
  )
}

fn Piece.color_at(self, stage: Stage, place: Vec2) -> Rgba {
  at = (place - @center).rotate(direction(-@angle))
  half_size = @size / 2 * vec2(1 - @taper * at.y * 2 / @size.y, 1)
  outside = box_distance(at, half_size, @corner)
  across = at.y / half_size.y
  texture: F32 = match @material.finish {
    :wood => 0.7 + 0.6 * noise(at * vec2(0.07, 1.6) + @size)
    :metal => 0.8 + 1.1 * smoothstep(0.5, 0, (across + 0.4).abs())
    :grainy => 0.5 + 0.8 * noise(at * vec2(1.2, 1.7))
    :matte => 0.95 + 0.1 * noise(at * 0.6)
  }

  // The light is from the window, on the right, and edges turn away from it.
  facing = 1 + 0.14 * (place - @center).dot(vec2(0.8, -0.6)) / (@size.length() * 0.3)
  rim = mix(0.6, 1, smoothstep(0, -min(1.2, min(@size.x, @size.y) * 0.25), outside))
  (@material.color * stage.light(place) * (texture * facing * rim)).with_alpha(
    stage.coverage(outside)
  )
}
