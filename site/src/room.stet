// The mill's back wall and window, and its floor and ceiling.
import gpu
import graphics { RenderPass }
import math { pi }
import shading {
  Quad, Rgb, Vec2, floor, fract, mix, modulo, noise, random, rgb, sin, smoothstep, vec2,
}
import ./stage { Stage, box_distance, ceiling_y, floor_y, window_at }

const board_width: F32 = 13
const mote_count = 260

pub fn draw_wall(edit pass: RenderPass, stage: Stage) {
  pass.fill(pixel => {
    at = pixel.position_2d()
    haze = rgb(0.085, 0.055, 0.02) * stage.sunlight(at)
    with_window(stage, at - window_at, boards(at) * stage.light(at)) + haze
  })
}

// Flour drifts about the room, and glints where it crosses the sunbeam.
pub fn draw_dust(edit pass: RenderPass, stage: Stage) {
  motes = List.filled_by(mote_count, mote => {
    drift = stage.seconds * (0.4 + random(mote + 500))
    x = modulo(random(mote) * 240 - drift, 240) - 135 + sin(drift * 0.5 + F32(mote)) * 3
    vec2(x, modulo(random(mote + 1000) * 150 + drift * 0.6, 150) + floor_y - 150)
  })

  pass.draw_quads(
    gpu.Buffer.of(motes),
    :add,
    mote => Quad.square(mote, 0.7),
    (pixel, mote) => {
      nearness = smoothstep(0.7, 0, (pixel.position_2d() - mote).length())
      rgb(1, 0.8, 0.5).with_alpha(nearness * nearness * stage.sunlight(mote) * 0.8)
    },
  )
}

// These are drawn last, since sacks and chains pass through them.
pub fn draw_floor_and_ceiling(edit pass: RenderPass, stage: Stage) {
  size = stage.camera.size * 2
  slabs =
    [ceiling_y - size.y / 2, floor_y + size.y / 2].map(y => Quad.rectangle(vec2(0, y), size, 0))
  pass.draw_quads(
    gpu.Buffer.of(slabs),
    :alpha,
    slab => slab,
    (pixel, _) => {
      (joists(pixel.position_2d()) * stage.light(pixel.position_2d())).opaque()
    },
  )
}

// Upright boards, stained blue so that the grain stands out against them.
fn boards(at: Vec2) -> Rgb {
  board = floor(at.x / board_width)
  tone = noise(vec2(board * 7.3, 0.5))
  streaks = noise(vec2(at.x * 0.9, at.y * 0.035 + board * 5))
  seam = smoothstep(0.5, 0.45, (fract(at.x / board_width) - 0.5).abs())
  corners = smoothstep(-14, 22, min(at.y - ceiling_y, floor_y - at.y))
  rgb(0.03, 0.042, 0.054) * (0.7 + tone * 0.35 + streaks * 0.3) * mix(0.5, 1, seam) * corners
}

// The floor and the ceiling, seen edge on.
fn joists(at: Vec2) -> Rgb {
  depth = max(at.y - floor_y, ceiling_y - at.y)
  course = floor(depth / 4.5)
  streaks = noise(vec2(at.x * 0.05 + course * 9, at.y * 1.3))
  seam = smoothstep(0.5, 0.4, (fract(depth / 4.5) - 0.5).abs())
  rgb(0.15, 0.075, 0.034) * (0.6 + streaks * 0.5) * mix(0.5, 1, seam) / (1 + course * 0.7)
}

// Here `at` is measured from the middle of the window, which has an arched top.
fn with_window(stage: Stage, at: Vec2, wall: Rgb) -> Rgb {
  outside = max(box_distance(at - vec2(0, 10), vec2(15, 34), 15), at.y - 22)
  glowing_wall = wall + rgb(0.06, 0.04, 0.015) * smoothstep(16, 0, outside)
  if outside > 3 { return glowing_wall }

  bars = min(at.x.abs(), min((at.y + 7).abs(), (at.y - 8).abs())) - 0.5
  frame = rgb(0.2, 0.1, 0.042) * (0.7 + 0.5 * smoothstep(2, 0, outside))
  glass = stage.coverage(max(outside, -bars))
  glowing_wall.mix(frame, stage.coverage(outside - 2.4)).mix(view_outside(stage, at), glass)
}

// An evening sky over fields, with the mill's own sails going by.
fn view_outside(stage: Stage, at: Vec2) -> Rgb {
  clouds = noise(vec2(at.x * 0.08 + stage.seconds * 0.04, at.y * 0.3))
  sky = rgb(0.3, 0.52, 0.72).mix(rgb(1, 0.72, 0.32), smoothstep(-24, 9, at.y))
    + rgb(0.3, 0.2, 0.12) * smoothstep(0.55, 0.9, clouds)
    + rgb(1, 0.8, 0.5) * smoothstep(4.5, 3, (at - vec2(7, 0.5)).length())
  hills = stage.coverage(9.5 + sin(at.x * 0.16 + 2) * 2 - at.y)
  field = stage.coverage(15 + sin(at.x * 0.11 - 1) * 1.6 - at.y)
  land = sky.mix(rgb(0.3, 0.3, 0.13), hills).mix(rgb(0.72, 0.43, 0.08), field)
  land.mix(rgb(0.08, 0.045, 0.03), sails(stage, at - vec2(6, -58)))
}

// How much four latticed sails hide of a point that's measured from their hub.
fn sails(stage: Stage, at: Vec2) -> F32 {
  turn = (fract((at.y.atan2(at.x) - stage.seconds * 0.3) / (F32(pi) / 2)) - 0.5) * F32(pi) / 2
  (along, across) = (at.length() * turn.cos(), at.length() * sin(turn))
  laths = min((fract(along / 4) - 0.5).abs(), (fract(across / 4) - 0.5).abs()) * 4 - 0.3
  cloth = stage.coverage((across - 5).abs() - 5.3) * mix(0.35, 1, stage.coverage(laths))
  max(cloth, stage.coverage(across.abs() - 0.9)) * stage.coverage(along - 76)
}
