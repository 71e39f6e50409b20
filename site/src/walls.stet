// Draws the bin itself, cut open: its dark inside, its walls and its cone.
import gpu
import graphics { RenderPass }
import shading { Quad, Rgb, Rgba, Vec2, fract, mix, noise, rgb, sin, smoothstep, vec2 }
import ./design { Cone, Design, cone_steepness, knot_count, knot_spacing, knot_y, outlet_y }
import ./props { Piece, limb, matte }
import ./stage { Stage, segment_distance }

const thickness: F32 = 3.2
const rim_y: F32 = 0
const spout_end_y: F32 = outlet_y + 0.8
const bounds: Quad = Quad.rectangle(vec2(0, 69), vec2(120, 142), 0)

const steel: Rgb = rgb(0.42, 0.5, 0.58)
const pine: Rgb = rgb(0.56, 0.33, 0.14)
const bark: Rgb = rgb(0.24, 0.12, 0.055)

// All of it goes behind the grain, so that even a crust one grain thick shows on a rough wall.
pub fn draw(edit pass: RenderPass, stage: Stage, design: Design) {
  draw_inside(edit pass, stage, design)
  draw_walls(edit pass, stage, design)
}

fn draw_inside(edit pass: RenderPass, stage: Stage, design: Design) {
  half_widths = gpu.Buffer.of(design.half_widths)
  pass.draw_quads(
    gpu.Buffer.of([bounds]),
    :alpha,
    quad => quad,
    (pixel, _) => {
      at = pixel.position_2d()
      outside = distance_outside(half_widths.items(), at)
      staves = smoothstep(0.5, 0.42, (fract(at.x / 8) - 0.5).abs())
      inside = rgb(0.02, 0.014, 0.012) * mix(0.6, 1, staves) * stage.light(at)
        * smoothstep(6, -16, outside)
      shadow = 0.55 * smoothstep(thickness + 7, thickness, outside)
      inside.with_alpha(max(stage.coverage(outside - 1), shadow) * between_ends(stage, at))
    },
  )
}

fn draw_walls(edit pass: RenderPass, stage: Stage, design: Design) {
  (half_widths, roughness) = (gpu.Buffer.of(design.half_widths), design.roughness)
  pass.draw_quads(
    gpu.Buffer.of([bounds]),
    :alpha,
    quad => quad,
    (pixel, _) => {
      at = pixel.position_2d()
      wall_color(stage, at, distance_outside(half_widths.items(), at), roughness)
    },
  )

  pass.draw_quads(
    gpu.Buffer.of([design.fitted_cone()]),
    :alpha,
    cone => Quad.square(cone.base.mix(cone.apex(), 0.5), cone.radius * 1.1),
    (pixel, cone) => cone_color(stage, pixel.position_2d(), cone),
  )
}

// Dashes that show where the walls and the cone of a design will go.
pub fn chalk_lines(design: Design) -> List<Piece> {
  var dashes = List<Piece>()
  cone = design.fitted_cone()
  for side in [F32(-1), 1] {
    corners =
      List.filled_by(knot_count, knot => vec2(side * design.half_widths[knot], knot_y(knot)))
    for knot in 1..knot_count { add_dashes(edit dashes, corners[knot - 1], corners[knot]) }
    rim = cone.base + vec2(side * cone.radius, 0)
    add_dashes(edit dashes, cone.apex(), rim)
    add_dashes(edit dashes, rim, cone.base)
  }

  dashes
}

fn add_dashes(edit dashes: List<Piece>, from: Vec2, to: Vec2) {
  count = ((to - from).length() / knot_spacing).round().to_int_clamped(0, 100)
  for dash in 0..count {
    (start, end) = (F32(dash) / F32(count), (F32(dash) + 0.55) / F32(count))
    dashes.push(limb(from.mix(to, start), from.mix(to, end), 0.8, matte(shading.gray(1.6))))
  }
}

fn between_ends(stage: Stage, at: Vec2) -> F32 {
  stage.coverage(max(rim_y - at.y, at.y - spout_end_y))
}

// How far a point is from the inner face of the walls. It's negative inside the bin.
fn distance_outside(half_widths: [F32], point: Vec2) -> F32 {
  at = vec2(point.x.abs(), shading.clamp(point.y, knot_y(knot_count - 1), outlet_y))
  below = ((outlet_y - at.y) / knot_spacing).to_int_clamped(0, knot_count - 2)
  var nearest: F32 = 1000
  for knot in max(below - 2, 0)..min(below + 3, knot_count - 1) {
    from = vec2(half_widths[knot], knot_y(knot))
    to = vec2(half_widths[knot + 1], knot_y(knot + 1))
    nearest = min(nearest, segment_distance(at, from, to))
  }

  face = mix(half_widths[below], half_widths[below + 1], (knot_y(below) - at.y) / knot_spacing)
  if at.x > face { nearest } else { -nearest }
}

// As a wall gets rougher, it goes from steel to planed pine to bark, and grows teeth.
fn wall_color(stage: Stage, at: Vec2, outside: F32, roughness: F32) -> Rgba {
  along = at.y - at.x.abs() * 0.8
  across = outside / thickness
  teeth = fract(along / 2.6) * noise(vec2(along * 0.5, 3)) * roughness * roughness * 2.2
  lumps = noise(vec2(along * 0.35, 9)) * smoothstep(0.5, 1, roughness) * 1.3
  gleam = smoothstep(0.3, 0, (across - 0.3).abs()) * (0.7 + 0.5 * sin(along * 0.09))
  rivet = smoothstep(0.55, 0.3, vec2((fract(along / 9) - 0.5) * 9, outside - 2.1).length())
  metal = steel * (0.55 + gleam - rivet * 0.35)
  streaks = 0.7 + 0.55 * noise(vec2(along * mix(0.1, 0.9, roughness), outside * 2.2))
  joint = mix(0.45, 1, smoothstep(0.5, 0.47, (fract(along / 12) - 0.5).abs()))
  wood = pine.mix(bark, smoothstep(0.45, 1, roughness)) * streaks * joint
  color =
    metal.mix(wood, smoothstep(0.12, 0.32, roughness)) * mix(1, 0.55, smoothstep(0.65, 1, across))
  solid = stage.coverage(max(-outside - teeth, outside - thickness - lumps))
  (color * stage.light(at)).with_alpha(solid * between_ends(stage, at))
}

// The cone is of beaten copper.
fn cone_color(stage: Stage, at: Vec2, cone: Cone) -> Rgba {
  from_apex = at - cone.apex()
  outside = max((from_apex.x.abs() - from_apex.y / cone_steepness) * 0.86, at.y - cone.base.y)
  round = from_apex.x * cone_steepness / max(from_apex.y, 0.1)
  gleam = smoothstep(0.45, 0, (round - 0.4).abs())
  seams = smoothstep(0.42, 0.5, (fract((cone.base.y - at.y - 2) / 9) - 0.5).abs())
  dents = noise(from_apex * 0.7) * 0.14
  copper = rgb(0.5, 0.18, 0.07) * (0.62 + round * 0.3 + dents - seams * 0.25)
    + rgb(0.45, 0.3, 0.18) * gleam * gleam
  (copper * stage.light(at) * mix(0.5, 1, smoothstep(0, -0.9, outside))).with_alpha(
    stage.coverage(outside - 0.1)
  )
}
