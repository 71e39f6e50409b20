// Draws the sacks. Each has a window cut in it, which shows its own grains in the order they fell.
import gpu
import graphics { RenderPass }
import shading { Quad, Rgb, Rgba, Vec2, mix, noise, rgb, sin, smoothstep, vec2 }
import ./belt { Belt }
import ./bin { Bin }
import ./stage { Stage, box_distance }
import ./stencil

const burlap: Rgb = rgb(0.5, 0.34, 0.16)
const paper: Rgb = rgb(1.3, 1.2, 0.95)
const red_ink: Rgb = rgb(0.3, 0.012, 0.006)

// Where a tag's left edge is tied to the cord, from the middle of its sack's bottom.
const tag_knot: Vec2 = vec2(2.4, -23.5)

// `unfolded` goes from 0 to 1 as a sack is stood up to wait its turn, and `tied` as its neck is
// gathered on its way from the spout, or at once if it's tied off. It wears a tag if it has any
// `old_grains`.
pub data Sack { base: Vec2, number: u32, old_grains: u32, unfolded: F32, tied: F32 }

pub fn in_view(belt: Belt, bin: Bin) -> List<Sack> {
  var sacks = List<Sack>()
  for sack in belt.first_in_view()..=belt.open_sack + 1 {
    (base, unfolded) = (belt.place_of(sack), belt.unfolded(sack))
    if unfolded > 0 {
      sacks.push(Sack {
        base,
        number: u32.wrap(sack + 1),
        old_grains: if sack > belt.open_sack { 0 } else { u32(bin.old_in_sack(sack)) },
        unfolded,
        tied: if bin.is_short(sack) { 1 } else { smoothstep(-4, -20, base.x) },
      })
    }
  }

  sacks
}

fn Sack.quad(self) -> Quad { Quad.rectangle(@base - vec2(0, 13), vec2(23, 27), 0) }

// A place in the world, measured from the middle of the bottom of the sack as it is when unfolded.
fn Sack.measure(self, place: Vec2) -> Vec2 { (place - @base) / vec2(1, @unfolded) }

// The dark inside goes behind the grain, and the cloth in front.
pub fn draw_insides(edit pass: RenderPass, stage: Stage, sacks: gpu.Buffer<Sack>) {
  pass.draw_quads(
    sacks,
    :alpha,
    sack => sack.quad(),
    (pixel, sack) => {
      (burlap * 0.04).with_alpha(
        stage.coverage(sack.outside(sack.measure(pixel.position_2d())) + 0.5)
      )
    },
  )
}

pub fn draw_cloth(edit pass: RenderPass, stage: Stage, sacks: gpu.Buffer<Sack>) {
  pass.draw_quads(
    sacks,
    :alpha,
    sack => sack.quad(),
    (pixel, sack) => sack.cloth_at(stage, pixel.position_2d()),
  )
}

// A tag hangs from the sack's neck, on the right. It's as wide as its number needs.
pub fn draw_tags(edit pass: RenderPass, stage: Stage, sacks: gpu.Buffer<Sack>) {
  pass.draw_quads(
    sacks,
    :alpha,
    sack => Quad.rectangle(sack.base + tag_knot + vec2(5, 0), vec2(13, 8), 0),
    (pixel, sack) => sack.tag_at(stage, pixel.position_2d()),
  )
}

fn Sack.tag_at(self, stage: Stage, place: Vec2) -> Rgba {
  half_width = F32(stencil.digit_count(@old_grains)) * 1.5 + 0.6
  at = place - @base - tag_knot - vec2(half_width, 0)
  outside = box_distance(at, vec2(half_width, 2.7), 0.7)
  ink = max(stencil.number_at(@old_grains, at / 0.75), smoothstep(-0.3, 0, outside))
  color = paper.mix(red_ink, ink) * stage.light(place)
  color.with_alpha(if @old_grains > 0 { stage.coverage(outside) } else { 0 })
}

// How far a point is outside the sack, which bulges at the belly and is pinched in at the neck.
fn Sack.outside(self, at: Vec2) -> F32 {
  height = -at.y
  neck = smoothstep(18.5, 23.2, height).powi(2) * 7 - smoothstep(23, 26, height) * 2.6
  half_width = 9.5 + 0.7 * sin(height * 0.16) - neck * @tied
  top = mix(23, 25.4 + 0.4 * sin(at.x * 2.2), @tied)
  box_distance(
    at + vec2(0, top / 2),
    vec2(half_width, top / 2),
    mix(2.6, 0.8, smoothstep(8, 20, height)),
  )
}

fn Sack.cloth_at(self, stage: Stage, place: Vec2) -> Rgba {
  at = @measure(place)
  outside = @outside(at)
  window = box_distance(at + vec2(0, 8.8), vec2(8.1, 7.5), 1.8)
  weave = 0.8 + 0.2 * noise(at * vec2(0.5, 3)) + 0.2 * noise(at * vec2(3, 0.5))
  gathers =
    1 + 0.25 * @tied * smoothstep(-19, -23, at.y) * sin(at.x * 18 / (at.y.abs() * -0.6 + 19))
  hem = mix(1.3, 1, smoothstep(0.4, 0.8, window))
  shade = mix(0.55, 1, smoothstep(0, -1.6, outside)) * (1 + at.x * 0.018)
  ink = stencil.number_at(@number, (at + vec2(0, 19.1)) / 0.72)
  cord = stage.coverage((at.y + 23).abs() - 0.5) * @tied
  cloth = (burlap * (weave * gathers * hem * shade))
    .mix(rgb(0.03, 0.018, 0.012), ink)
    .mix(rgb(0.45, 0.06, 0.03), cord)
  (cloth * stage.light(place)).with_alpha(stage.coverage(max(outside, -window)))
}
