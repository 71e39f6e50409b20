// Draws each grain as a kernel, and shows the gaps that are rising among them.
import gpu
import graphics { Fragment, RenderPass }
import shading {
  Quad, Rgb, Rgba, Vec2, black, fract, gray, mix, random, rgb, saturate, smoothstep, srgb, vec2,
}
import ./bin { Serial }
import ./crops { Crop }
import ./lattice { Side, cell_count, center_of, neighbor }
import ./mill { Mill }
import ./stage { Look, Stage }

// A grain takes this many ticks to glide to its new cell, and shines for this many.
const gliding_ticks: F32 = 3
const shining_ticks: F32 = 14

// How bright the other grains are while one delivery is picked out.
pub const dimmed_shine: F32 = 0.08

const kernel_size: Vec2 = vec2(1.34, 0.92)
const crop_colors: [Rgb] = Crop.all.map(crop => srgb(crop.color))

// `quirk` is a random number that a grain keeps for life, and sets its tilt and shade. `shine` is
// over 1 for a grain that has just moved, and `dust` is 1 for one that's marked stagnant.
pub data Kernel { at: Vec2, crop: Crop, quirk: F32, shine: F32, dust: F32 }

pub fn Kernel.of(
  mill: Mill,
  look: Look,
  serial: Serial,
  at: Vec2,
  shine: F32 = 1,
  dust: F32 = 0,
) -> Kernel {
  Kernel {
    at,
    crop: mill.crop_of(serial),
    quirk: random(serial),
    shine: if is_dimmed(mill, look, serial) { dimmed_shine } else { shine },
    dust,
  }
}

pub fn is_dimmed(mill: Mill, look: Look, serial: Serial) -> Bool {
  look.followed is some(delivery) and mill.bin.labels[serial] != delivery
}

pub fn color_of(crop: Crop) -> Rgb { crop_colors[Int(crop)] }

// Each grain in the first `end` cells has one kernel, in its delivery's color. That's hatched just
// if the grain is stagnant and hatching is on.
spec fn show_grain(kernels: [Kernel], mill: Mill, look: Look, end: Int) -> Bool {
  require 0 <= end <= cell_count

  cells = range_list(0, end).filter(cell => mill.bin.has_grain(cell))
  kernels.size == cells.size and every k, cell in cells {
    mill.bin.contents[cell] is :grain(serial)
      and kernels[k].crop == mill.crops[mill.bin.labels[serial]]
      and kernels[k].dust == if look.marks_stagnant and mill.bin.is_stagnant(cell) { 1 } else { 0 }
  }
}

pub fn in_bin(mill: Mill, look: Look) -> List<Kernel> {
  claim show_grain(result, mill, look, cell_count)

  var kernels = List<Kernel>()
  for cell in 0..cell_count {
    invariant show_grain(kernels, mill, look, cell)

    :grain(serial) = mill.bin.contents[cell] else continue
    age = F32(look.tick - F64(mill.flow.changed_at[cell]))
    var at = center_of(cell), shine: F32 = 1
    if age < shining_ticks {
      at = center_of(mill.flow.partners[cell]).mix(at, smoothstep(-1, gliding_ticks, age))
      shine += 0.35 * (1 - age / shining_ticks)
    }

    dust = F32(Int(look.marks_stagnant and mill.bin.is_stagnant(cell)))
    kernels.push(Kernel.of(mill, look, serial, at, shine: shine, dust: dust))
  }

  kernels
}

pub fn draw(edit pass: RenderPass, stage: Stage, kernels: gpu.Buffer<Kernel>) {
  pass.draw_quads(
    kernels,
    :alpha,
    kernel => kernel.quad(),
    (pixel, kernel) => kernel.color_at(stage, pixel),
  )
}

pub fn Kernel.quad(self) -> Quad {
  nudge = vec2(fract(@quirk * 37) - 0.5, fract(@quirk * 91) - 0.5) * 0.22
  Quad.rectangle(@at + nudge, kernel_size, (@quirk - 0.5) * 1.5)
}

pub fn Kernel.color_at(self, stage: Stage, pixel: Fragment) -> Rgba {
  at = pixel.uv * 2 - 1

  // A kernel is pointed at its ends, and has a crease along it that only shows up close.
  from_middle = vec2(at.x, at.y * (1 + 0.2 * at.x * at.x)).length()
  detail = smoothstep(0.3, 0.1, stage.pixel)
  crease = smoothstep(0.16, 0, at.y.abs()) * smoothstep(0.85, 0.4, at.x.abs()) * detail
  roundness = 1 - at.y * 0.22 - from_middle * from_middle * mix(0.25, 0.5, detail) - crease * 0.35
  fresh = color_of(@crop) * ((0.78 + 0.36 * fract(@quirk * 13)) * roundness * @shine)

  // Stagnant grain is dulled and hatched, but its color can still be told.
  place = pixel.position_2d()
  hatch = stage.coverage(((fract((place.x.abs() + place.y) / 5) - 0.5).abs() * 5 - 0.55) * 0.7)
  stale = fresh.mix(gray(0.2), 0.2) * mix(0.56, 0.2, hatch)
  fresh.mix(stale, @dust).with_alpha(stage.coverage((from_middle - 1) * 0.46))
}

// The gaps that are on their way up through the grain, as opposed to those in the open air.
pub fn rising_gaps(mill: Mill, now: F64) -> List<Vec2> {
  var gaps = List<Vec2>()
  for cell in 0..cell_count {
    age = now - F64(mill.flow.changed_at[cell])
    if age > 4 or not mill.bin.has_gap(cell) { continue }
    if Side.all.count(side => mill.bin.has_grain(neighbor(cell, side))) >= 5 {
      gaps.push(center_of(mill.flow.partners[cell]).mix(center_of(cell), saturate(F32(age))))
    }
  }

  gaps
}

// A gap is a dark hole with a bright rim, so that it shows among kernels of any color.
pub fn draw_gaps(edit pass: RenderPass, stage: Stage, gaps: gpu.Buffer<Vec2>) {
  pass.draw_quads(
    gaps,
    :alpha,
    at => Quad.square(at, 1.2),
    (pixel, at) => {
      distance = (pixel.position_2d() - at).length()
      hole = stage.coverage(distance - 0.52)
      rgb(1, 0.88, 0.6).mix(black, hole).with_alpha(max(hole, 0.2 * smoothstep(1.1, 0.5, distance)))
    },
  )
}
