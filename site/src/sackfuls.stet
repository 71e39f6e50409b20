// Draws the grains that have left the bin: those in the sacks, and those on their way down.
import gpu
import graphics { RenderPass }
import shading { Vec2, mix, random, saturate, vec2 }
import ./belt { Belt, landing_ticks }
import ./bin { sack_size }
import ./crops { Crop }
import ./kernels { Kernel, dimmed_shine, is_dimmed }
import ./lattice { center_of }
import ./mill { Mill }
import ./sacks { Sack }
import ./stage { Look, Stage }

const grains_in_a_row = 18

// Where a grain lies, measured from the middle of its sack's bottom. Rows fill from the middle.
fn place_of(slot: u32) -> Vec2 {
  (row, place) = (slot / grains_in_a_row, slot % grains_in_a_row)
  side: F32 = if place % 2 == 0 { 1 } else { -1 }
  x = side * (F32(place / 2) + 0.5) + F32(row % 2) * 0.5 - 0.25
  vec2(x * 0.9, -1.6 - F32(row) * 0.66 + x * x * 0.006)
}

// How far a grain has fallen, from 0 to 1. Only the latest sackful can still be in the air, and
// nothing falls into a sack that has been tied off.
fn fall_of(mill: Mill, look: Look, sack: Size, slot: Size) -> F32 {
  place = mill.bin.sack_starts[sack] + slot
  if mill.bin.sacked.size - place > sack_size or mill.bin.is_short(sack) { return 1 }
  saturate(F32(look.tick - F64(mill.flow.departure_of(place).tick)) / landing_ticks)
}

pub fn falling(mill: Mill, belt: Belt, look: Look) -> List<Kernel> {
  var stream = List<Kernel>()
  for sack in max(belt.open_sack - 1, 0)..=belt.open_sack {
    for slot, serial in mill.bin.sack(sack) {
      fall = fall_of(mill, look, sack, slot)
      if fall == 1 { continue }
      from = center_of(mill.flow.departure_of(mill.bin.sack_starts[sack] + slot).cell)
      to = belt.place_of(sack) + place_of(u32(slot))
      at = vec2(mix(from.x, to.x, fall.powi(6)), mix(from.y, to.y, fall * (0.5 + 0.5 * fall)))
      stream.push(Kernel.of(mill, look, serial, at))
    }
  }

  stream
}

// A full rack has over ten thousand grains, so each goes to the GPU as one number. From the top, it
// has which of the sacks in view it's in, 9 bits for its slot, 4 for its crop and 1 if it's dimmed.
pub type Packed = u32

pub fn settled(mill: Mill, belt: Belt, look: Look) -> List<Packed> {
  var grains = List<Packed>()
  for sack in belt.first_in_view()..=belt.open_sack {
    first = (sack - belt.first_in_view()) * 512
    for slot, serial in mill.bin.sack(sack) {
      if fall_of(mill, look, sack, slot) < 1 { continue }
      looks = Int(mill.crop_of(serial)) * 2 + Int(is_dimmed(mill, look, serial))
      grains.push(u32((first + slot) * 32 + looks))
    }
  }

  grains
}

fn unpack(grain: Packed, sacks: [Sack]) -> Kernel {
  (sack, slot) = (sacks[grain >> 14], (grain >> 5) & 511)
  Kernel {
    at: sack.base + place_of(slot),
    crop: Crop.all[(grain >> 1) & 15],
    quirk: random(sack.number *% 512 +% slot),
    shine: if (grain & 1) == 1 { dimmed_shine } else { 1 },
    dust: 0,
  }
}

pub fn draw(
  edit pass: RenderPass,
  stage: Stage,
  grains: gpu.Buffer<Packed>,
  sacks: gpu.Buffer<Sack>,
) {
  pass.draw_quads(
    grains,
    :alpha,
    grain => unpack(grain, sacks.items()).quad(),
    (pixel, grain) => unpack(grain, sacks.items()).color_at(stage, pixel),
  )
}
