// The mill's timber and ironwork, as pieces to draw.
import shading { rgb, vec2 }
import ./belt { Belt, belt_y, sack_spacing, shelf_count, shelf_spacing }
import ./design { Design, outlet_y }
import ./props { Piece, beam, brass, disc, iron, limb, matte, oak, pine, wheel }
import ./stage { ceiling_y, floor_y }

const post_x: F32 = 53.5
const rack_left: F32 = -147
const rack_right: F32 = -56.5
const gate_y: F32 = outlet_y + 1.6

// Two posts hold the bin up, by struts that reach to wherever its walls are.
pub fn frame(design: Design) -> List<Piece> {
  var pieces = List<Piece>()
  for side in [F32(-1), 1] {
    for y in [F32(8), 46, 84, 122] {
      pieces.push(
        beam(vec2(side * post_x, y), vec2(side * (design.half_width_at(y) + 1.5), y), 2.6, oak)
      )
    }

    pieces.push(beam(vec2(side * post_x, 142), vec2(side * (post_x - 13), 122), 2.2, oak))
    pieces.push(beam(vec2(side * post_x, ceiling_y), vec2(side * post_x, floor_y), 4, oak))
    for y in [F32(8), 46, 84, 122] { pieces.push(disc(vec2(side * post_x, y), 0.8, brass)) }
  }

  pieces
}

// The shelves hang between two chains, and the lowest is level with the belt.
pub fn rack(belt: Belt) -> List<Piece> {
  var pieces = List<Piece>()
  sag = belt.hoist_lag() * shelf_spacing
  for x in [rack_left, rack_right] {
    for link in 0..(shelf_count + 1) * 8 {
      y = belt_y + sag - F32(link) * shelf_spacing / 8
      pieces.push(limb(vec2(x, y), vec2(x, y - 2.8), if link % 2 == 0 { 1.5 } else { 0.7 }, iron))
    }
  }

  for shelf in 1..=shelf_count {
    y = belt_y + sag - F32(shelf) * shelf_spacing + 1
    pieces.push(beam(vec2(rack_left - 1, y), vec2(rack_right + 1, y), 2, pine))
  }

  pieces
}

pub fn conveyor(belt: Belt) -> List<Piece> {
  (left, right, y) = (rack_left + 1, F32(24), belt_y + 3.2)
  var pieces: List<Piece> = [
    limb(vec2(left, y), vec2(right, y), 6.4, matte(rgb(0.2, 0.085, 0.04))),
    limb(vec2(left, y), vec2(right, y), 4.4, matte(rgb(0.012, 0.01, 0.01))),
  ]

  // The rollers turn a whole number of times for each sack, so they don't jump when one fills.
  for roller in 0..=12 {
    x = left + (right - left) * F32(roller) / 12
    if roller % 3 == 0 { pieces.push(beam(vec2(x, y), vec2(x, floor_y), 2.4, oak)) }
    pieces.extend(wheel(vec2(x, y), 2.2, belt.lag() * 12.566))
  }

  pieces
}

// `opening` runs from 0 when the gate is shut to 1 when it's drawn right back.
pub fn gate(opening: F32) -> List<Piece> {
  x = opening * 13
  [
    beam(vec2(6, gate_y), vec2(22, gate_y), 3, iron),
    beam(vec2(x - 7.5, gate_y), vec2(x + 7.5, gate_y), 1.7, brass),
    beam(vec2(-10, gate_y), vec2(-6, gate_y), 3, iron),
  ]
}
