// The mill's timber and ironwork, as pieces to draw.
import shading { Vec2, rgb, vec2 }
import ./belt { Belt, belt_y, shelf_count, shelf_spacing }
import ./cart { cartload, dock_x }
import ./crops { Crop }
import ./design { Design, outlet_y }
import ./kernels
import ./mill { Mill }
import ./props { Material, Piece, beam, brass, disc, iron, limb, matte, oak, pine, wheel }
import ./stage { ceiling_y, floor_y }

const post_x: F32 = 53.5
const rack_left: F32 = -147
const rack_right: F32 = -56.5
const rail_y: F32 = -20.5
const lever_pivot: Vec2 = vec2(63, floor_y - 1)
const gate_travel: F32 = 13
const gate_y: F32 = outlet_y + 1.6

// Two posts hold the bin up, by struts that reach to wherever its walls are.
pub fn frame(design: Design) -> List<Piece> {
  var pieces = List<Piece>()
  for side in [F32(-1), 1] {
    for y in [F32(8), 46, 84, 122] {
      pieces.push(
        beam(vec2(side * post_x, y), vec2(side * (design.half_width_at(y) + 1.5), y), 2.6, oak)
      )
    }

    pieces.push(beam(vec2(side * post_x, 142), vec2(side * (post_x - 13), 122), 2.2, oak))
    pieces.push(beam(vec2(side * post_x, ceiling_y), vec2(side * post_x, floor_y), 4, oak))
    for y in [F32(8), 46, 84, 122] { pieces.push(disc(vec2(side * post_x, y), 0.8, brass)) }
  }

  pieces
}

// The shelves hang between two chains, and the lowest is level with the belt.
pub fn rack(belt: Belt) -> List<Piece> {
  var pieces = List<Piece>()
  sag = belt.hoist_lag() * shelf_spacing
  for x in [rack_left, rack_right] {
    for link in 0..(shelf_count + 1) * 8 {
      y = belt_y + sag - F32(link) * shelf_spacing / 8
      pieces.push(limb(vec2(x, y), vec2(x, y - 2.8), if link % 2 == 0 { 1.5 } else { 0.7 }, iron))
    }
  }

  for shelf in 1..=shelf_count {
    y = belt_y + sag - F32(shelf) * shelf_spacing + 1
    pieces.push(beam(vec2(rack_left - 1, y), vec2(rack_right + 1, y), 2, pine))
  }

  pieces
}

pub fn conveyor(belt: Belt) -> List<Piece> {
  (left, right, y) = (rack_left + 1, F32(24), belt_y + 3.2)
  var pieces: List<Piece> = [
    limb(vec2(left, y), vec2(right, y), 6.4, matte(rgb(0.2, 0.085, 0.04))),
    limb(vec2(left, y), vec2(right, y), 4.4, matte(rgb(0.012, 0.01, 0.01))),
  ]

  // The rollers turn a whole number of times for each sack, so they don't jump when one fills.
  for roller in 0..=12 {
    x = left + (right - left) * F32(roller) / 12
    if roller % 3 == 0 { pieces.push(beam(vec2(x, y), vec2(x, floor_y), 2.4, oak)) }
    pieces.extend(wheel(vec2(x, y), 2.2, belt.lag() * 12.566))
  }

  pieces
}

// The cart hangs from a rail, and is loaded at a chute in the ceiling.
pub fn rail() -> List<Piece> {
  [
    Piece { center: vec2(dock_x, ceiling_y + 2.5), size: vec2(8, 6), material: pine, taper: 0.3 },
    beam(vec2(-post_x, rail_y), vec2(dock_x + 19, rail_y), 1.4, iron),
    beam(vec2(dock_x + 18, rail_y), vec2(dock_x + 18, ceiling_y), 1.6, iron),
  ]
}

// The orders that are waiting for the cart stand in tubs, on a shelf under its dock.
pub fn waiting_orders(crops: [Crop]) -> List<Piece> {
  var pieces: List<Piece> = [beam(vec2(post_x, 16), vec2(dock_x + 24, 16), 1.8, pine)]
  for place, crop in crops {
    x = post_x + 8 + F32(place) * 7.8
    pieces.push(disc(vec2(x, 10.6), 2.9, heap_of(crop)))
    pieces.push(Piece { center: vec2(x, 13), size: vec2(6, 4.2), material: oak, taper: 0.14 })
  }

  pieces
}

fn heap_of(crop: Crop) -> Material { Material { color: kernels.color_of(crop), finish: :grainy } }

// Its heap shrinks as it pours, and a badge on its side has the color of the load.
pub fn hanging_cart(mill: Mill) -> List<Piece> {
  x = mill.cart.x
  var pieces = List<Piece>(), badge = oak
  for side in [F32(-1), 1] {
    axle = vec2(x + side * 9, rail_y - 2.7)
    pieces.extend(wheel(axle, 2.1, x / 2.1))
    pieces.push(limb(axle, axle + vec2(0, 11), 0.9, brass))
  }

  if mill.cart.load is some(load) {
    badge = heap_of(mill.crops[load.delivery])
    left = F32(load.grains) / cartload
    heap = vec2(6 + 7 * left, 1 + 5 * left)
    pieces.push(Piece {
      center: vec2(x, -11.5 - heap.y / 2),
      size: heap,
      material: badge,
      corner: heap.y / 4,
      taper: -0.65,
    })
  }

  pieces + [
    Piece { center: vec2(x, -1.5), size: vec2(6, 4), material: iron, taper: 0.12 },
    Piece { center: vec2(x, -7.2), size: vec2(17, 9), material: pine, taper: 0.3 },
    beam(vec2(x - 11.8, -11.8), vec2(x + 11.8, -11.8), 1.6, oak),
    disc(vec2(x, -7), 2.6, badge),
  ]
}

// A rod joins the gate to the top of a lever. `opening` runs from 0 when the gate is shut to 1 when
// it's drawn right back.
pub fn gate(opening: F32) -> List<Piece> {
  (x, top) = (opening * gate_travel, lever_top(opening))
  [
    beam(vec2(6, gate_y), vec2(22, gate_y), 3, iron),
    beam(vec2(x, gate_y), top, 0.8, brass),
    beam(vec2(x - 7.5, gate_y), vec2(x + 7.5, gate_y), 1.7, brass),
    beam(vec2(-10, gate_y), vec2(-6, gate_y), 3, iron),
    limb(lever_pivot, top, 1.7, pine),
    disc(top, 1.4, brass),
    disc(lever_pivot, 3, iron),
  ]
}

fn lever_top(opening: F32) -> Vec2 { vec2(lever_pivot.x + (opening - 0.5) * gate_travel, gate_y) }

pub fn lever_handle(opening: F32) -> Vec2 { lever_top(opening).mix(lever_pivot, 0.25) }
