// The miller, who works the outlet's lever and shows what he thinks. He faces left, toward the bin.
import shading { Vec2, rgb, sin, vec2 }
import ./easing { approach }
import ./machinery
import ./opinion { Mood }
import ./props { Piece, disc, limb, matte }
import ./stage { floor_y }

const feet: Vec2 = vec2(82, floor_y)

// The bottom left corner of the bubble for his words.
pub const bubble_corner: Vec2 = vec2(58, 119)
pub const bubble_width: F32 = 48

const skin = matte(rgb(0.9, 0.5, 0.33))
const flushed = matte(rgb(0.88, 0.34, 0.24))
const shirt = matte(rgb(0.5, 0.1, 0.06))
const trousers = matte(rgb(0.09, 0.12, 0.17))
const leather = matte(rgb(0.07, 0.035, 0.018))
const linen = matte(rgb(0.92, 0.86, 0.72))

// How far he's into each gesture, from 0 to 1, so that he doesn't snap from one to the next.
pub data Pose { scratching: F32 = 0, cheering: F32 = 0 }

pub fn Pose.ease_toward(edit self, mood: Mood, seconds: F32) {
  @scratching = approach(@scratching, F32(Int(mood == :puzzled)), seconds * 2.5)
  @cheering = approach(@cheering, F32(Int(mood == :pleased)), seconds * 2.5)
}

// `gate` says how far the outlet is open. He leans back as he pulls it.
pub fn pieces(pose: Pose, gate: F32, seconds: F32) -> List<Piece> {
  hop = sin(seconds * 5).abs() * pose.cheering * 1.6
  hips = feet + vec2(gate * 0.8, -15 - hop)
  neck = hips + vec2(gate * 3.5 - 2.5, -19 + sin(seconds * 1.6) * 0.25)
  head = neck + vec2(-1, -6)
  free_hand = (hips + vec2(6, -4))
    .mix(head + vec2(5.5 + sin(seconds * 11) * 0.7, -3.5), pose.scratching)
    .mix(head + vec2(12 + sin(seconds * 5) * 2.5, -9), pose.cheering)
  arm(neck + vec2(-4, 3), machinery.lever_handle(gate), vec2(0.5, 2.5))
    + legs(hips, hop)
    + body(hips, neck)
    + face(head, pose, seconds)
    + arm(neck + vec2(4.5, 3.5), free_hand, vec2(6, 1.5))
}

// The elbow sticks out from the straight line by `bend`.
fn arm(shoulder: Vec2, hand: Vec2, bend: Vec2) -> List<Piece> {
  elbow = shoulder.mix(hand, 0.5) + bend
  [limb(elbow, hand, 3, skin), limb(shoulder, elbow, 4.4, shirt), disc(hand, 2.1, skin)]
}

fn legs(hips: Vec2, hop: F32) -> List<Piece> {
  var parts = List<Piece>()
  for side in [F32(-1), 1] {
    ankle = feet + vec2(side * 4.5, -2 - hop)
    parts.push(limb(hips + vec2(side * 3, 0), ankle - vec2(0, 1.5), 5.4, trousers))
    parts.push(limb(ankle + vec2(0.8, 0), ankle - vec2(3.2, 0), 4, leather))
  }

  parts
}

fn body(hips: Vec2, neck: Vec2) -> List<Piece> {
  lean = (neck.x - hips.x) / 19
  [
    Piece {
      center: hips.mix(neck, 0.48),
      size: vec2(16.5, 22),
      material: shirt,
      angle: lean,
      corner: 7,
      taper: -0.14,
    },
    limb(neck + vec2(0.5, 0), hips.mix(neck, 0.7) + vec2(1, 0), 1, linen),
    Piece {
      center: hips.mix(neck, 0.24) - vec2(3, 0),
      size: vec2(12, 21),
      material: linen,
      angle: lean / 2,
      corner: 3,
      taper: -0.2,
    },
    limb(hips.mix(neck, 0.3) - vec2(8.6, 0), hips.mix(neck, 0.3) + vec2(8.4, 0), 1.1, leather),
  ]
}

fn face(head: Vec2, pose: Pose, seconds: F32) -> List<Piece> {
  blink: F32 = if shading.fract(seconds / 4.3) > 0.96 { 0.25 } else { 1 }
  (frown, smile) = (pose.scratching, pose.cheering)
  var parts: List<Piece> = [
    disc(head + vec2(2.8, 0), 4.4, linen),
    disc(head, 6, skin),
    disc(head + vec2(4, 0.6), 1.4, flushed),
    Piece {
      center: head + vec2(-2.2, 3.9),
      size: vec2(3, 0.6 + smile * 2),
      material: leather,
      corner: 0.3 + smile,
    },
  ]

  for side in [F32(-1), 1] {
    eye = head + vec2(side * 1.9 - 2.2, -1.3)
    parts.push(Piece {
      center: eye,
      size: vec2(1.2, 1.6 * blink),
      material: leather,
      corner: 0.6 * blink,
    })

    parts.push(
      limb(
        eye + vec2(-0.8, -1.7 - side * frown * 0.8),
        eye + vec2(0.8, -1.7 + side * frown * 0.3),
        0.9,
        linen,
      )
    )
    parts.push(
      limb(head + vec2(side - 2.4, 2.2), head + vec2(side * 3.6 - 2.4, 3 - smile * 1.4), 2.1, linen)
    )
  }

  parts + [
    disc(head + vec2(-3, 0.8), 1.6, flushed),
    Piece {
      center: head + vec2(1, -6.4),
      size: vec2(12.5, 5.6),
      material: linen,
      angle: 0.2,
      corner: 2.7,
      taper: 0.12,
    },
    limb(head + vec2(-6.8, -5), head + vec2(4.8, -3.6), 1.5, trousers),
  ]
}
