// What every drawing shares: the part of the world that's in view, the time, and the light.
import shading { Camera2d, Rgb, Vec2, rgb, saturate, sin, smoothstep, vec2 }

pub const floor_y: F32 = 177
pub const ceiling_y: F32 = -27
pub const window_at: Vec2 = vec2(81, 52)

// This much is always in view, whatever the shape of the canvas.
const scene: Camera2d = Camera2d { top_left: vec2(-152, -31), size: vec2(260, 215) }

// Sunlight slants down from the window in this direction.
const sunbeam: Vec2 = vec2(-0.8, 0.6)

// How to show the mill in one frame.
// - `tick` is the flow's tick, with a fraction for the time since.
// - `seconds` is the time since the page opened.
// - `followed` is a delivery to pick out, by dimming the others.
pub data Look { tick: F64, seconds: F32, marks_stagnant: Bool, followed: Size? }

// `pixel` is the width of a pixel in the world's units. `seconds` is the time since the page
// opened.
pub data Stage { camera: Camera2d, pixel: F32, seconds: F32 }

pub fn Stage.new(width: F32, height: F32, seconds: F32 = 0) -> Stage {
  pixel = max(scene.size.x / max(width, 1), scene.size.y / max(height, 1))
  size = vec2(width, height) * pixel
  Stage {
    camera: Camera2d { top_left: scene.top_left + (scene.size - size) / 2, size },
    pixel,
    seconds,
  }
}

// Converts between the world and the canvas's pixels.
pub fn Stage.to_world(self, pixel: Vec2) -> Vec2 { @camera.top_left + pixel * @pixel }

pub fn Stage.to_canvas(self, at: Vec2) -> Vec2 { (at - @camera.top_left) / @pixel }

// How much of a pixel is inside a shape, given how far outside the shape's edge it is.
pub fn Stage.coverage(self, distance: F32) -> F32 { saturate(0.5 - distance / @pixel) }

// How much of the window's beam reaches a place. The mill's sails dim it as they pass.
pub fn Stage.sunlight(self, at: Vec2) -> F32 {
  along = (at - window_at).dot(sunbeam)
  across = (at - window_at).cross(sunbeam) / (1 + max(along, 0) * 0.008)
  panes = 0.85 + 0.15 * sin(across * 0.42 + 1.5)
  sails = 1 - 0.4 * smoothstep(0.6, 1, sin(@seconds * 1.2 + across * 0.03))
  smoothstep(24, 14, across.abs()) * smoothstep(-8, 10, along) * smoothstep(290, 20, along) * panes
    * sails
}

pub fn Stage.light(self, at: Vec2) -> Rgb {
  spill = smoothstep(250, 20, (at - vec2(20, 75)).length())
  rgb(0.42, 0.44, 0.54) + rgb(0.5, 0.42, 0.26) * spill + rgb(0.5, 0.36, 0.16) * @sunlight(at)
}

// How far a point is outside a box that's centered on the origin. It's negative inside.
pub fn box_distance(at: Vec2, half_size: Vec2, corner: F32) -> F32 {
  beyond = at.abs() - half_size + corner
  beyond.max(Vec2.zero()).length() + min(max(beyond.x, beyond.y), 0) - corner
}

pub fn segment_distance(at: Vec2, from: Vec2, to: Vec2) -> F32 {
  along = saturate((at - from).dot(to - from) / (to - from).length_squared())
  (at - from.mix(to, along)).length()
}
