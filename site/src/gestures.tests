// Helpers for tests that point at the picture, and press on it.
import shading { Vec2, vec2 }
import test_tabs { BrowserTab, css, wait }
import ./looking { pixel_of }

// ## By any tool, in the canvas's pixels

pub type Tool = mouse | finger | second_finger

fn finger_number(tool: Tool) -> Int {
  if tool == :second_finger { 2 } else { 1 }
}

pub fn put_down(tab: BrowserTab, tool: Tool, pixel: Vec2) {
  if tool == :mouse {
    move_to(tab, tool, pixel)
    tab.pointer_down()
  } else {
    tab.finger_down(css("canvas"), pixel.x, pixel.y, finger: finger_number(tool))
  }
}

pub fn move_to(tab: BrowserTab, tool: Tool, pixel: Vec2) {
  if tool == :mouse {
    tab.point_at(css("canvas"), pixel.x, pixel.y)
  } else {
    tab.finger_move(css("canvas"), pixel.x, pixel.y, finger: finger_number(tool))
  }
}

pub fn lift(tab: BrowserTab, tool: Tool) {
  if tool == :mouse { tab.pointer_up() } else { tab.finger_up(finger: finger_number(tool)) }
}

// ## By the mouse, in the world's units

pub fn point_at(tab: BrowserTab, x: F32, y: F32) { move_to(tab, :mouse, pixel_of(tab, vec2(x, y))) }

pub fn click_at(tab: BrowserTab, x: F32, y: F32) { drag(tab, vec2(x, y), vec2(x, y)) }

pub fn drag(tab: BrowserTab, from: Vec2, to: Vec2) {
  put_down(tab, :mouse, pixel_of(tab, from))
  move_to(tab, :mouse, pixel_of(tab, to))
  lift(tab, :mouse)
}

// The mouse is still held when this returns.
pub fn start_pouring(tab: BrowserTab, time: Duration) {
  put_down(tab, :mouse, pixel_of(tab, vec2(0, -10)))
  wait(time)
}

pub fn pour_by_hand(tab: BrowserTab, time: Duration) {
  start_pouring(tab, time)
  lift(tab, :mouse)
}

// The hint tells where the cone and the walls are, by offering to drag them.
pub fn is_over_cone(tab: BrowserTab, x: F32, y: F32) -> Bool {
  point_at(tab, x, y)
  tab.texts(css(".hint")) == ["Drag to move the cone."]
}

pub fn is_over_wall(tab: BrowserTab, x: F32, y: F32) -> Bool {
  point_at(tab, x, y)
  tab.texts(css(".hint")) == ["Drag up or down to draw new walls."]
}
