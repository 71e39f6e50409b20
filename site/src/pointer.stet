// Turns presses and drags on the picture into changes to the controls.
import shading { Vec2, vec2 }
import ./bin { Bin }
import ./controls
import ./lattice { cell_at }
import ./lens { Lens }
import ./stage { Stage }
import ./targets { Target, target_at }

// A wall is caught from the grain beside it too, so a press there draws nothing until it has moved
// this many pixels.
const drawing_distance: F32 = 10

// Where the pointer is in the world, while it's over the picture.
pub var at: Vec2? = none

var is_finger = false

// What a press has hold of.
// - `wall` hasn't begun to draw. It has where it went down, in the world and on the screen.
// - `pen` is drawing the walls, and has got as far as `tip`.
// - `cone` has the way from the pointer to the cone's base, as it was when that was picked up.
// - `fixed` is on something that a drag doesn't move.
type Grip =
  | wall(start: Vec2, start_pixel: Vec2)
  | pen(tip: Vec2)
  | cone(to_base: Vec2)
  | cart
  | fixed(Target)

fn Grip.target(self) -> Target {
  match self {
    :wall(_, _) | :pen(_) => :wall
    :cone(_) => :cone
    :cart => :cart
    :fixed(target) => target
  }
}

// One pointer is followed until it lets go, and any others are ignored.
data Press { pointer_id: Int, grip: Grip }

var held: Press? = none

pub live target: Target = @held?.grip.target()
  else (@at.map(place => target_at(controls.settings.design, place)) else :nothing)

// Grain can be looked at wherever it can lie, even where a press would take hold of something else.
pub fn lens_over(bin: Bin) -> Lens? {
  place = try @at
  is_in_bin = cell_at(place) is some(cell) and not bin.has_wall(cell)
  is_only_looking = @held is none or @held?.grip is some(:wall(_, _))
  if @target == :grain or (is_in_bin and is_only_looking) {
    Lens.over(place, @is_finger)
  } else {
    none
  }
}

fn place_of(event: PointerEvent) -> Vec2 {
  Stage(F32(event.width), F32(event.height)).to_world(vec2(F32(event.x), F32(event.y)))
}

fn screen_pixel_of(event: PointerEvent) -> Vec2 { vec2(F32(event.client_x), F32(event.client_y)) }

fn is_ignored(event: PointerEvent) -> Bool { @held is some(held) and held.pointer_id != event.id }

pub fn press(event: PointerEvent) {
  if event.button != 0 or is_ignored(event) { return }
  place = place_of(event)
  (@at, @is_finger) = (place, event.touch)
  grip = take_hold(place, screen_pixel_of(event))
  @held = Press { pointer_id: event.id, grip }
}

fn take_hold(place: Vec2, pixel: Vec2) -> Grip {
  match target_at(controls.settings.design, place) {
    :wall => :wall(place, pixel)
    :cone => :cone(controls.settings.design.cone.base - place)
    :cart => {
      controls.set_hand(place.x)
      :cart
    }
    :gate => {
      controls.toggle_outlet()
      :fixed(:gate)
    }
    :grain => :fixed(:grain)
    :nothing => :fixed(:nothing)
  }
}

pub fn move(event: PointerEvent) {
  if is_ignored(event) { return }
  place = place_of(event)
  (@at, @is_finger) = (place, event.touch)
  match copy (@held?.grip else return) {
    :wall(start, start_pixel) => {
      if (screen_pixel_of(event) - start_pixel).length() >= drawing_distance { draw(start, place) }
    }
    :pen(tip) => draw(tip, place)
    :cone(to_base) => controls.move_cone(place + to_base)
    :cart => controls.move_hand(place.x)
    :fixed(_) => {}
  }
}

fn draw(from: Vec2, to: Vec2) {
  controls.draw_wall(from, to)
  if edit @held is some(held) { held.grip = :pen(to) }
}

pub fn release(event: PointerEvent) {
  if is_ignored(event) { return }
  @held = none
  controls.set_hand(none)
}

pub fn leave(event: PointerEvent) {
  if is_ignored(event) { return }
  release(event)
  @at = none
}
