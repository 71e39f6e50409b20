// Turns presses and drags on the picture into changes to the controls.
import shading { Vec2, vec2 }
import ./bin { Bin }
import ./controls
import ./lattice { cell_at }
import ./lens { Lens }
import ./stage { Stage }
import ./targets { Target, target_at }

// A wall is caught from the grain beside it too, so a press there draws nothing until it has moved
// this many pixels.
const drawing_distance: F32 = 10

// Where the pointer is in the world, while it's over the picture.
pub var at: Vec2? = none

var is_finger = false

// What has been taken hold of, and by which pointer. Any others are ignored until it lets go.
data Grip { target: Target, pointer_id: Int }

var holding: Grip? = none

// Where a press caught a wall, in the world and on the screen, until it begins to draw.
data Landing { place: Vec2, pixel: Vec2 }

var landing: Landing? = none

// From the pointer to the cone's base, as it was when the cone was picked up.
var to_cone: Vec2 = Vec2.zero()

pub live target: Target =
  @holding?.target else (@at.map(place => target_at(controls.settings.design, place)) else :nothing)

// Grain can be looked at wherever it can lie, even where a press would take hold of something else.
pub fn lens_over(bin: Bin) -> Lens? {
  place = try @at
  is_in_bin = cell_at(place) is some(cell) and not bin.has_wall(cell)
  is_only_looking = @holding is none or @landing is not none
  if @target == :grain or (is_in_bin and is_only_looking) {
    Lens.over(place, @is_finger)
  } else {
    none
  }
}

fn place_of(event: PointerEvent) -> Vec2 {
  Stage(F32(event.width), F32(event.height)).to_world(vec2(F32(event.x), F32(event.y)))
}

fn screen_pixel_of(event: PointerEvent) -> Vec2 { vec2(F32(event.client_x), F32(event.client_y)) }

fn is_ignored(event: PointerEvent) -> Bool {
  @holding is some(held) and held.pointer_id != event.id
}

pub fn press(event: PointerEvent) {
  if event.button != 0 or is_ignored(event) { return }
  place = place_of(event)
  pressed = target_at(controls.settings.design, place)
  (@at, @is_finger) = (place, event.touch)
  @holding = Grip { target: pressed, pointer_id: event.id }
  @landing = if pressed == :wall { Landing { place, pixel: screen_pixel_of(event) } } else { none }
  match pressed {
    :cone => @to_cone = controls.settings.design.cone.base - place
    :cart => controls.set_hand(place.x)
    :gate => controls.toggle_outlet()
    else => {}
  }
}

pub fn move(event: PointerEvent) {
  if is_ignored(event) { return }
  place = place_of(event)
  if @holding is some(held) {
    match held.target {
      :wall => draw_to(place, screen_pixel_of(event))
      :cone => controls.move_cone(place + @to_cone)
      :cart => controls.move_hand(place.x)
      else => {}
    }
  }

  (@at, @is_finger) = (place, event.touch)
}

fn draw_to(place: Vec2, pixel: Vec2) {
  if @landing is some(start) and (pixel - start.pixel).length() < drawing_distance { return }
  controls.draw_wall(@landing?.place else (@at else place), place)
  @landing = none
}

pub fn release(event: PointerEvent) {
  if is_ignored(event) { return }
  (@holding, @landing) = (none, none)
  controls.set_hand(none)
}

pub fn leave(event: PointerEvent) {
  if is_ignored(event) { return }
  release(event)
  @at = none
}
