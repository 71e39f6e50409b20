// Turns presses and drags on the picture into changes to the controls.
import shading { Vec2, vec2 }
import ./bin { Bin }
import ./controls
import ./lattice { cell_at }
import ./lens { Lens }
import ./stage { Stage }
import ./targets { Target, target_at }

// Where the pointer is in the world, while it's over the picture.
pub var at: Vec2? = none

var is_finger = false

// What has been taken hold of, and by which pointer. Any others are ignored until it lets go.
data Grip { target: Target, pointer_id: Int }

var holding: Grip? = none

// From the pointer to the cone's base, as it was when the cone was picked up.
var to_cone: Vec2 = Vec2.zero()

pub live target: Target =
  @holding?.target else (@at.map(place => target_at(controls.settings.design, place)) else :nothing)

// Grain can be looked at wherever it can lie, even where a press would take hold of something else.
pub fn lens_over(bin: Bin) -> Lens? {
  place = try @at
  is_in_bin = cell_at(place) is some(cell) and not bin.has_wall(cell)
  if @target == :grain or (is_in_bin and @holding is none) {
    Lens.over(place, @is_finger)
  } else {
    none
  }
}

fn place_of(event: PointerEvent) -> Vec2 {
  Stage(F32(event.width), F32(event.height)).to_world(vec2(F32(event.x), F32(event.y)))
}

fn is_ignored(event: PointerEvent) -> Bool {
  @holding is some(held) and held.pointer_id != event.id
}

pub fn press(event: PointerEvent) {
  if event.button != 0 or is_ignored(event) { return }
  place = place_of(event)
  pressed = target_at(controls.settings.design, place)
  (@at, @is_finger) = (place, event.touch)
  @holding = Grip { target: pressed, pointer_id: event.id }
  match pressed {
    :cone => @to_cone = controls.settings.design.cone.base - place
    :cart => controls.set_hand(place.x)
    :gate => controls.toggle_outlet()
    else => {}
  }
}

pub fn move(event: PointerEvent) {
  if is_ignored(event) { return }
  place = place_of(event)
  if @holding is some(held) {
    match held.target {
      :wall => controls.draw_wall(@at else place, place)
      :cone => controls.move_cone(place + @to_cone)
      :cart => controls.set_hand(place.x)
      else => {}
    }
  }

  (@at, @is_finger) = (place, event.touch)
}

pub fn release(event: PointerEvent) {
  if is_ignored(event) { return }
  @holding = none
  controls.set_hand(none)
}

pub fn leave(event: PointerEvent) {
  if is_ignored(event) { return }
  release(event)
  @at = none
}
