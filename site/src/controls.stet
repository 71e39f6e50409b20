// What the person has chosen. The mill reads this on each frame.
import shading { Vec2 }
import ./bin { Delivery }
import ./crops { Crop }
import ./design { Design }
import ./mill { Settings, most_waiting }

const first_slope = 35

pub table Speed | label: Str | ticks_a_second: F64 {
  paused        | "Pause"    | 0.0
  slow          | "Slow"     | 24.0
  steady        | "Steady"   | 90.0
  fast          | "Fast"     | 270.0
}

// Something for the mill to do once.
pub type Order = deliver(Crop) | start_stocked | start_empty

pub var settings = Settings { design: Design(first_slope, 0.5), wants_carts: true }
pub var speed = Speed.steady
pub var marks_stagnant = true

// The delivery that's picked out in the picture, if any.
pub var followed: Delivery? = none

// The hopper's slope in degrees, as it was last set.
pub var slope = first_slope

var orders: List<Order> = []

// How many deliveries wait for the cart, with any that the mill hasn't been handed yet.
pub var waiting = 0

pub live can_deliver = @waiting < most_waiting
pub live is_hand_drawn = @settings.design.is_hand_drawn(@slope)
pub live roughness_percent = @settings.design.roughness_percent()
pub live cone_radius = @settings.design.cone_radius()
pub live fitted_cone_width = @settings.design.cone_width()

pub fn set_speed(chosen: Speed) { @speed = chosen }

pub fn set_marks_stagnant(is_on: Bool) { @marks_stagnant = is_on }

pub fn toggle_following(delivery: Delivery) {
  @followed = if @followed == delivery { none } else { delivery }
}

pub fn stop_following() { @followed = none }

pub fn toggle_outlet() { @settings.is_open = not @settings.is_open }

pub fn set_wants_carts(is_on: Bool) { @settings.wants_carts = is_on }

pub fn set_slope(degrees: Int) {
  @slope = degrees
  @settings.design.set_slope(F32(degrees))
}

pub fn set_roughness(percent: Int) { @settings.design.roughness = F32(percent) / 100 }

pub fn set_cone_radius(radius: Int) {
  base = copy @settings.design.cone.base
  @settings.design.set_cone(base, F32(radius))
}

pub fn move_cone(base: Vec2) {
  radius = @settings.design.cone.radius
  @settings.design.set_cone(base, radius)
}

pub fn draw_wall(from: Vec2, to: Vec2) { @settings.design.draw_wall(from, to) }

pub fn set_hand(x: F32?) { @settings.hand = x }

pub fn deliver(crop: Crop) {
  if not @can_deliver { return }
  @orders.push(:deliver(crop))
  @waiting += 1
}

pub fn set_waiting(count: Int) { @waiting = count }

pub fn start_stocked() {
  @followed = none
  @waiting = 0
  @orders.push(:start_stocked)
}

// An empty bin is for filling by hand, so its outlet starts shut and no carts come.
pub fn start_empty() {
  @settings = Settings { design: @settings.design, is_open: false }
  @followed = none
  @waiting = 0
  @orders.push(:start_empty)
}

pub fn take_orders() -> List<Order> {
  if @orders.is_empty() { [] } else { replace(edit @orders, []) }
}
