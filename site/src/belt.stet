// Where the sacks are. A belt carries each closed one to the left, and whenever it has lined up a
// row of them, a hoist raises all the rows. So the rack reads like a page, from oldest to newest.
import shading { Vec2, smoothstep, vec2 }

pub const belt_y: F32 = 168
pub const sack_spacing: F32 = 22.5
pub const shelf_spacing: F32 = 28.2
pub const sacks_in_a_row = 4
pub const shelf_count = 7

// This many places on the belt are under the bin, between the spout and the rack.
const places_in_transit = 2

// In a change of sacks, the closed one's last grains land, the belt moves on, and then the hoist
// may rise. These are the ticks at which each of those ends.
pub const landing_ticks = 14
pub const changing_ticks = 44
pub const hoisting_ticks = 110

// `ticks_into_change` is the time since the change of sacks that brings up `open_sack` began. It's
// negative while a short sack waits for the change before its own to run its course.
pub data Belt { open_sack: Size, ticks_into_change: F32 }

// How many places the belt still has to move to bring the open sack under the spout.
pub fn Belt.lag(self) -> F32 {
  smoothstep(changing_ticks, landing_ticks, @ticks_into_change)
}

fn rows_hoisted(open_sack: Int) -> Int { max(open_sack - places_in_transit, 0) / sacks_in_a_row }

// The change of sacks before this one. It ends just as a sack that had to wait gets its turn.
fn Belt.change_before(self) -> Belt {
  Belt { open_sack: max(@open_sack - 1, 0), ticks_into_change: @ticks_into_change + hoisting_ticks }
}

// How many shelves the hoist still has to rise.
pub fn Belt.hoist_lag(self) -> F32 { @change_before().rise_left() + @rise_left() }

fn Belt.rise_left(self) -> F32 {
  if rows_hoisted(@open_sack) == rows_hoisted(@open_sack - 1) { return 0 }
  smoothstep(hoisting_ticks, changing_ticks, @ticks_into_change)
}

// How far a sack has been stood up to wait its turn, from 0 to 1.
pub fn Belt.unfolded(self, sack: Size) -> F32 {
  if sack < @open_sack { return 1 }
  change = if sack == @open_sack { @change_before() } else { self }
  smoothstep(changing_ticks, changing_ticks * 2, change.ticks_into_change)
}

// Earlier sacks have gone up through the ceiling, as the top shelf has once the hoist stops.
pub fn Belt.first_in_view(self) -> Size {
  shelves_in_view = if @hoist_lag() > 0 { shelf_count } else { shelf_count - 1 }
  max(rows_hoisted(@open_sack) - shelves_in_view, 0) * sacks_in_a_row
}

// The middle of a sack's bottom.
pub fn Belt.place_of(self, sack: Size) -> Vec2 {
  last_place = places_in_transit + sacks_in_a_row - sack % sacks_in_a_row
  along = min(F32(@open_sack - sack) - @lag(), F32(last_place))
  up = max(F32(rows_hoisted(@open_sack) - sack / sacks_in_a_row) - @hoist_lag(), 0)
  vec2(-along * sack_spacing, belt_y - up * shelf_spacing)
}
