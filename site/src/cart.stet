// The cart that runs on a rail over the bin, and pours the deliveries in.
import shading { clamp, random, vec2 }
import ./bin { Bin, Delivery, have_same_walls, keeps_records }
import ./design { Design }
import ./easing { approach }
import ./lattice { cell_at, row_height }

pub const cartload = 1600
pub const dock_x: F32 = 81

// How far the cart can go in a tick.
const running_speed: F32 = 1.5

// The stream reaches this many cells to each side, and has a grain in this share of its cells.
const stream_reach = 2
const stream_density: F32 = 0.8

// A stream often blocks its own way for a moment, but only a heap does for this many ticks.
const longest_wait = 10

// A load that's poured by hand doesn't run out, and ends when the hand lets go.
// - `idle_ticks` is the time that the cart has been trying since it last poured a grain.
// - `skipped` is how many grains' worth of its round it has passed over, for want of room.
pub data Load {
  delivery: Delivery,
  grains: Size = cartload,
  is_by_hand: Bool = false,
  idle_ticks: Size = 0,
  skipped: Size = 0,
}

// `set_aside` is the rest of a cartload, which waits for as long as the hand holds the cart.
pub type Cart {
  pub readonly x: F32 = dock_x,
  pub readonly load: Load? = none,
  pub readonly set_aside: Load? = none,
}
  claim if @set_aside is some(rest) { @load?.is_by_hand == true and not rest.is_by_hand }

pub fn Cart.new() -> Cart { Cart {} }

pub fn Cart.is_docked(self) -> Bool { @x == dock_x and @load is none }

pub fn Cart.is_held(self) -> Bool { @load?.is_by_hand == true }

// How many of a delivery's grains are still to come. A pour by hand promises none.
pub spec fn Cart.owes(self, delivery: Int) -> Int {
  (if @load is some(load) and load.delivery == delivery and not load.is_by_hand {
    load.grains
  } else {
    0
  }) + (if @set_aside is some(rest) and rest.delivery == delivery { rest.grains } else { 0 })
}

// Only the hand can take a cart that has a load already.
pub fn Cart.take_load(edit self, load: Load) {
  proved require @load is none or (load.is_by_hand and not @is_held())

  @set_aside = replace(edit @load, load)
}

// `hand` is where the miller is holding the cart, if he is.
pub fn Cart.step(edit self, edit bin: Bin, design: Design, hand: F32?, tick: Int) {
  claim keeps_records(old bin, bin) and bin.sacked == old bin.sacked
  claim have_same_walls(old bin, bin)

  // It pours nothing but the load that it has, and keeps that for as long as the hand holds it.
  claim every serial in old bin.labels.size..bin.labels.size {
    @load?.delivery == bin.labels[serial]
  }

  spec is_over = old @load?.grains == 0 or (old @is_held() and hand is none)
  claim @is_held() == (old @is_held() and not is_over)

  // When the hand lets go, it goes straight back to the load that it had.
  claim @load?.delivery == (if is_over { old @set_aside?.delivery } else { old @load?.delivery })

  // A cartload loses just the grains that it pours.
  claim every delivery: Delivery {
    (@is_held() and @load?.delivery == delivery)
      or bin.labels.count_of(delivery) + @owes(delivery)
        == old (bin.labels.count_of(delivery) + @owes(delivery))
  }

  if @load?.grains == 0 or (@is_held() and hand is none) { @load = @set_aside.take() }
  load = @load else {
    @x = approach(@x, dock_x, running_speed)
    return
  }

  // A whole load takes the cart across the bin and back, so that it lies evenly.
  reach = design.half_width_at(row_height) - stream_reach - 1
  along = (cartload - load.grains + load.skipped) % cartload
  spreading_x = ((4 * F32(along) / cartload - 2).abs() - 1) * reach
  goal = clamp(hand else spreading_x, -reach, reach)
  @x = approach(@x, goal, if load.is_by_hand { running_speed * 2 } else { running_speed })
  if (@x - goal).abs() < 8 and @x.abs() <= reach { @pour(edit bin, tick) }
}

// Only gaps take grain, so a cart over a full bin keeps its load until there's room. It goes on
// with its round meanwhile, since a heap on a ledge may never sink.
fn Cart.pour(edit self, edit bin: Bin, tick: Int) {
  if edit @load is some(load) {
    load.idle_ticks += 1
    if load.idle_ticks > longest_wait { load.skipped += 2 * stream_reach + 1 }
    spec (labels, grains) = (bin.labels, load.grains)
    for offset in -stream_reach..=stream_reach {
      invariant every delivery: Delivery {
        poured = bin.labels.count_of(delivery) - labels.count_of(delivery)
        if delivery != load.delivery {
          poured == 0
        } else {
          load.is_by_hand or poured == grains - load.grains
        }
      }

      cell = cell_at(vec2(@x + F32(offset), row_height)) else continue
      if load.grains == 0 or random(tick * 5 + offset) > stream_density { continue }
      if not bin.pour(cell, load.delivery) { continue }
      load.idle_ticks = 0
      if not load.is_by_hand { load.grains -= 1 }
    }
  }
}
