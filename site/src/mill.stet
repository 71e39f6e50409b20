// The whole working mill, with nothing in it about how it's drawn or controlled.
import shading { noise, vec2 }
import ./belt { Belt, changing_ticks, hoisting_ticks }
import ./bin { Bin, Delivery, Serial, grains_until_stagnant, have_same_grain, keeps_records }
import ./cart { Cart, Load, cartload }
import ./crops { Crop }
import ./design { Cone, Design, knot_count, outlet_y }
import ./easing { approach }
import ./fitter
import ./flow { Flow }
import ./lattice { Cell, cell_count, center_of, row_of }

part rebuilding

// A new bin is stocked with this many deliveries, up to this height.
const first_deliveries = 6
const stocked_height: F32 = 110

// How much of its way the gate can move in a tick.
const gate_speed: F32 = 0.09

// A cart is sent for when its load would leave the bin no fuller than this percentage.
const usual_fill = 82

// An open outlet has run dry once no grain has stirred for this many ticks.
const drying_ticks = 180

// No more orders than this can wait for the cart.
pub const most_waiting = 6

// What the miller is asking for just now. `hand` is where he's pouring, if he is.
pub data Settings {
  design: Design,
  is_open: Bool = true,
  wants_carts: Bool = false,
  hand: F32? = none,
}

// - `design` is the one that's built, which follows the one in the settings.
// - `is_cramped` means that the walls or the cone can't follow until some grain has left.
// - `crops` has the crop of each delivery, and `waiting` those that are in line for the cart.
// - `gate` says how far the outlet's slide is drawn back, from 0 to 1.
// - `started_with` is how many grains the bin was stocked with.
// - `room` is how many grains would fill the bin.
// - `sacked_when_built` is how many grains had left when `design` last changed.
// - `sack_change_starts_at` is the tick at which the latest change of sacks starts. That's when a
//   sack was filled or tied off, or a tick that's still to come if it has to wait its turn.
// - `still_ticks` is how long the outlet has been set open with no grain stirring.
pub type Mill {
  pub readonly bin: Bin,
  pub readonly flow: Flow,
  pub readonly design: Design,
  pub readonly is_cramped: Bool = false,
  pub readonly crops: List<Crop> = [],
  pub readonly waiting: List<Crop> = [],
  pub readonly gate: F32 = 0,
  pub readonly cart: Cart = Cart(),
  pub readonly started_with: Size = 0,
  room: Size,
  sacked_when_built: Size = 0,
  sack_change_starts_at: Int = -1000,
  still_ticks: Size = 0,
}
  // Every grain and every load has a crop, and a pour by hand is newer than what it interrupts.
  claim every label in @bin.labels { label < @crops.size }
  claim if @cart.load is some(load) { load.delivery < @crops.size }
  claim if @cart.is_held() { @cart.load?.delivery == @crops.size - 1 }
  claim if @cart.set_aside is some(rest) { rest.delivery < @crops.size - 1 }
  // The walls that hold the grain are those of the design, which is what's drawn.
  claim fitter.has_walls(@bin, fitter.blueprint(@design))
  // Whatever is built reaches the grain, even if only the roughness has changed.
  claim @flow.follows(@bin, @design)
  // A mill has one bin for life, so the bin's rules hold from one tick to the next.
  claim every method { Bin.new never called }
  claim every method { keeps_records(old @bin, @bin) }
  // New grain comes in only by the highest row that isn't border.
  claim every method {
    before Bin.pour(_, cell, _) { row_of(cell) == 1 }
  }
  // Any change of design starts the count toward `has_run_enough` again.
  claim every method {
    (identical(@design, old @design) and @sacked_when_built == old @sacked_when_built)
      or @sacked_when_built == old @bin.sacked.size
  }
  // No delivery is forgotten, or changes its crop.
  claim every method { @crops.starts_with(old @crops) }
  claim every method { @started_with == old @started_with }
  // Grain only stirs in a step, which is what times its stillness.
  claim every pub method except [step] {
    @bin.stirs == old @bin.stirs and @still_ticks == old @still_ticks
  }
  // No grain of a cartload is ever thrown away.
  claim every method { keeps_loads_whole(old self, self) }

// What a delivery has poured and what's still to come make 1,600 when it sets off, and that total
// never changes. The one exception is a pour by hand, for as long as it's held.
spec fn keeps_loads_whole(before: Mill, after: Mill) -> Bool {
  every delivery in 0..after.crops.size {
    is_held = after.cart.is_held() and after.cart.load?.delivery == delivery
    is_new = delivery >= before.crops.size
    is_held or total_of(after, delivery) == (if is_new { 1600 } else { total_of(before, delivery) })
  }
}

spec fn total_of(mill: Mill, delivery: Delivery) -> Int {
  mill.bin.labels.count_of(delivery) + mill.cart.owes(delivery)
}

pub fn Mill.empty(design: Design) -> Mill {
  var bin = Bin()
  plan = Plan(design)
  _ = fitter.fit(edit bin, plan.blueprint)
  flow = Flow(bin, design)
  Mill { bin, flow, design, room: plan.room }
}

// A mill whose bin holds equal deliveries in layers, with the oldest at the bottom.
pub fn Mill.stocked(design: Design) -> Mill {
  claim result.started_with == result.bin.labels.size

  var mill = Mill.empty(design), cells = List<Cell>()
  for cell in 0..cell_count {
    if mill.bin.has_gap(cell) and rippled_height(cell) < stocked_height { cells.push(cell) }
  }

  cells.sort_by(cell => (rippled_height(cell) * 100).to_int_clamped())
  for k, cell in cells {
    invariant mill.bin.labels.all(label => label < first_deliveries)

    _ = mill.bin.pour(cell, k * first_deliveries / cells.size)
  }

  mill.crops.extend(Crop.all[..first_deliveries])
  mill.started_with = mill.bin.labels.size
  mill
}

// A cell's height above the outlet, give or take a little, since no layer is quite level.
fn rippled_height(cell: Cell) -> F32 {
  outlet_y - center_of(cell).y + noise(center_of(cell) * vec2(0.07, 0.05)) * 3
}

pub fn Mill.step(edit self, settings: Settings) {
  // An outlet that the person has shut lets nothing out, even while its gate is still closing.
  claim if not settings.is_open { @bin.sacked == old @bin.sacked }

  // No tick runs past the end of a sack, so a trial ends with just 24 of them.
  claim @bin.sacked.size <= old @bin.sack_starts[@bin.open_sack()] + 400

  // The roughness that's asked for is built at once, whatever else has to wait.
  claim @design.roughness == settings.design.roughness
    or identical(@design.roughness, settings.design.roughness)

  // A bin that the grain would fill to 88% or less never waits.
  claim if 100 * old @bin.grain_count() <= 88 * room_within(fitter.blueprint(settings.design)) {
    not @is_cramped
  }

  // If no change is asked for, the count toward `has_run_enough` goes on.
  claim if old @design == settings.design { @sacked_when_built == old @sacked_when_built }

  // Each load is a new delivery, and so is each pour by hand, even if it interrupts a load.
  claim Cart.take_load.calls.size <= 1
  claim before Cart.take_load(_, load) { load.delivery == old @crops.size }
  claim if settings.hand is not none and not old @cart.is_held() {
    @cart.is_held() and @cart.load?.delivery == old @crops.size
  }

  // The rest of that load goes on when the hand lets go, ahead of any order.
  claim if settings.hand is none and old @cart.set_aside is some(rest) {
    @cart.load?.delivery == rest.delivery and @waiting == old @waiting
  }

  // The grain that's poured has the label of the load that it came from.
  claim every serial in old @bin.labels.size..@bin.labels.size {
    @cart.load?.delivery == @bin.labels[serial]
  }

  // The outlet counts as open while the sacks are changed, though its gate shuts for that.
  claim @still_ticks
    == (if settings.is_open and @bin.stirs == old @bin.stirs { old @still_ticks + 1 } else { 0 })

  // The proof steps spare the prover from opening these calls, and proving the bin's rules again.
  stirs = @bin.stirs
  @rebuild_toward(settings.design)
  @flow.step(edit @bin)
  @fill_sack(settings.is_open)
  prove @bin.labels == old @bin.labels and keeps_records(old @bin, @bin)
  @load_cart(settings)
  prove keeps_loads_whole(old self, self)
  prove every delivery in 0..old @crops.size {
    total_of(self, delivery) == total_of(old self, delivery)
  }

  @cart.step(edit @bin, @design, settings.hand, @flow.tick)
  prove keeps_loads_whole(old self, self)
  prove keeps_records(old @bin, @bin)
  prove every label in @bin.labels { label < @crops.size }
  prove fitter.has_walls(@bin, fitter.blueprint(@design)) and @flow.follows(@bin, @design)
  @still_ticks = if settings.is_open and @bin.stirs == stirs { @still_ticks + 1 } else { 0 }
}

// Puts a cartload of this crop in line, if there's a place for it.
pub fn Mill.order(edit self, crop: Crop) {
  if @waiting.size < most_waiting { @waiting.push(crop) }
}

// Closes the sack that's being filled, unless it's empty. The hoist may still be rising from the
// last one, so the belt waits for that, or it would run a sack into the row that's being lifted.
pub fn Mill.tie_off(edit self) {
  spec sack = old @bin.open_sack()
  claim @bin.open_sack() == sack + Int(old @bin.can_tie_off())
  claim @bin.sack(sack) == old @bin.sack(sack) and @bin.sack(@bin.open_sack()).is_empty()

  // It leaves the grain, the outlet, the cart and the orders alone.
  claim identical(self, Mill {
    ..old self,
    bin: @bin,
    sack_change_starts_at: @sack_change_starts_at,
  })

  claim @bin.contents == old @bin.contents
    and @bin.sacked == old @bin.sacked
    and @bin.is_open == old @bin.is_open

  if @bin.tie_off() {
    @sack_change_starts_at = max(@flow.tick, @sack_change_starts_at + hoisting_ticks)
  }
}

fn Mill.start_delivery(edit self, crop: Crop, is_by_hand: Bool = false) {
  proved require @cart.load is none or (is_by_hand and not @cart.is_held())

  @cart.take_load(Load { delivery: @crops.size, is_by_hand })
  @crops.push(crop)
}

// The miller's own hand comes first, then any load that it interrupted, then what he has ordered,
// and then the regular carts.
fn Mill.load_cart(edit self, settings: Settings) {
  claim identical(self, Mill { ..old self, cart: @cart, crops: @crops, waiting: @waiting })
  claim if settings.hand is none { @cart.is_held() == old @cart.is_held() }
  claim every delivery in 0..old @crops.size { @cart.owes(delivery) == old @cart.owes(delivery) }
  claim if settings.hand is none and old @cart.load is not none { identical(self, old self) }
  claim if settings.hand is not none and not old @cart.is_held() {
    @cart.is_held() and @cart.load?.delivery == old @crops.size
  }

  if settings.hand is not none and not @cart.is_held() {
    @start_delivery(@scarcest_crop(), is_by_hand: true)
  }

  if not @cart.is_docked() { return }
  has_room = not @is_cramped and fills_at_most(usual_fill, @bin.grain_count() + cartload, @room)
  if @waiting.is_empty() and not (settings.wants_carts and has_room) { return }
  crop = if @waiting.is_empty() { @scarcest_crop() } else { @waiting.remove(0) }
  @start_delivery(crop)
}

// A new delivery is easiest to follow in the color that there's least of.
fn Mill.scarcest_crop(self) -> Crop {
  var counts = List.filled(Crop.all.size, 0)
  for content in @bin.contents {
    if content is :grain(serial) { counts[Int(@crop_of(serial))] += 1 }
  }

  Crop.all.min_by(crop => counts[Int(crop)]) else panic("there are crops")
}

pub fn Mill.crop_of(self, serial: Serial) -> Crop { @crops[@bin.labels[serial]] }

// Rebuilding stirs the grain, so a design can't be judged until the outlet has run for a while.
pub fn Mill.has_run_enough(self) -> Bool {
  claim result == (@bin.sacked.size >= @sacked_when_built + 1200)

  // It follows that at least three sacks have been closed since.
  claim if result {
    @bin.open_sack() >= 3 and @bin.sack_starts[@bin.open_sack() - 2] > @sacked_when_built
  }

  @bin.sacked.size - @sacked_when_built >= grains_until_stagnant
}

pub fn Mill.has_run_dry(self) -> Bool {
  claim result == (@bin.grain_count() > 0 and not @is_cramped and @still_ticks >= 180)

  @bin.grain_count() > 0 and not @is_cramped and @still_ticks >= drying_ticks
}

// `now` is the flow's tick, with a fraction for the time since.
pub fn Mill.belt(self, now: F64) -> Belt {
  Belt { open_sack: @bin.open_sack(), ticks_into_change: F32(now - F64(@sack_change_starts_at)) }
}

// The grains in the sacks that can be seen, with the one that's being filled.
pub fn Mill.sacked_in_view(self) -> [Serial] {
  @bin.sacked[@bin.sack_starts[@belt(F64(@flow.tick)).first_in_view()]..]
}

// The gate shuts by itself while the sacks are changed.
fn Mill.fill_sack(edit self, is_wanted: Bool) {
  claim identical(self, Mill {
    ..old self,
    bin: @bin,
    flow: @flow,
    gate: @gate,
    sack_change_starts_at: @sack_change_starts_at,
  })

  claim @bin.labels == old @bin.labels and (is_wanted or @bin.sacked == old @bin.sacked)
  claim @bin.sacked.size <= old @bin.sack_starts[@bin.open_sack()] + 400

  sack = @bin.open_sack()
  is_running = is_wanted and @flow.tick - @sack_change_starts_at >= changing_ticks
  @gate = approach(@gate, if is_running { 1 } else { 0 }, gate_speed)
  @bin.set_open(is_running and @gate > 0.5)
  @flow.drain(edit @bin)
  if @bin.open_sack() != sack { @sack_change_starts_at = @flow.tick }
}
