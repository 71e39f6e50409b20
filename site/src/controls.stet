// What the person has chosen, and the trials that they've made. The mill reads this on each frame.
import shading { Vec2 }
import storage
import ./bin { Delivery }
import ./book { Book, Entry, read_book }
import ./crops { Crop }
import ./design { ConeSlider, Design }
import ./mill { Mill, Settings }
import ./orders { Order }
import ./trial { Trial }

const first_slope = 35

pub table Speed | label: Str | ticks_a_second: F64 {
  paused        | "Pause"    | 0.0
  slow          | "Slow"     | 24.0
  steady        | "Steady"   | 90.0
  fast          | "Fast"     | 270.0
}

pub var settings = Settings { design: Design(first_slope, 0.5), wants_carts: true }
pub var speed = Speed.steady
pub var marks_stagnant = true

// The delivery that's picked out in the picture, if any.
pub var followed: Delivery? = none

// The hopper's slope in degrees, as it was last set.
pub var slope = first_slope

var cone_slider = ConeSlider()

// The latest trial, even if it's over.
pub var trial: Trial? = none

live kept = storage.slot("book", Book(), from_text: read_book)
pub live book = @kept.value

pub live can_try = @book.has_place_for(@settings.design)
pub live is_hand_drawn = @settings.design.is_hand_drawn(@slope)
pub live roughness_percent = @settings.design.roughness_percent()
pub live cone_notch = @settings.design.cone_notch()
pub live fitted_cone_width = @settings.design.cone_width()

pub fn set_speed(chosen: Speed) { @speed = chosen }

pub fn set_marks_stagnant(is_on: Bool) { @marks_stagnant = is_on }

pub fn toggle_following(delivery: Delivery) {
  @followed = if @followed == delivery { none } else { delivery }
}

pub fn stop_following() { @followed = none }

// Every change to the settings is made here, so that a trial hears of each one.
fn adjust(change: fn(edit Settings)) {
  var changed = copy @settings
  change(edit changed)
  if edit @trial is some(latest) { latest.heed(changed) }
  @settings = changed
}

// Likewise for orders, any of which disturbs a trial.
fn place(order: Order) {
  if edit @trial is some(latest) { latest.call_off() }
  orders.add(order)
}

// Changes the walls, or moves the cone.
fn reshape(change: fn(edit Design)) { adjust(it => @cone_slider.reshape(edit it.design, change)) }

pub fn toggle_outlet() { adjust(it => it.is_open = not it.is_open) }

pub fn set_wants_carts(is_on: Bool) { adjust(it => it.wants_carts = is_on) }

pub fn set_slope(degrees: Int) {
  @slope = degrees
  reshape(it => it.set_slope(F32(degrees)))
}

pub fn set_roughness(percent: Int) { adjust(it => it.design.roughness = F32(percent) / 100) }

pub fn slide_cone(notch: Int) { adjust(it => @cone_slider.slide(edit it.design, notch)) }

pub fn move_cone(base: Vec2) { reshape(it => it.move_cone(base)) }

pub fn draw_wall(from: Vec2, to: Vec2) { reshape(it => it.draw_wall(from, to)) }

pub fn set_hand(x: F32?) { adjust(it => it.hand = x) }

// A button may have ended the pour while the pointer was still held, and moving starts no other.
pub fn move_hand(x: F32) {
  if @settings.hand is not none { set_hand(x) }
}

pub fn deliver(crop: Crop) {
  if orders.can_deliver { place(:deliver(crop)) }
}

pub fn tie_off() {
  if orders.can_tie_off { place(:tie_off) }
}

// The deliveries go with the old bin, so none stays picked out.
fn start_again(order: Order) {
  stop_following()
  place(order)
}

pub fn start_stocked() { start_again(:start_stocked) }

// An empty bin is for filling by hand, so its outlet starts shut and no carts come.
pub fn start_empty() {
  adjust(it => it = Settings { design: it.design, is_open: false })
  start_again(:start_empty)
}

// The mill takes its orders before it steps, so the trial's first tick is that of the new bin.
pub fn start_trial() {
  if not @can_try { return }
  fresh = Trial(@settings.design, @slope)
  adjust(it => it = copy fresh.settings)
  start_stocked()

  // This has to come last, since starting again calls off any trial that's running.
  @trial = fresh
}

// It's called after every tick, since a trial may end partway through a frame.
pub fn watch_trial(mill: Mill) {
  if @trial?.progress != :running { return }
  edit running = @trial else return
  if running.watch(mill, @settings) is some(entry) { @kept.change(it => it.enter(entry)) }
}

pub fn use_entry(entry: Entry) {
  @slope = entry.slope
  is_same_bin = entry.design.is_same_bin_as(@settings.design)

  // The entry may ask for this bin by another notch, and even that change would call its trial off.
  if is_same_bin and @trial?.progress == :running { return }

  // A cone that has been taken out of this bin keeps its place, for when it's put back.
  if is_same_bin and entry.design.cone.radius == 0 and @settings.design.cone.radius == 0 { return }

  @cone_slider = ConeSlider()
  adjust(it => it.design = copy entry.design)
}

pub fn strike_out(entry: Entry) { @kept.change(it => it.strike_out(entry.design)) }
