import random
import ./helpers { delivery_at }

fn run(edit mill: Mill, settings: Settings, ticks: Int) {
  for _ in 0..ticks { mill.step(settings) }
}

test "a stocked bin has six equal layers, with the first delivery at the bottom" {
  mill = Mill.stocked(Design(35, 0.5))
  for delivery, y in [120, 98, 83, 67, 52, 37] {
    expect delivery_at(mill.bin, 0, F32(y)) == delivery
    expect (mill.bin.labels.count(label => label == delivery) - mill.bin.grain_count() / 6).abs()
      <= 1
  }

  expect delivery_at(mill.bin, 0, 24) is none and mill.crops.size == 6
}

test "no grain leaves while the belt is moving, so none misses its sack" {
  var mill = Mill.stocked(Design(35, 0.5)), moving_ticks = 0
  for _ in 0..600 {
    sacked = mill.bin.sacked.size
    was_moving = mill.belt(F64(mill.flow.tick + 1)).lag() > 0
    mill.step(Settings { design: mill.design })
    moving_ticks += Int(was_moving)
    expect not was_moving or mill.bin.sacked.size == sacked
  }

  expect mill.bin.open_sack() == 2 and moving_ticks > 60
}

test "the outlet lets nothing out from the tick that it's shut, and runs again once it's opened" {
  var mill = Mill.stocked(Design(35, 0.5))
  run(edit mill, Settings { design: mill.design }, 60)
  sacked = mill.bin.sacked.size
  expect sacked > 0 and mill.gate == 1
  run(edit mill, Settings { design: mill.design, is_open: false }, 30)
  expect mill.bin.sacked.size == sacked and mill.gate == 0
  run(edit mill, Settings { design: mill.design }, 30)
  expect mill.bin.sacked.size > sacked
}

fn grains_of(mill: Mill, delivery: Delivery) -> Int {
  mill.bin.labels.count(label => label == delivery)
}

test "orders bring one cartload each, in turn, and the cart goes home" {
  set_time_limit(60s)
  var mill = Mill.empty(Design(35, 0.5))
  mill.order(:teal_barley)
  mill.order(:oats)
  run(edit mill, Settings { design: mill.design, is_open: false }, 1300)
  expect mill.crops == [:teal_barley, :oats] and mill.waiting.is_empty()
  expect grains_of(mill, 0) == 1600 and grains_of(mill, 1) == 1600
  expect mill.bin.grain_count() == 3200 and mill.cart.is_docked()
}

test "each pour by hand is a new delivery of another crop, and falls under the hand" {
  var mill = Mill.empty(Design(5, 0.5))
  for x in [F32(-30), 30] {
    run(edit mill, Settings { design: mill.design, is_open: false, hand: x }, 90)
    run(edit mill, Settings { design: mill.design, is_open: false }, 220)
  }

  expect mill.crops == [:red_wheat, :maize]
  expect delivery_at(mill.bin, -30, 127) == 0 and delivery_at(mill.bin, 30, 127) == 1
}

test "a pour by hand has its own label, and the rest of the load comes before the next order" {
  var mill = Mill.empty(Design(35, 0.5))
  shut = Settings { design: mill.design, is_open: false }
  mill.order(:oats)
  mill.order(:durum)
  run(edit mill, shut, 100)
  oats = grains_of(mill, 0)
  expect 0 < oats < cartload and mill.crops == [:oats]
  run(edit mill, Settings { ..shut, hand: 0 }, 60)
  by_hand = mill.bin.labels.size - oats
  expect by_hand > 0 and mill.crops == [:oats, :red_wheat]
  run(edit mill, shut, 600)
  durum = mill.bin.labels.size - 1600 - by_hand
  expect durum > 0 and mill.crops == [:oats, :red_wheat, :durum]
  expect mill.bin.labels
    == List.filled(oats, 0)
      + List.filled(by_hand, 1)
      + List.filled(1600 - oats, 0)
      + List.filled(durum, 2)
}

test "a cartload that's interrupted twice still comes whole, under its own number" {
  set_time_limit(60s)
  var mill = Mill.empty(Design(35, 0.5))
  shut = Settings { design: mill.design, is_open: false }
  mill.order(:oats)
  for _ in 0..2 {
    run(edit mill, shut, 100)
    expect 0 < grains_of(mill, 0) < 1600
    run(edit mill, Settings { ..shut, hand: 0 }, 30)
  }

  run(edit mill, shut, 600)
  expect grains_of(mill, 0) == 1600 and mill.cart.is_docked()
  expect mill.crops == [:oats, :red_wheat, :maize]
  expect grains_of(mill, 1) > 0 and grains_of(mill, 2) > 0
}

test "ordered and regular loads all come whole, wherever and however briefly the hand cuts in" {
  set_time_limit(2m)
  var rng = random.new(each(0..4)), mill = Mill.empty(Design(64, 0)), by_hand = List<Int>()
  settings = Settings { design: mill.design, wants_carts: true }
  mill.order(:oats)
  for _ in 0..24 {
    run(edit mill, settings, if rng.below(4) == 0 { 1 } else { rng.between(2, 200) })
    by_hand.push(mill.crops.size)
    run(edit mill, Settings { ..settings, hand: F32(rng.between(-56, 100)) }, rng.between(1, 12))
  }

  run(edit mill, Settings { design: mill.design }, 700)
  expect mill.cart.is_docked() and mill.crops[0] == :oats and mill.crops.size >= 24 + 2
  for delivery in 0..mill.crops.size {
    expect (grains_of(mill, delivery) == 1600) == not by_hand.has(delivery)
  }
}

test "six orders can wait for the cart, and any more are dropped" {
  var mill = Mill.empty(Design(35, 0.5))
  for crop in Crop.all { mill.order(crop) }
  expect mill.waiting == Crop.all[..6]
}

test "carts keep a running bin topped up with crops that aren't in it yet" {
  set_time_limit(60s)
  var mill = Mill.stocked(Design(35, 0.5))
  grains = mill.bin.grain_count()
  run(edit mill, Settings { design: mill.design, wants_carts: true }, 2000)
  expect mill.crops[6..] == [:durum, :teal_barley]
  expect (mill.bin.grain_count() - grains).abs() < cartload
}

test "a cart over a full bin waits with the rest of its load" {
  set_time_limit(60s)
  var design = Design(35, 0.5)
  design.draw_wall(vec2(0, 0), vec2(0, 140))
  var mill = Mill.stocked(design)
  mill.order(:oats)
  run(edit mill, Settings { design, is_open: false }, 600)
  expect 100 < grains_of(mill, 6) < 1000
  expect mill.cart.load?.grains == cartload - grains_of(mill, 6)
}

fn alter(edit design: Design, edit rng: random.Rng) {
  from = vec2(F32(rng.between(-60, 60)), F32(rng.between(-10, 150)))
  to = vec2(F32(rng.between(-60, 60)), F32(rng.between(-10, 150)))
  match rng.below(3) {
    0 => design.draw_wall(from, to)
    1 => design.set_cone(from, F32(rng.between(0, 30)))
    else => design.set_slope(F32(rng.between(5, 70)))
  }
}

test "a cartload is spread as thickly on the left as on the right" {
  var mill = Mill.empty(Design(5, 0.5))
  mill.order(:oats)
  run(edit mill, Settings { design: mill.design, is_open: false }, 800)
  var left = 0
  for cell in 0..cell_count {
    left += Int(mill.bin.has_grain(cell) and center_of(cell).x < 0)
  }

  expect mill.bin.grain_count() == 1600 and 760 < left < 840
}

test "a cart that has heaped a ledge under the rim goes on, and pours the rest of its load" {
  set_time_limit(60s)
  var design = Design(35, 0.5)
  design.draw_wall(vec2(48, 7), vec2(25, 7))
  var mill = Mill.empty(design)
  mill.order(:oats)
  run(edit mill, Settings { design, is_open: false }, 1000)
  expect grains_of(mill, 0) == 1600 and mill.cart.is_docked()
}

// The walls are drawn near the rim, where a heap on them soon reaches the cart.
test "whatever the bin's shape, a running mill gets the whole of each load that's ordered" {
  set_time_limit(2m)
  var rng = random.new(each(0..12)), design = Design(35, F32(rng.between(0, 10)) / 10)
  for _ in 0..2 {
    alter(edit design, edit rng)
    at = vec2(F32(rng.between(0, 48)), F32(rng.between(0, 20)))
    design.draw_wall(at, at)
  }

  var mill = Mill.empty(design)
  mill.order(:oats)
  while mill.flow.tick < 4000 and mill.bin.labels.size < 1600 { mill.step(Settings { design }) }
  expect grains_of(mill, 0) == 1600
}
