import random
import ./helpers { delivery_at }

fn run(edit mill: Mill, settings: Settings, ticks: Int) {
  for _ in 0..ticks { mill.step(settings) }
}

test "a stocked bin has six equal layers, with the first delivery at the bottom" {
  mill = Mill.stocked(Design(35, 0.5))
  for delivery, y in [120, 98, 83, 67, 52, 37] {
    expect delivery_at(mill.bin, 0, F32(y)) == delivery
    expect (mill.bin.labels.count(label => label == delivery) - mill.bin.grain_count() / 6).abs()
      <= 1
  }

  expect delivery_at(mill.bin, 0, 24) is none and mill.crops.size == 6
}

test "the walls follow a new design with the grain still in the bin" {
  var mill = Mill.stocked(Design(35, 0.5))
  grains = mill.bin.grain_count()
  run(edit mill, Settings { design: Design(55, 0), is_open: false }, 60)
  expect mill.design == Design(55, 0) and not mill.is_cramped
  expect mill.bin.grain_count() == grains
}

test "a bin whose roughness alone is changed flows just as if it had been built that way" {
  (first, second) = (Design(64, each(0.0, 1.0)), Design(64, 0.5))
  var changed = Mill.stocked(first), unchanged = Mill.stocked(first), built = Mill.stocked(second)
  run(edit changed, Settings { design: second }, 100)
  run(edit unchanged, Settings { design: first }, 100)
  run(edit built, Settings { design: second }, 100)
  expect changed.bin.contents == built.bin.contents
  expect changed.bin.contents != unchanged.bin.contents
}

test "a bin that's full to the brim takes a new roughness at once" {
  var mill = Mill.stocked(Design(35, 0.5))
  for cell in 0..cell_count { _ = mill.bin.pour(cell, 5) }
  mill.step(Settings { design: Design(35, 1) })
  expect mill.design == Design(35, 1) and not mill.is_cramped
}

test "a cone is dragged all the way through a bin that's too full for it to grow" {
  set_time_limit(60s)
  var design = Design(35, 0.5)
  design.set_cone(vec2(0, 100), 15)
  var mill = Mill.stocked(design)
  for cell in lattice.row_start(4)..cell_count { _ = mill.bin.pour(cell, 5) }
  design.set_cone(vec2(40, 50), 15)
  for _ in 0..70 {
    mill.step(Settings { design, is_open: false })
    expect not mill.is_cramped
  }

  expect mill.design == design
  design.set_cone(vec2(0, 50), 20)
  run(edit mill, Settings { design, is_open: false }, 70)
  expect mill.is_cramped and mill.design.cone.base == vec2(0, 50) and mill.design.cone.radius == 15
  run(edit mill, Settings { design }, 1500)
  expect mill.design == design and not mill.is_cramped
}

test "a small cone is put in while the walls wait, if there's room for it" {
  var design = Design(35, 0.5), mill = Mill.stocked(design)
  design.set_slope(70)
  run(edit mill, Settings { design, is_open: false }, 80)
  walls = mill.design.half_widths
  design.set_cone(vec2(0, 104.5), 2)
  run(edit mill, Settings { design, is_open: false }, 10)
  expect mill.is_cramped and mill.design.half_widths == walls and mill.design.cone == design.cone
}

test "walls that would crush the grain wait until enough of it has left" {
  set_time_limit(60s)
  var mill = Mill.stocked(Design(35, 0.5))
  run(edit mill, Settings { design: Design(68, 0), is_open: false }, 80)
  expect mill.is_cramped and mill.design != Design(68, 0)
  run(edit mill, Settings { design: Design(68, 0) }, 2200)
  expect not mill.is_cramped and mill.design == Design(68, 0)
}

test "a full bin with a narrow neck takes any walls that have room, behind a shut outlet" {
  set_time_limit(60s)
  var necked = Design(35, 0.5)
  necked.draw_wall(vec2(0, 0), vec2(0, 25))
  slope = each(40, 45, 50, 55, 70)
  var mill = Mill.stocked(necked)
  design = Design(F32(slope), 0.5)
  run(edit mill, Settings { design, is_open: false }, 5 * 90)
  expect (mill.design == design) == (slope != 70) and mill.is_cramped == (slope == 70)
  expect mill.bin.grain_count() == 11_747
}

// Asks for a design until it's built, and returns the tick and how many grains have left by then.
fn time_building(standing: Design, settings: Settings) -> (Int, Int) {
  var mill = Mill.stocked(standing)
  while mill.design != settings.design { mill.step(settings) }
  (mill.flow.tick, mill.bin.sacked.size)
}

test "new walls round a full bin are finished at a known tick, when enough grain has left" {
  set_time_limit(2m)
  first = Design(35, 0.5)
  var coned = Design(55, 0), necked = copy first
  coned.set_cone(coned.cone.base, 20)
  necked.draw_wall(vec2(0, 0), vec2(0, 25))
  expect time_building(first, Settings { design: Design(70, 0.5) }) == (1731, 2770)
  expect time_building(first, Settings { design: coned }) == (372, 598)
  expect time_building(necked, Settings { design: Design(45, 0.5), is_open: false }) == (52, 0)
}

test "steel is built and the cone is taken out, while the walls wait behind a shut outlet" {
  set_time_limit(60s)
  var design = Design(35, 0.5)
  design.set_cone(vec2(0, 104.5), 20)
  var mill = Mill.stocked(design)
  design.set_slope(70)
  run(edit mill, Settings { design, is_open: false }, 80)
  expect mill.is_cramped and mill.design.fitted_cone().radius == 20

  design.roughness = 0
  mill.step(Settings { design, is_open: false })
  expect mill.design.roughness == 0

  design.set_cone(vec2(0, 104.5), 0)
  run(edit mill, Settings { design, is_open: false }, 80)
  expect mill.design.cone.radius == 0 and mill.design.half_widths != design.half_widths
  expect mill.is_cramped and mill.bin.grain_count() == 10_839
}

test "no grain leaves while the belt is moving, so none misses its sack" {
  var mill = Mill.stocked(Design(35, 0.5)), moving_ticks = 0
  for _ in 0..600 {
    sacked = mill.bin.sacked.size
    was_moving = mill.belt(F64(mill.flow.tick + 1)).lag() > 0
    mill.step(Settings { design: mill.design })
    moving_ticks += Int(was_moving)
    expect not was_moving or mill.bin.sacked.size == sacked
  }

  expect mill.bin.open_sack() == 2 and moving_ticks > 60
}

test "the outlet lets nothing out from the tick that it's shut, and runs again once it's opened" {
  var mill = Mill.stocked(Design(35, 0.5))
  run(edit mill, Settings { design: mill.design }, 60)
  sacked = mill.bin.sacked.size
  expect sacked > 0 and mill.gate == 1
  run(edit mill, Settings { design: mill.design, is_open: false }, 30)
  expect mill.bin.sacked.size == sacked and mill.gate == 0
  run(edit mill, Settings { design: mill.design }, 30)
  expect mill.bin.sacked.size > sacked
}

fn grains_of(mill: Mill, delivery: Delivery) -> Int {
  mill.bin.labels.count(label => label == delivery)
}

test "orders bring one cartload each, in turn, and the cart goes home" {
  set_time_limit(60s)
  var mill = Mill.empty(Design(35, 0.5))
  mill.order(:teal_barley)
  mill.order(:oats)
  run(edit mill, Settings { design: mill.design, is_open: false }, 1300)
  expect mill.crops == [:teal_barley, :oats] and mill.waiting.is_empty()
  expect grains_of(mill, 0) == 1600 and grains_of(mill, 1) == 1600
  expect mill.bin.grain_count() == 3200 and mill.cart.is_docked()
}

test "each pour by hand is a new delivery of another crop, and falls under the hand" {
  var mill = Mill.empty(Design(5, 0.5))
  for x in [F32(-30), 30] {
    run(edit mill, Settings { design: mill.design, is_open: false, hand: x }, 90)
    run(edit mill, Settings { design: mill.design, is_open: false }, 220)
  }

  expect mill.crops == [:red_wheat, :maize]
  expect delivery_at(mill.bin, -30, 127) == 0 and delivery_at(mill.bin, 30, 127) == 1
}

test "a pour by hand has its own label, and the rest of the load comes before the next order" {
  var mill = Mill.empty(Design(35, 0.5))
  shut = Settings { design: mill.design, is_open: false }
  mill.order(:oats)
  mill.order(:durum)
  run(edit mill, shut, 100)
  oats = grains_of(mill, 0)
  expect 0 < oats < cartload and mill.crops == [:oats]
  run(edit mill, Settings { ..shut, hand: 0 }, 60)
  by_hand = mill.bin.labels.size - oats
  expect by_hand > 0 and mill.crops == [:oats, :red_wheat]
  run(edit mill, shut, 600)
  durum = mill.bin.labels.size - 1600 - by_hand
  expect durum > 0 and mill.crops == [:oats, :red_wheat, :durum]
  expect mill.bin.labels
    == List.filled(oats, 0)
      + List.filled(by_hand, 1)
      + List.filled(1600 - oats, 0)
      + List.filled(durum, 2)
}

test "a cartload that's interrupted twice still comes whole, under its own number" {
  set_time_limit(60s)
  var mill = Mill.empty(Design(35, 0.5))
  shut = Settings { design: mill.design, is_open: false }
  mill.order(:oats)
  for _ in 0..2 {
    run(edit mill, shut, 100)
    expect 0 < grains_of(mill, 0) < 1600
    run(edit mill, Settings { ..shut, hand: 0 }, 30)
  }

  run(edit mill, shut, 600)
  expect grains_of(mill, 0) == 1600 and mill.cart.is_docked()
  expect mill.crops == [:oats, :red_wheat, :maize]
  expect grains_of(mill, 1) > 0 and grains_of(mill, 2) > 0
}

test "ordered and regular loads all come whole, wherever and however briefly the hand cuts in" {
  set_time_limit(2m)
  var rng = random.new(each(0..4)), mill = Mill.empty(Design(64, 0)), by_hand = List<Int>()
  settings = Settings { design: mill.design, wants_carts: true }
  mill.order(:oats)
  for _ in 0..24 {
    run(edit mill, settings, if rng.below(4) == 0 { 1 } else { rng.between(2, 200) })
    by_hand.push(mill.crops.size)
    run(edit mill, Settings { ..settings, hand: F32(rng.between(-56, 100)) }, rng.between(1, 12))
  }

  run(edit mill, Settings { design: mill.design }, 700)
  expect mill.cart.is_docked() and mill.crops[0] == :oats and mill.crops.size >= 24 + 2
  for delivery in 0..mill.crops.size {
    expect (grains_of(mill, delivery) == 1600) == not by_hand.has(delivery)
  }
}

test "six orders can wait for the cart, and any more are dropped" {
  var mill = Mill.empty(Design(35, 0.5))
  for crop in Crop.all { mill.order(crop) }
  expect mill.waiting == Crop.all[..6]
}

test "carts keep a running bin topped up with crops that aren't in it yet" {
  set_time_limit(60s)
  var mill = Mill.stocked(Design(35, 0.5))
  grains = mill.bin.grain_count()
  run(edit mill, Settings { design: mill.design, wants_carts: true }, 2000)
  expect mill.crops[6..] == [:durum, :teal_barley]
  expect (mill.bin.grain_count() - grains).abs() < cartload
}

test "a cart over a full bin waits with the rest of its load" {
  set_time_limit(60s)
  var design = Design(35, 0.5)
  design.draw_wall(vec2(0, 0), vec2(0, 140))
  var mill = Mill.stocked(design)
  mill.order(:oats)
  run(edit mill, Settings { design, is_open: false }, 600)
  expect 100 < grains_of(mill, 6) < 1000
  expect mill.cart.load?.grains == cartload - grains_of(mill, 6)
}

fn alter(edit design: Design, edit rng: random.Rng) {
  from = vec2(F32(rng.between(-60, 60)), F32(rng.between(-10, 150)))
  to = vec2(F32(rng.between(-60, 60)), F32(rng.between(-10, 150)))
  match rng.below(3) {
    0 => design.draw_wall(from, to)
    1 => design.set_cone(from, F32(rng.between(0, 30)))
    else => design.set_slope(F32(rng.between(5, 70)))
  }
}

// A run is too slow to try hundreds of them, so the seeds are fixed.
test "however the bin is altered as it runs, its walls match its design and hold all its grain" {
  set_time_limit(2m)
  var rng = random.new(each(0..16)), design = Design(35, 0.5), mill = Mill.stocked(design)
  for _ in 0..8 {
    alter(edit design, edit rng)
    run(edit mill, Settings { design }, 25)
    expect mill.bin.contents.map(content => content is :wall) == fitter.blueprint(mill.design)
    expect mill.bin.contents.count(content => content is :grain(_)) == mill.bin.grain_count()
  }
}

// If the fitter ever found no room, the mill would panic. Ledges and overhangs make that likeliest,
// and so does a bin with no gaps to spare.
test "jagged walls and a moving cone find room for the grain, even in a bin that's brimful" {
  set_time_limit(2m)
  var rng = random.new(each(0..16)), design = Design(35, 0.5), mill = Mill.stocked(design)
  for _ in 0..8 {
    if rng.below(3) == 0 {
      for cell in 0..cell_count { _ = mill.bin.pour(cell, 5) }
    }

    for _ in 0..rng.below(8) {
      at = vec2(F32(rng.between(0, 60)), F32(rng.between(0, 140)))
      design.draw_wall(at, at)
    }

    alter(edit design, edit rng)
    run(edit mill, Settings { design, is_open: rng.below(2) == 0 }, rng.below(60))
    expect mill.bin.contents.map(content => content is :wall) == fitter.blueprint(mill.design)
  }
}

fn is_too_full_for(mill: Mill, design: Design) -> Bool {
  100 * mill.bin.grain_count() > 88 * fitter.blueprint(design).count(is_wall => not is_wall)
}

fn place_cone(edit design: Design, edit rng: random.Rng) {
  radius = [design.cone.radius, 0, F32(rng.between(1, 30)), 30][rng.below(4)]
  design.set_cone(vec2(F32(rng.between(-40, 40)), F32(rng.between(20, 125))), radius)
}

// The first cone is against a wall, so walls that close in squeeze it.
test "however full the bin, the roughness is built at once, and the cone waits only to grow" {
  set_time_limit(3m)
  var rng = random.new(each(0..6)), design = Design(35, 0.5)
  design.set_cone(vec2(40, 100), 15)
  var mill = Mill.stocked(design)
  for cell in lattice.row_start(rng.between(4, 40))..cell_count { _ = mill.bin.pour(cell, 5) }
  design.set_slope(each(35.0, 70.0))
  run(edit mill, Settings { design, is_open: false }, 40)
  for _ in 0..5 {
    place_cone(edit design, edit rng)
    design.roughness = F32(rng.between(0, 100)) / 100
    for _ in 0..200 {
      radius = mill.design.fitted_cone().radius
      mill.step(Settings { design, is_open: false })
      has_grown = mill.design.fitted_cone().radius > radius + 0.01
      expect mill.design.roughness == design.roughness
      expect not (has_grown and is_too_full_for(mill, mill.design))
    }

    var finished = copy mill.design
    finished.set_cone(design.cone.base, design.cone.radius)
    (built, wanted) = (mill.design.fitted_cone(), finished.fitted_cone())
    expect built.base == wanted.base and mill.is_cramped == (mill.design != design)
    expect built == wanted or (built.radius < wanted.radius and is_too_full_for(mill, finished))
  }
}

fn room_of(design: Design) -> Int { fitter.blueprint(design).count(is_wall => not is_wall) }

expect [55, 70].map(slope => room_of(Design(F32(slope), 0.5))) == [13_473, 10_211]

fn any_design(edit rng: random.Rng) -> Design {
  var design = Design(F32(rng.between(5, 70)), 0.5)
  place_cone(edit design, edit rng)
  for _ in 0..rng.below(4) { alter(edit design, edit rng) }
  design
}

// The bin that stands has less room, so it's over 88% full, and often full to the last cell.
test "any bin that the grain fills to 88% or less is built within five seconds, whatever stands" {
  set_time_limit(3m)
  var rng = random.new(each(0..24))
  designs = [any_design(edit rng), any_design(edit rng)].sorted_by(room_of)
  (standing, design) = (designs[0], designs[1])
  grains = min(room_of(standing), room_of(design) * 88 / 100)
  var mill = Mill.empty(standing)
  mill.crops.push(:oats)
  for cell in reverse 0..cell_count {
    if mill.bin.grain_count() < grains { _ = mill.bin.pour(cell, 0) }
  }

  while mill.design != design {
    mill.step(Settings { design, is_open: false })
    expect not mill.is_cramped and mill.flow.tick <= 5 * 90
  }

  expect mill.bin.grain_count() == grains
}

test "walls can close in under a cone that's just above a ledge" {
  var design = Design(35, 0.5)
  design.set_cone(vec2(0, 81), 15)
  design.draw_wall(vec2(0, 81), vec2(0, 81))
  var mill = Mill.stocked(design)
  design.draw_wall(vec2(20, 90), vec2(20, 100))
  run(edit mill, Settings { design, is_open: false }, 40)
  expect mill.design == design
}

test "a cartload is spread as thickly on the left as on the right" {
  var mill = Mill.empty(Design(5, 0.5))
  mill.order(:oats)
  run(edit mill, Settings { design: mill.design, is_open: false }, 800)
  var left = 0
  for cell in 0..cell_count {
    left += Int(mill.bin.has_grain(cell) and center_of(cell).x < 0)
  }

  expect mill.bin.grain_count() == 1600 and 760 < left < 840
}

test "a cart that has heaped a ledge under the rim goes on, and pours the rest of its load" {
  set_time_limit(60s)
  var design = Design(35, 0.5)
  design.draw_wall(vec2(48, 7), vec2(25, 7))
  var mill = Mill.empty(design)
  mill.order(:oats)
  run(edit mill, Settings { design, is_open: false }, 1000)
  expect grains_of(mill, 0) == 1600 and mill.cart.is_docked()
}

// The walls are drawn near the rim, where a heap on them soon reaches the cart.
test "whatever the bin's shape, a running mill gets the whole of each load that's ordered" {
  set_time_limit(2m)
  var rng = random.new(each(0..12)), design = Design(35, F32(rng.between(0, 10)) / 10)
  for _ in 0..2 {
    alter(edit design, edit rng)
    at = vec2(F32(rng.between(0, 48)), F32(rng.between(0, 20)))
    design.draw_wall(at, at)
  }

  var mill = Mill.empty(design)
  mill.order(:oats)
  while mill.flow.tick < 4000 and mill.bin.labels.size < 1600 { mill.step(Settings { design }) }
  expect grains_of(mill, 0) == 1600
}

test "a design gets to its goal by small steps" {
  var goal = Design(70, 1)
  goal.set_cone(vec2(3, 60), 10)
  var design = step_toward(Design(20, 0), goal)
  expect (design.half_width_at(70) - 47.4).abs() < 0.01
  for _ in 0..62 { design = step_toward(design, goal) }
  expect design == goal
}
