import random

test "a design gets to its goal by small steps" {
  var goal = Design(70, 1)
  goal.set_cone(vec2(3, 60), 10)
  var design = step_toward(Design(20, 0), goal)
  expect (design.half_width_at(70) - 47.4).abs() < 0.01
  for _ in 0..62 { design = step_toward(design, goal) }
  expect design == goal
}

test "the walls follow a new design with the grain still in the bin" {
  var mill = Mill.stocked(Design(35, 0.5))
  grains = mill.bin.grain_count()
  run(edit mill, Settings { design: Design(55, 0), is_open: false }, 60)
  expect mill.design == Design(55, 0) and not mill.is_cramped
  expect mill.bin.grain_count() == grains
}

test "a bin whose roughness alone is changed flows just as if it had been built that way" {
  (first, second) = (Design(64, each(0.0, 1.0)), Design(64, 0.5))
  var changed = Mill.stocked(first), unchanged = Mill.stocked(first), built = Mill.stocked(second)
  run(edit changed, Settings { design: second }, 100)
  run(edit unchanged, Settings { design: first }, 100)
  run(edit built, Settings { design: second }, 100)
  expect changed.bin.contents == built.bin.contents
  expect changed.bin.contents != unchanged.bin.contents
}

test "a bin that's full to the brim takes a new roughness at once" {
  var mill = Mill.stocked(Design(35, 0.5))
  for cell in 0..cell_count { _ = mill.bin.pour(cell, 5) }
  mill.step(Settings { design: Design(35, 1) })
  expect mill.design == Design(35, 1) and not mill.is_cramped
}

test "a cone is dragged all the way through a bin that's too full for it to grow" {
  set_time_limit(60s)
  var design = Design(35, 0.5)
  design.set_cone(vec2(0, 100), 15)
  var mill = Mill.stocked(design)
  for cell in lattice.row_start(4)..cell_count { _ = mill.bin.pour(cell, 5) }
  design.set_cone(vec2(40, 50), 15)
  for _ in 0..70 {
    mill.step(Settings { design, is_open: false })
    expect not mill.is_cramped
  }

  expect mill.design == design
  design.set_cone(vec2(0, 50), 20)
  run(edit mill, Settings { design, is_open: false }, 70)
  expect mill.is_cramped and mill.design.cone.base == vec2(0, 50) and mill.design.cone.radius == 15
  run(edit mill, Settings { design }, 1500)
  expect mill.design == design and not mill.is_cramped
}

test "a small cone is put in while the walls wait, if there's room for it" {
  var design = Design(35, 0.5), mill = Mill.stocked(design)
  design.set_slope(70)
  run(edit mill, Settings { design, is_open: false }, 80)
  walls = mill.design.half_widths
  design.set_cone(vec2(0, 104.5), 2)
  run(edit mill, Settings { design, is_open: false }, 10)
  expect mill.is_cramped and mill.design.half_widths == walls and mill.design.cone == design.cone
}

test "walls that would crush the grain wait until enough of it has left" {
  set_time_limit(60s)
  var mill = Mill.stocked(Design(35, 0.5))
  run(edit mill, Settings { design: Design(68, 0), is_open: false }, 80)
  expect mill.is_cramped and mill.design != Design(68, 0)
  run(edit mill, Settings { design: Design(68, 0) }, 2200)
  expect not mill.is_cramped and mill.design == Design(68, 0)
}

test "a full bin with a narrow neck takes any walls that have room, behind a shut outlet" {
  set_time_limit(60s)
  var necked = Design(35, 0.5)
  necked.draw_wall(vec2(0, 0), vec2(0, 25))
  slope = each(40, 45, 50, 55, 70)
  var mill = Mill.stocked(necked)
  design = Design(F32(slope), 0.5)
  run(edit mill, Settings { design, is_open: false }, 5 * 90)
  expect (mill.design == design) == (slope != 70) and mill.is_cramped == (slope == 70)
  expect mill.bin.grain_count() == 11_747
}

// Asks for a design until it's built, and returns the tick and how many grains have left by then.
fn time_building(standing: Design, settings: Settings) -> (Int, Int) {
  var mill = Mill.stocked(standing)
  while mill.design != settings.design { mill.step(settings) }
  (mill.flow.tick, mill.bin.sacked.size)
}

test "new walls round a full bin are finished at a known tick, when enough grain has left" {
  set_time_limit(2m)
  first = Design(35, 0.5)
  var coned = Design(55, 0), necked = copy first
  coned.set_cone(coned.cone.base, 20)
  necked.draw_wall(vec2(0, 0), vec2(0, 25))
  expect time_building(first, Settings { design: Design(70, 0.5) }) == (1731, 2770)
  expect time_building(first, Settings { design: coned }) == (372, 598)
  expect time_building(necked, Settings { design: Design(45, 0.5), is_open: false }) == (52, 0)
}

test "steel is built and the cone is taken out, while the walls wait behind a shut outlet" {
  set_time_limit(60s)
  var design = Design(35, 0.5)
  design.set_cone(vec2(0, 104.5), 20)
  var mill = Mill.stocked(design)
  design.set_slope(70)
  run(edit mill, Settings { design, is_open: false }, 80)
  expect mill.is_cramped and mill.design.fitted_cone().radius == 20

  design.roughness = 0
  mill.step(Settings { design, is_open: false })
  expect mill.design.roughness == 0

  design.set_cone(vec2(0, 104.5), 0)
  run(edit mill, Settings { design, is_open: false }, 80)
  expect mill.design.cone.radius == 0 and mill.design.half_widths != design.half_widths
  expect mill.is_cramped and mill.bin.grain_count() == 10_839
}

test "walls can close in under a cone that's just above a ledge" {
  var design = Design(35, 0.5)
  design.set_cone(vec2(0, 81), 15)
  design.draw_wall(vec2(0, 81), vec2(0, 81))
  var mill = Mill.stocked(design)
  design.draw_wall(vec2(20, 90), vec2(20, 100))
  run(edit mill, Settings { design, is_open: false }, 40)
  expect mill.design == design
}

// A run is too slow to try hundreds of them, so the seeds are fixed.
test "however the bin is altered as it runs, its walls match its design and hold all its grain" {
  set_time_limit(2m)
  var rng = random.new(each(0..16)), design = Design(35, 0.5), mill = Mill.stocked(design)
  for _ in 0..8 {
    alter(edit design, edit rng)
    run(edit mill, Settings { design }, 25)
    expect mill.bin.contents.map(content => content is :wall) == fitter.blueprint(mill.design)
    expect mill.bin.contents.count(content => content is :grain(_)) == mill.bin.grain_count()
  }
}

// If the fitter ever found no room, the mill would panic. Ledges and overhangs make that likeliest,
// and so does a bin with no gaps to spare.
test "jagged walls and a moving cone find room for the grain, even in a bin that's brimful" {
  set_time_limit(2m)
  var rng = random.new(each(0..16)), design = Design(35, 0.5), mill = Mill.stocked(design)
  for _ in 0..8 {
    if rng.below(3) == 0 {
      for cell in 0..cell_count { _ = mill.bin.pour(cell, 5) }
    }

    for _ in 0..rng.below(8) {
      at = vec2(F32(rng.between(0, 60)), F32(rng.between(0, 140)))
      design.draw_wall(at, at)
    }

    alter(edit design, edit rng)
    run(edit mill, Settings { design, is_open: rng.below(2) == 0 }, rng.below(60))
    expect mill.bin.contents.map(content => content is :wall) == fitter.blueprint(mill.design)
  }
}

// The tests count room for themselves, so that they share no slip with `Plan`.
fn room_of(design: Design) -> Int { fitter.blueprint(design).count(is_wall => not is_wall) }

expect [55, 70].map(slope => room_of(Design(F32(slope), 0.5))) == [13_473, 10_211]

fn is_too_full_for(mill: Mill, design: Design) -> Bool {
  100 * mill.bin.grain_count() > 88 * room_of(design)
}

fn place_cone(edit design: Design, edit rng: random.Rng) {
  radius = [design.cone.radius, 0, F32(rng.between(1, 30)), 30][rng.below(4)]
  design.set_cone(vec2(F32(rng.between(-40, 40)), F32(rng.between(20, 125))), radius)
}

// The first cone is against a wall, so walls that close in squeeze it.
test "however full the bin, the roughness is built at once, and the cone waits only to grow" {
  set_time_limit(3m)
  var rng = random.new(each(0..6)), design = Design(35, 0.5)
  design.set_cone(vec2(40, 100), 15)
  var mill = Mill.stocked(design)
  for cell in lattice.row_start(rng.between(4, 40))..cell_count { _ = mill.bin.pour(cell, 5) }
  design.set_slope(each(35.0, 70.0))
  run(edit mill, Settings { design, is_open: false }, 40)
  for _ in 0..5 {
    place_cone(edit design, edit rng)
    design.roughness = F32(rng.between(0, 100)) / 100
    for _ in 0..200 {
      radius = mill.design.fitted_cone().radius
      mill.step(Settings { design, is_open: false })
      has_grown = mill.design.fitted_cone().radius > radius + 0.01
      expect mill.design.roughness == design.roughness
      expect not (has_grown and is_too_full_for(mill, mill.design))
    }

    var finished = copy mill.design
    finished.set_cone(design.cone.base, design.cone.radius)
    (built, wanted) = (mill.design.fitted_cone(), finished.fitted_cone())
    expect built.base == wanted.base and mill.is_cramped == (mill.design != design)
    expect built == wanted or (built.radius < wanted.radius and is_too_full_for(mill, finished))
  }
}

fn any_design(edit rng: random.Rng) -> Design {
  var design = Design(F32(rng.between(5, 70)), 0.5)
  place_cone(edit design, edit rng)
  for _ in 0..rng.below(4) { alter(edit design, edit rng) }
  design
}

// The bin that stands has less room, so it's over 88% full, and often full to the last cell.
test "any bin that the grain fills to 88% or less is built within five seconds, whatever stands" {
  set_time_limit(3m)
  var rng = random.new(each(0..24))
  designs = [any_design(edit rng), any_design(edit rng)].sorted_by(room_of)
  (standing, design) = (designs[0], designs[1])
  grains = min(room_of(standing), room_of(design) * 88 / 100)
  var mill = Mill.empty(standing)
  mill.crops.push(:oats)
  for cell in reverse 0..cell_count {
    if mill.bin.grain_count() < grains { _ = mill.bin.pour(cell, 0) }
  }

  while mill.design != design {
    mill.step(Settings { design, is_open: false })
    expect not mill.is_cramped and mill.flow.tick <= 5 * 90
  }

  expect mill.bin.grain_count() == grains
}
