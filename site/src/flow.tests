import shading { vec2 }

import ./fitter
import ./helpers { delivery_at, striped_bin }
import ./lattice { center_of }

fn after_sacks(design: Design, sacks: Int) -> Bin {
  var bin = striped_bin(design), flow = Flow(bin, design)
  bin.set_open(true)
  for _ in 0..sacks * sack_size {
    flow.step(edit bin)
    flow.drain(edit bin)
    if bin.open_sack() == sacks { return bin }
  }

  panic("the outlet ran at under one grain a tick")
}

fn stagnant_percent(bin: Bin) -> Int {
  var count = 0
  for cell in 0..cell_count { count += Int(bin.is_stagnant(cell)) }
  100 * count / bin.grain_count()
}

// How far down the highest grain within a cell of x is.
fn surface_at(bin: Bin, x: F32) -> F32 {
  for cell in 0..cell_count {
    if bin.has_grain(cell) and (center_of(cell).x - x).abs() < 1 { return center_of(cell).y }
  }

  panic("there's no grain there")
}

test "a shallow hopper draws a funnel, and its last delivery leaves before most of its second" {
  set_time_limit(60s)
  bin = after_sacks(Design(20, 0.5), 9)
  expect stagnant_percent(bin) > 50
  expect surface_at(bin, 0) > surface_at(bin, 40) + 15
  expect delivery_at(bin, 40, 110) == 1 and delivery_at(bin, -40, 92) == 2
  expect bin.sack(8).count(serial => bin.labels[serial] == 5) > 200
  expect bin.sack(8).count(serial => bin.labels[serial] == 1) < 40
}

test "a steep, polished hopper lowers its layers together, and they leave in order" {
  set_time_limit(60s)
  bin = after_sacks(Design(64, 0), 6)
  expect stagnant_percent(bin) == 0
  expect (surface_at(bin, 0) - surface_at(bin, 36)).abs() < 3
  expect bin.sacked.all(serial => bin.labels[serial] < 5)
}

test "a steep hopper with rough walls holds grain along them" {
  set_time_limit(60s)
  bin = after_sacks(Design(64, 1), 6)
  expect stagnant_percent(bin) > 25
  for cell in 0..cell_count {
    expect not bin.is_stagnant(cell) or center_of(cell).x.abs() > 4
  }
}

test "a cone gets most of the stagnant grain moving" {
  set_time_limit(60s)
  var design = Design(45, 0.5)
  expect stagnant_percent(after_sacks(design, 5)) > 45
  design.set_cone(vec2(0, 104), 20)
  expect stagnant_percent(after_sacks(design, 5)) < 22
}

// Five sacks are more than there is under any of these cones.
test "a wide cone over a flat hopper or a ledge still lets the grain past" {
  set_time_limit(2m)
  (slope, cone_y, has_ledge) =
    each((5, 140, false), (20, 140, false), (35, 78, true), (35, 74, true))
  var design = Design(F32(slope), 1)
  design.set_cone(vec2(0, F32(cone_y)), 30)
  if has_ledge { design.draw_wall(vec2(0, 81), vec2(0, 140)) }
  expect design.fitted_cone().radius > 10
  var bin = striped_bin(design), flow = Flow(bin, design)
  bin.set_open(true)
  for _ in 0..2500 {
    flow.step(edit bin)
    flow.drain(edit bin)
  }

  expect bin.open_sack() >= 5
}

test "behind a shut outlet, level grain doesn't move and isn't marked" {
  design = Design(45, 0.5)
  var bin = striped_bin(design), flow = Flow(bin, design)
  before = bin.contents
  for _ in 0..100 {
    flow.step(edit bin)
    flow.drain(edit bin)
  }

  expect bin.contents == before and stagnant_percent(bin) == 0
}

test "poured grain falls straight, and settles in a heap of about 20 degrees" {
  set_time_limit(60s)
  design = Design(45, 0.5)
  var bin = striped_bin(design), flow = Flow(bin, design)
  for tick in 0..700 {
    if tick < 500 { _ = bin.pour(row_start(2) + 61, 9) }
    flow.step(edit bin)
  }

  expect 6 < surface_at(bin, 29) - surface_at(bin, 9) < 9
  expect 6 < surface_at(bin, -11) - surface_at(bin, 9) < 9
}

test "a polished hopper sheds every grain, and a rough one keeps a crust" {
  set_time_limit(60s)
  (roughness, keeps_crust) = each((F32(0), false), (F32(1), true))
  design = Design(35, roughness)
  var bin = Bin()
  expect fitter.fit(edit bin, fitter.blueprint(design))
  for cell in row_start(150)..cell_count { _ = bin.pour(cell, 0) }
  var flow = Flow(bin, design)
  bin.set_open(true)
  for _ in 0..900 {
    flow.step(edit bin)
    flow.drain(edit bin)
  }

  expect if keeps_crust { 40 < bin.grain_count() < 200 } else { bin.grain_count() == 0 }
}
