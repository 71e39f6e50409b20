import shading { vec2 }
import ./helpers { Across, Down, Radius, delivery_at, striped_bin }
import ./lattice { cell_at }

fn follows(bin: Bin, design: Design) -> Bool {
  is_wall = blueprint(design)
  every cell in 0..cell_count { bin.has_wall(cell) == is_wall[cell] }
}

test "steeper walls lift the grain that was in the corners, and leave the middle alone" {
  var bin = striped_bin(Design(30, 0))
  expect delivery_at(bin, 40, 100) == 2 and delivery_at(bin, 0, 100) == 2
  expect fit(edit bin, blueprint(Design(45, 0)))
  expect follows(bin, Design(45, 0))
  expect delivery_at(bin, 40, 86) == 2 and delivery_at(bin, 0, 86) == 2
  expect delivery_at(bin, 40, 94) == 1 and delivery_at(bin, 0, 94) == 2
  expect delivery_at(bin, 40, 22) == 5 and delivery_at(bin, 0, 22) is none
}

test "a cone can be put into a full bin, and leaves gaps when it's taken out" {
  var design = Design(30, 0), bin = striped_bin(design)
  design.set_cone(vec2(0, 100), 15)
  expect fit(edit bin, blueprint(design))
  expect follows(bin, design) and bin.has_wall(cell_at(vec2(0, 90)) else panic("it's inside"))
  expect fit(edit bin, blueprint(Design(30, 0)))
  expect follows(bin, Design(30, 0)) and delivery_at(bin, 0, 90) is none
}

test "walls that leave too little room for the grain aren't finished" {
  var bin = striped_bin(Design(10, 0))
  expect not fit(edit bin, blueprint(Design(70, 0)))
  expect bin.contents.count(content => content is :grain(_)) == bin.labels.size
}

// How many open cells can be reached from the outlet.
fn count_reachable(is_wall: [Bool]) -> Int {
  outlet = row_start(row_count - 2) + 51
  var is_seen = List.filled(cell_count, false), to_visit: List<Cell> = [outlet], count = 0
  while to_visit.pop() is some(cell) {
    if is_wall[cell] or is_seen[cell] { continue }
    is_seen[cell] = true
    count += 1
    for side in Side.all { to_visit.push(neighbor(cell, side)) }
  }

  count
}

test "a cone just above a ledge doesn't seal off the bin below it" {
  var design = Design(35, 0.5)
  design.set_cone(vec2(0, F32(each(78..84))), 15)
  design.draw_wall(vec2(0, 81), vec2(0, 81))
  is_wall = blueprint(design)
  expect count_reachable(is_wall) == is_wall.count(is_solid => not is_solid)
}

// The walls are drawn after the cone is placed, so they can close in on it.
test "no walls and no cone plug the bin, or seal off any part of it" (
  strokes: List<(Across, Down, Across, Down)>,
  cone: (Across, Down, Radius),
) {
  set_time_limit(2m)
  var design = Design(35, 0.5)
  design.set_cone(vec2(F32(cone.0), F32(cone.1)), F32(cone.2))
  for (x, y, to_x, to_y) in strokes {
    design.draw_wall(vec2(F32(x), F32(y)), vec2(F32(to_x), F32(to_y)))
  }

  is_wall = blueprint(design)
  expect not is_wall[row_start(1) + 51]
  expect count_reachable(is_wall) == is_wall.count(is_solid => not is_solid)
}
