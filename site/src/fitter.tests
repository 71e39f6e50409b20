import shading { vec2 }
import ./helpers { delivery_at, striped_bin }
import ./lattice { cell_at }

fn follows(bin: Bin, design: Design) -> Bool {
  is_wall = blueprint(design)
  every cell in 0..cell_count { bin.has_wall(cell) == is_wall[cell] }
}

test "steeper walls lift the grain that was in the corners, and leave the middle alone" {
  var bin = striped_bin(Design(30, 0))
  expect delivery_at(bin, 40, 100) == 2 and delivery_at(bin, 0, 100) == 2
  expect fit(edit bin, blueprint(Design(45, 0)))
  expect follows(bin, Design(45, 0))
  expect delivery_at(bin, 40, 86) == 2 and delivery_at(bin, 0, 86) == 2
  expect delivery_at(bin, 40, 94) == 1 and delivery_at(bin, 0, 94) == 2
  expect delivery_at(bin, 40, 22) == 5 and delivery_at(bin, 0, 22) is none
}

test "a cone can be put into a full bin, and leaves gaps when it's taken out" {
  var design = Design(30, 0), bin = striped_bin(design)
  design.set_cone(vec2(0, 100), 15)
  expect fit(edit bin, blueprint(design))
  expect follows(bin, design) and bin.has_wall(cell_at(vec2(0, 90)) else panic("it's inside"))
  expect fit(edit bin, blueprint(Design(30, 0)))
  expect follows(bin, Design(30, 0)) and delivery_at(bin, 0, 90) is none
}

test "walls that leave too little room for the grain aren't finished" {
  var bin = striped_bin(Design(10, 0))
  expect not fit(edit bin, blueprint(Design(70, 0)))
  expect bin.contents.count(content => content is :grain(_)) == bin.labels.size
}
