import shading { vec2 }
import ./bin { Bin }
import ./design { Design }
import ./fitter
import ./lattice { cell_at, cell_count, row_of }

// A bin that's full up to row 40, with a delivery for each 24 rows, counting from the bottom.
pub fn striped_bin(design: Design) -> Bin {
  var bin = Bin()
  expect fitter.fit(edit bin, fitter.blueprint(design))
  for cell in reverse 0..cell_count {
    if row_of(cell) >= 40 { _ = bin.pour(cell, (183 - row_of(cell)) / 24) }
  }

  bin
}

pub fn delivery_at(bin: Bin, x: F32, y: F32) -> Int? {
  :grain(serial) = bin.contents[try cell_at(vec2(x, y))] else return none
  bin.labels[serial]
}
