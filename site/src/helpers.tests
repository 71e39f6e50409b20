import shading { vec2 }
import ./bin { Bin }
import ./design { Design }
import ./fitter
import ./lattice { cell_at, cell_count, row_of }
import ./mill { Mill, Settings }

// A bin that's full up to row 40, with a delivery for each 24 rows, counting from the bottom.
pub fn striped_bin(design: Design) -> Bin {
  var bin = Bin()
  expect fitter.fit(edit bin, fitter.blueprint(design))
  for cell in reverse 0..cell_count {
    if row_of(cell) >= 40 { _ = bin.pour(cell, (183 - row_of(cell)) / 24) }
  }

  bin
}

pub fn delivery_at(bin: Bin, x: F32, y: F32) -> Int? {
  :grain(serial) = bin.contents[try cell_at(vec2(x, y))] else return none
  bin.labels[serial]
}

// Runs a mill, and says for each cell whether one grain lay there while the last 1,200 left. It
// goes by looking at the cells after each tick, and never asks the bin what's stagnant.
pub fn watch_for_stillness(edit mill: Mill, ticks: Int) -> List<Bool> {
  var left_since_change = List.filled(cell_count, 0)
  for _ in 0..ticks {
    (contents, sacked) = (copy mill.bin.contents, mill.bin.sacked.size)
    mill.step(Settings { design: mill.design })
    for cell in 0..cell_count {
      if mill.bin.contents[cell] != contents[cell] { left_since_change[cell] = 0 }
      left_since_change[cell] += mill.bin.sacked.size - sacked
    }
  }

  List.filled_by(cell_count, cell => mill.bin.has_grain(cell) and left_since_change[cell] >= 1200)
}

// Runs a mill with its outlet open and carts coming, until at least this many grains have left.
pub fn run_until_sacked(edit mill: Mill, grains: Int) {
  settings = Settings { design: mill.design, wants_carts: true }
  while mill.bin.sacked.size < grains { mill.step(settings) }
}

// Given the delivery of each grain in the order that they left, says whether each was old.
pub fn count_old_plainly(order: [Int]) -> List<Bool> {
  var overtaken_by = List.filled((order.max() else 0) + 1, 0), was_old = List<Bool>()
  for delivery in order {
    was_old.push(overtaken_by[delivery] >= 1600)
    for earlier in 0..delivery { overtaken_by[earlier] += 1 }
  }

  was_old
}
