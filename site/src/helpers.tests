import json
import shading { Vec2, vec2 }
import ./bin { Bin }
import ./book { Book, Entry }
import ./design { ConeSlider, Design }
import ./fitter
import ./lattice { cell_at, cell_count, row_of }
import ./mill { Mill, Settings }

// A bin that's full up to row 40, with a delivery for each 24 rows, counting from the bottom.
pub fn striped_bin(design: Design) -> Bin {
  var bin = Bin()
  expect fitter.fit(edit bin, fitter.blueprint(design))
  for cell in reverse 0..cell_count {
    if row_of(cell) >= 40 { _ = bin.pour(cell, (183 - row_of(cell)) / 24) }
  }

  bin
}

pub fn delivery_at(bin: Bin, x: F32, y: F32) -> Int? {
  :grain(serial) = bin.contents[try cell_at(vec2(x, y))] else return none
  bin.labels[serial]
}

// Runs a mill, and says for each cell whether one grain lay there while the last 1,200 left. It
// goes by looking at the cells after each tick, and never asks the bin what's stagnant.
pub fn watch_for_stillness(edit mill: Mill, ticks: Int) -> List<Bool> {
  var left_since_change = List.filled(cell_count, 0)
  for _ in 0..ticks {
    (contents, sacked) = (copy mill.bin.contents, mill.bin.sacked.size)
    mill.step(Settings { design: mill.design })
    for cell in 0..cell_count {
      if mill.bin.contents[cell] != contents[cell] { left_since_change[cell] = 0 }
      left_since_change[cell] += mill.bin.sacked.size - sacked
    }
  }

  List.filled_by(cell_count, cell => mill.bin.has_grain(cell) and left_since_change[cell] >= 1200)
}

// Runs a mill with its outlet open and carts coming, until at least this many grains have left.
pub fn run_until_sacked(edit mill: Mill, grains: Int) {
  settings = Settings { design: mill.design, wants_carts: true }
  while mill.bin.sacked.size < grains { mill.step(settings) }
}

// Given the delivery of each grain in the order that they left, says whether each was old.
pub fn count_old_plainly(order: [Int]) -> List<Bool> {
  var overtaken_by = List.filled((order.max() else 0) + 1, 0), was_old = List<Bool>()
  for delivery in order {
    was_old.push(overtaken_by[delivery] >= 1600)
    for earlier in 0..delivery { overtaken_by[earlier] += 1 }
  }

  was_old
}

pub type Slope = Int where 5 <= it <= 70
pub type Percent = Int where 0 <= it <= 100
pub type Radius = Int where 0 <= it <= 30
pub type Notch = Int where 0 <= it <= 30
pub type Few = Int where 0 <= it <= 6

// A place in or around the bin.
pub type Across = Int where -60 <= it <= 60
pub type Down = Int where -10 <= it <= 150

// One use of a slider or the pointer.
pub type Touch =
  | slope(Slope)
  | roughness(Percent)
  | cone(Notch)
  | drag_cone(u8, u8)
  | stroke(u8, u8, u8, u8)

// A place in or around the bin, which is seldom a whole number.
fn place_at(across: u8, down: u8) -> Vec2 { vec2(F32(across) * 0.47 - 60, F32(down) * 0.63 - 10) }

// The design that these touches leave, and where they leave the hopper's slider.
pub fn design_after(touches: [Touch]) -> (Design, Int) {
  var design = Design(35, 0.5), slope = 35, slider = ConeSlider()
  for touch in touches {
    match touch {
      :slope(degrees) => {
        slope = degrees
        slider.reshape(edit design, it => it.set_slope(F32(degrees)))
      }
      :roughness(percent) => design.roughness = F32(percent) / 100
      :cone(notch) => slider.slide(edit design, notch)
      :drag_cone(x, y) => slider.reshape(edit design, it => it.move_cone(place_at(x, y)))
      :stroke(x, y, to_x, to_y) => {
        slider.reshape(edit design, it => it.draw_wall(place_at(x, y), place_at(to_x, to_y)))
      }
    }
  }

  (design, slope)
}

// An entry for that design, with whatever figures a test needs.
pub fn entry_of(touches: [Touch], held: Int, old_grains: Int, stagnant_percent: Int) -> Entry {
  (design, slope) = design_after(touches)
  Entry { design, slope, held, old_grains, stagnant_percent }
}

pub fn book_of(entries: [Entry]) -> Book {
  var book = Book()
  for entry in entries { book.enter(entry) }
  book
}

// The book as the page would have saved it.
pub fn saved_book(entries: [Entry]) -> Text { json.encode(book_of(entries)) }
