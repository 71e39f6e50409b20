import ./helpers { Few }
import ./lattice { row_start }

const middle = row_start(90) + 50
const over_outlet = row_start(outlet_row) + 50

// Pours grains over the outlet and lets them out, one at a time.
fn run_through(edit bin: Bin, count: Int) {
  for _ in 0..count {
    expect bin.pour(over_outlet, 7)
    expect bin.release(over_outlet)
  }
}

test "a grain slides into a gap on any side, and takes its label along" {
  side = each(Side.all)
  var bin = Bin()
  expect bin.pour(middle, 3)
  expect bin.slide(middle, side)
  expect bin.has_gap(middle) and bin.contents[middle + side.offset] == :grain(0)
  expect bin.labels == [3]
}

test "a grain can't slide into a wall or another grain, or be built over" {
  var bin = Bin()
  expect bin.pour(middle, 0)
  expect bin.pour(middle + 1, 1)
  bin.set_wall(middle - 1, true)
  bin.set_wall(middle, true)
  expect not bin.slide(middle, :left)
  expect not bin.slide(middle, :right)
  expect not bin.pour(middle, 2)
  expect bin.contents[middle] == :grain(0) and bin.grain_count() == 2
}

test "grain leaves only from the bottom, and only while the outlet is open" {
  var bin = Bin()
  expect bin.pour(middle, 0)
  expect bin.pour(over_outlet, 1)
  expect not bin.release(over_outlet)
  bin.set_open(true)
  expect not bin.release(middle)
  expect bin.release(over_outlet)
  expect bin.sack(0) == [1] and bin.grain_count() == 1
}

test "a sack takes 400 grains, and the next one takes the rest" {
  var bin = Bin()
  bin.set_open(true)
  run_through(edit bin, 402)
  expect bin.open_sack() == 1
  expect bin.sack(0) == List.filled_by(400, serial => serial) and bin.sack(1) == [400, 401]
}

test "a sack that's tied off at 399 keeps them, and the 400th grain is the first in the next" {
  var bin = Bin()
  bin.set_open(true)
  run_through(edit bin, 399)
  expect bin.tie_off() and bin.open_sack() == 1 and bin.sack(1).is_empty()
  run_through(edit bin, 1)
  expect bin.sack(0) == List.filled_by(399, serial => serial) and bin.sack(1) == [399]
}

test "an empty sack can't be tied off, whether it's the first or follows a full or a short one" {
  var bin = Bin()
  bin.set_open(true)
  expect not bin.tie_off() and bin.open_sack() == 0
  run_through(edit bin, 400)
  expect not bin.tie_off() and bin.open_sack() == 1
  run_through(edit bin, 1)
  expect bin.tie_off()
  expect not bin.tie_off() and bin.open_sack() == 2
}

type RunsBetweenTies = List<Few> where it.size <= 6

test "wherever sacks are tied off, they hold what plain lists of grains would" (
  runs: RunsBetweenTies,
) {
  var bin = Bin(), closed = List<List<Int>>(), open = List<Int>()
  bin.set_open(true)
  for run in runs {
    for _ in 0..[0, 1, 150, 399, 400, 401, 800][run] {
      open.push(bin.labels.size)
      run_through(edit bin, 1)
      if open.size == 400 { closed.push(replace(edit open, [])) }
    }

    expect bin.can_tie_off() == (open.size > 0)
    _ = bin.tie_off()
    if open.size > 0 { closed.push(replace(edit open, [])) }
  }

  expect bin.open_sack() == closed.size and bin.sack(closed.size).is_empty()
  for number, grains in closed { expect bin.sack(number) == grains }
}

test "a grain is stagnant once 1,200 others have left without it moving, until it moves" {
  var bin = Bin()
  bin.set_open(true)
  run_through(edit bin, 500)
  expect bin.pour(middle, 0)
  run_through(edit bin, 1199)
  expect not bin.is_stagnant(middle)
  run_through(edit bin, 1)
  expect bin.is_stagnant(middle) and not bin.is_stagnant(middle + 1)

  // Coming back to the same cell doesn't count as having stayed still.
  expect bin.slide(middle, :left)
  expect bin.slide(middle - 1, :right)
  expect not bin.is_stagnant(middle)
}

test "a grain is new until 1,200 others have left since it was poured, wherever it goes" {
  var bin = Bin()
  bin.set_open(true)
  run_through(edit bin, 500)
  expect bin.pour(middle, 0)
  run_through(edit bin, 1199)
  expect bin.slide(middle, :left)
  expect bin.has_new_grain(middle - 1) and not bin.has_new_grain(middle)
  run_through(edit bin, 1)
  expect not bin.has_new_grain(middle - 1)
}
