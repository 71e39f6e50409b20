import shading { vec2 }
import ./design { Design }
import ./helpers { run_until_sacked }
import ./mill { Settings }

test "the survey agrees with a plain count of the bin and the sacks" {
  set_time_limit(2m)
  var mill = Mill.stocked(Design(35, 0.5))
  expect Survey.of(mill).last_blend is none and Survey.of(mill).stagnant_percent() is none
  for _ in 0..1300 {
    mill.step(Settings { design: mill.design, wants_carts: true })
  }

  (survey, bin) = (Survey.of(mill), mill.bin)
  expect survey.stocks.map(stock => stock.delivery) == [0, 1, 2, 3, 4, 5, 6]
  expect survey.poured == survey.in_bin + survey.sacked
  for stock in survey.stocks {
    var cells = List<Int>()
    for cell, content in bin.contents {
      if content is :grain(serial) and bin.labels[serial] == stock.delivery { cells.push(cell) }
    }

    expect stock.in_bin == cells.size
      and stock.stagnant == cells.count(cell => bin.is_stagnant(cell))
    expect stock.sacked == bin.sacked.count(serial => bin.labels[serial] == stock.delivery)
  }

  blend = survey.last_blend else panic("five sacks have filled")
  expect blend.sack == 4 and blend.shares.sum(share => share.grains) == 400
  expect blend.shares.first()?.delivery == 0
  for share in blend.shares {
    expect share.grains
      == bin.sacked[1600..2000].count(serial => bin.labels[serial] == share.delivery)
  }

  // A new design hasn't been tried yet.
  expect survey.stagnant_percent() is not none
  mill.step(Settings { design: Design(40, 0.5) })
  expect Survey.of(mill).stagnant_percent() is none
}

test "the survey is right when loads are interrupted, pour nothing or have all left" {
  set_time_limit(2m)
  var mill = Mill.empty(Design(64, 0))
  for crop in [Crop.oats, :maize, :durum] { mill.order(crop) }

  // The first pour by hand ends before the cart gets to the bin.
  for (hand_ticks, free_ticks) in [(2, 110), (40, 500), (30, 450)] {
    for _ in 0..hand_ticks { mill.step(Settings { design: mill.design, hand: 0 }) }
    for _ in 0..free_ticks { mill.step(Settings { design: mill.design }) }
  }

  bin = mill.bin
  counted = List.filled_by(mill.crops.size, delivery => Stock {
    delivery,
    in_bin: bin.contents.count(
      content => content is :grain(serial) and bin.labels[serial] == delivery
    ),
    sacked: bin.sacked.count(serial => bin.labels[serial] == delivery),
  })

  expect counted[0] == Stock { delivery: 0 } and counted[2].in_bin == 0 and counted[2].sacked > 0
  expect counted.count(stock => stock.in_bin > 0 and stock.sacked > 0) == 3
  expect Survey.of(mill).stocks == counted[1..]
}

// Runs until 1,200 more grains have left, and expects a figure just from then on.
fn expect_figure_after_1200_grains(edit mill: Mill, design: Design) {
  var changed_at = mill.bin.sacked.size
  for _ in 0..1500 {
    if mill.design != design { changed_at = mill.bin.sacked.size }
    mill.step(Settings { design })
    is_due = mill.bin.sacked.size - changed_at >= 1200
    expect (Survey.of(mill).stagnant_percent() is not none) == is_due
    if is_due { return }
  }

  panic("1,200 grains should have left by now")
}

test "each change to a running bin holds back the figure until 1,200 more grains have left" {
  set_time_limit(2m)
  var design = Design(35, 0.5), mill = Mill.stocked(design)
  expect_figure_after_1200_grains(edit mill, design)
  design.roughness = 0.2
  expect_figure_after_1200_grains(edit mill, design)
  design.set_cone(vec2(0, 100), 10)
  expect_figure_after_1200_grains(edit mill, design)
  design.set_slope(45)
  expect_figure_after_1200_grains(edit mill, design)
}

test "the stagnant share is rounded, and isn't given for an empty bin" {
  expect Survey { in_bin: 3, stagnant: 2, has_run_enough: true }.stagnant_percent() == 67
  expect Survey { in_bin: 0, has_run_enough: true }.stagnant_percent() is none
}

test "a long ledger lists six deliveries at each end, and the one that's followed" {
  survey = Survey { stocks: List.filled_by(20, delivery => Stock { delivery, in_bin: 1 }) }
  expect survey.listed(9).map(stock => stock.delivery)
    == [0, 1, 2, 3, 4, 5, 9, 14, 15, 16, 17, 18, 19]
  expect Survey { stocks: survey.stocks[..12] }.listed(none).size == 12
}

test "rows that have all left are listed in order, and make no difference to the others" (
  emptied: List<u8>,
  followed: u8,
) {
  stocks = List.filled_by(each(0, 12, 16, 30), delivery => {
    Stock { delivery, in_bin: Int(not emptied.any(number => number % 30 == delivery)) }
  })

  without = Survey { stocks: stocks.filter(stock => stock.in_bin > 0) }.listed(followed % 32)
  expect Survey { stocks }.listed(followed % 32)
    == stocks.filter(stock => stock.in_bin == 0 or without.has(stock))
}

test share_text {
  0, 0       => "–"
  0, 1       => "0.0%"
  1, 2001    => "0.0%"
  1, 2000    => "0.1%"
  1129, 9600 => "11.8%"
  1999, 2000 => "100.0%"
}

test "in a steep steel bin, each delivery has all left before it turns old" {
  set_time_limit(3m)
  var mill = Mill.stocked(Design(64, 0))
  for grains in 50..=9600 by 50 {
    run_until_sacked(edit mill, grains)
    survey = Survey.of(mill)
    expect survey.old_in_sacks == 0 and not survey.stocks.any(stock => stock.is_marked_old)
  }

  // No. 1 is old by now, and still has its row.
  expect mill.bin.ages.is_old(0) and Survey.of(mill).stocks[0].delivery == 0
}
