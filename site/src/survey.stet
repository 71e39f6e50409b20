// Counts what's where, for the ledger and for the miller.
import fields
import ./ages { is_old_after }
import ./bin { Bin, Delivery, count_in_cells, count_in_sacks, count_old }
import ./crops { Crop }
import ./lattice { cell_count }
import ./mill { Mill }

const listed_at_each_end = 6

// What has become of one delivery's grains. The stagnant ones are among those in the bin.
// It's marked old only while it has grain there.
pub data Stock {
  key delivery: Delivery,
  in_bin: Int = 0,
  stagnant: Int = 0,
  sacked: Int = 0,
  is_marked_old: Bool = false,
}

pub Stock is fields.Fields

pub data Share { key delivery: Delivery, grains: Int }

// What one sack holds, with its oldest delivery first.
pub data Blend { sack: Size, shares: List<Share> }

// `stocks` has the deliveries with grain in the bin or in a sack in view, with the oldest first.
// `too_new` counts the grains that haven't been there for long enough to be stagnant.
pub data Survey {
  crops: List<Crop> = [],
  stocks: List<Stock> = [],
  poured: Int = 0,
  in_bin: Int = 0,
  stagnant: Int = 0,
  too_new: Int = 0,
  sacked: Int = 0,
  old_in_sacks: Int = 0,
  last_blend: Blend? = none,
  has_run_enough: Bool = false,
  has_run_dry: Bool = false,
  is_cramped: Bool = false,
}

pub fn Survey.of(mill: Mill) -> Survey {
  claim result.has_run_enough == mill.has_run_enough() and result.is_cramped == mill.is_cramped
  claim result.has_run_dry == mill.has_run_dry() and result.crops == mill.crops

  // Each figure is what a count of the bin and the sacks would give.
  claim result.poured == mill.bin.labels.size and result.sacked == mill.bin.sacked.size
  claim result.in_bin == mill.bin.contents.count(content => content is :grain(_))
  claim result.poured == result.in_bin + result.sacked
  claim result.stagnant == count_stagnant(mill.bin, cell_count)
  claim result.too_new == range_list(0, cell_count).count(cell => mill.bin.has_new_grain(cell))
  claim every stock in result.stocks {
    counts_cells(stock, mill.bin, cell_count)
      and stock.sacked == count_in_sacks(mill.bin.sacked, mill.bin.labels, stock.delivery)
  }

  claim result.old_in_sacks == count_old(mill.bin, 0, mill.bin.sacked.size)
  claim every stock in result.stocks {
    stock.is_marked_old == (stock.in_bin > 0 and is_old_after(mill.bin.ages.order, stock.delivery))
  }

  // Each delivery with grain in the bin or in a sack in view has one stock, with the oldest first.
  claim every delivery in 0..mill.crops.size {
    result.stocks.any(stock => stock.delivery == delivery)
      == (count_in_cells(mill.bin.contents, mill.bin.labels, delivery) > 0
        or count_in_sacks(mill.sacked_in_view(), mill.bin.labels, delivery) > 0)
  }

  claim every k in 1..result.stocks.size {
    result.stocks[k - 1].delivery < result.stocks[k].delivery
  }

  // The blend is that of the latest sack to be closed, whether it's full or short.
  claim (result.last_blend is none) == (mill.bin.open_sack() == 0)
  claim if result.last_blend is some(blend) {
    blend.sack == mill.bin.open_sack() - 1 and counts_sack(blend, mill.bin)
  }

  (stocks, is_in_view) = (count_bin(mill), find_in_sacks(mill))
  Survey {
    crops: mill.crops,
    poured: mill.bin.labels.size,
    in_bin: stocks.sum(stock => stock.in_bin),
    stagnant: stocks.sum(stock => stock.stagnant),
    too_new: count_new(mill.bin),
    sacked: mill.bin.sacked.size,
    old_in_sacks: mill.bin.ages.total,
    has_run_enough: mill.has_run_enough(),
    has_run_dry: mill.has_run_dry(),
    is_cramped: mill.is_cramped,
    last_blend: if mill.bin.open_sack() > 0 {
      blend_of(mill, mill.bin.open_sack() - 1)
    } else {
      none
    },
    stocks: stocks
      .filter(stock => stock.in_bin > 0 or is_in_view[stock.delivery])
      .map(stock => with_sacked(stock, mill)),
  }
}

// It's none until the outlet has run for long enough to tell.
pub fn Survey.stagnant_percent(self) -> Int? {
  claim (result is none) == (not @has_run_enough or @in_bin == 0)

  // It's the nearest whole percentage.
  claim if result is some(percent) and @in_bin > 0 and @stagnant >= 0 {
    2 * (percent * @in_bin - 100 * @stagnant).abs() <= @in_bin
  }

  if not @has_run_enough or @in_bin == 0 { return none }
  (200 * @stagnant + @in_bin) / (2 * @in_bin)
}

// Traces of a delivery can linger in the bin for hours, so the ledger lists just the oldest and the
// newest there, along with the one that's being followed. Those that have all left are extra.
pub fn Survey.listed(self, followed: Delivery?) -> List<Stock> {
  in_bin = @stocks.count(stock => stock.in_bin > 0)
  var listed = List<Stock>(), place = 0
  for stock in @stocks {
    is_near_an_end = place < listed_at_each_end or place >= in_bin - listed_at_each_end
    if stock.in_bin == 0 or is_near_an_end or followed == stock.delivery { listed.push(stock) }
    place += Int(stock.in_bin > 0)
  }

  listed
}

// A share of the sacked grain, such as "11.8%". There's none while nothing is sacked.
pub fn share_text(part: Int, sacked: Int) -> Text {
  if sacked == 0 { return "–" }
  tenths = tenths_of_a_percent(part, sacked)
  "{tenths / 10}.{tenths % 10}%"
}

fn tenths_of_a_percent(part: Int, whole: Int) -> Int {
  require part >= 0 and whole > 0

  // It's the nearest, and halves go up.
  claim -whole < 2 * (result * whole - 1000 * part) <= whole

  (2000 * part + whole) / (2 * whole)
}

// People count deliveries from 1.
pub fn name_of(crops: [Crop], delivery: Delivery) -> Text {
  "No. {delivery + 1}, {crops[delivery].label}"
}

// Whether a stock's counts of the bin are right for the first `end` cells.
spec fn counts_cells(stock: Stock, bin: Bin, end: Int) -> Bool {
  require 0 <= end <= cell_count

  stock.in_bin == count_in_cells(bin.contents[..end], bin.labels, stock.delivery)
    and stock.stagnant == range_list(0, end).count(cell => {
      bin.is_stagnant(cell)
        and bin.contents[cell] is :grain(serial)
        and bin.labels[serial] == stock.delivery
    })
}

spec fn count_stagnant(bin: Bin, end: Int) -> Int {
  require 0 <= end <= cell_count

  range_list(0, end).count(cell => bin.is_stagnant(cell))
}

fn count_new(bin: Bin) -> Int {
  var count = 0
  for cell in 0..cell_count {
    invariant count == range_list(0, cell).count(done => bin.has_new_grain(done))

    count += Int(bin.has_new_grain(cell))
  }

  count
}

// Counts what each delivery has in the bin.
fn count_bin(mill: Mill) -> List<Stock> {
  claim result.size == mill.crops.size
  claim every delivery, stock in result {
    stock.delivery == delivery and counts_cells(stock, mill.bin, cell_count)
  }

  claim result.sum(stock => stock.in_bin) == mill.bin.labels.size - mill.bin.sacked.size
  claim result.sum(stock => stock.stagnant) == count_stagnant(mill.bin, cell_count)

  var stocks = List.filled_by(mill.crops.size, delivery => Stock { delivery })
  for cell in 0..cell_count {
    invariant stocks.size == mill.crops.size
    invariant every delivery, stock in stocks {
      stock.delivery == delivery and counts_cells(stock, mill.bin, cell)
    }

    invariant stocks.sum(stock => stock.in_bin)
      == mill.bin.contents[..cell].count(content => content is :grain(_))
    invariant stocks.sum(stock => stock.stagnant) == count_stagnant(mill.bin, cell)

    :grain(serial) = mill.bin.contents[cell] else continue
    edit stock = stocks[mill.bin.labels[serial]]
    stock.in_bin += 1
    stock.stagnant += Int(mill.bin.is_stagnant(cell))
  }

  stocks
}

// Says for each delivery whether a sack in view holds any of it.
fn find_in_sacks(mill: Mill) -> List<Bool> {
  grains = mill.sacked_in_view()
  var is_found = List.filled(mill.crops.size, false)
  for place, serial in grains {
    invariant is_found.size == mill.crops.size
    invariant every delivery, has_any in is_found {
      has_any == (count_in_sacks(grains[..place], mill.bin.labels, delivery) > 0)
    }

    is_found[mill.bin.labels[serial]] = true
  }

  is_found
}

// Whatever a delivery poured that isn't in the bin is in the sacks.
fn with_sacked(stock: Stock, mill: Mill) -> Stock {
  proved require counts_cells(stock, mill.bin, cell_count)
  claim result == Stock { ..stock, sacked: result.sacked, is_marked_old: result.is_marked_old }
  claim result.is_marked_old
    == (stock.in_bin > 0 and is_old_after(mill.bin.ages.order, stock.delivery))
  claim result.sacked == count_in_sacks(mill.bin.sacked, mill.bin.labels, stock.delivery)

  Stock {
    ..stock,
    sacked: mill.bin.poured_by(stock.delivery) - stock.in_bin,
    is_marked_old: stock.in_bin > 0 and mill.bin.ages.is_old(stock.delivery),
  }
}

// Every grain in the sack is counted under its own delivery, and the oldest comes first.
spec fn counts_sack(blend: Blend, bin: Bin) -> Bool {
  require blend.sack <= bin.open_sack()

  (grains, shares) = (bin.sack(blend.sack), blend.shares)
  shares.sum(share => share.grains) == grains.size
    and shares.all(share => 0 < share.grains == count_in_sacks(grains, bin.labels, share.delivery))
    and every k in 1..shares.size { shares[k - 1].delivery < shares[k].delivery }
}

pub fn blend_of(mill: Mill, sack: Size) -> Blend {
  require sack <= mill.bin.open_sack()
  claim result.sack == sack and counts_sack(result, mill.bin)

  var counts = Map<Delivery, Int>()
  for slot, serial in mill.bin.sack(sack) {
    invariant counts.values().sum() == slot and every _, grains in counts { grains > 0 }
    invariant every delivery: Delivery {
      (counts.get(delivery) else 0)
        == count_in_sacks(mill.bin.sack(sack)[..slot], mill.bin.labels, delivery)
    }

    counts.get_or_insert(mill.bin.labels[serial], 0) += 1
  }

  shares = counts.map((delivery, grains) => Share { delivery, grains })
  Blend { sack, shares: shares.sorted_by(share => share.delivery) }
}
