// Counts what's where, for the ledger and for the miller.
import fields
import ./bin { Delivery }
import ./crops { Crop }
import ./lattice { cell_count }
import ./mill { Mill }

const listed_at_each_end = 6

// What has become of one delivery's grains. The stagnant ones are among those in the bin.
pub data Stock { key delivery: Delivery, in_bin: Int = 0, stagnant: Int = 0, sacked: Int = 0 }
pub Stock is fields.Fields

pub data Share { key delivery: Delivery, grains: Int }

// What one sack holds, with its oldest delivery first.
pub data Blend { sack: Size, shares: List<Share> }

// `stocks` has the deliveries that still have grain in the bin, with the oldest first.
pub data Survey {
  crops: List<Crop> = [],
  stocks: List<Stock> = [],
  poured: Int = 0,
  in_bin: Int = 0,
  stagnant: Int = 0,
  sacked: Int = 0,
  last_blend: Blend? = none,
  has_run_enough: Bool = false,
  is_cramped: Bool = false,
}

pub fn Survey.of(mill: Mill) -> Survey {
  claim result.has_run_enough == mill.has_run_enough() and result.is_cramped == mill.is_cramped

  stocks = stocks_of(mill)
  Survey {
    crops: mill.crops,
    poured: mill.bin.labels.size,
    in_bin: stocks.sum(stock => stock.in_bin),
    stagnant: stocks.sum(stock => stock.stagnant),
    sacked: mill.bin.sacked.size,
    has_run_enough: mill.has_run_enough(),
    is_cramped: mill.is_cramped,
    last_blend: if mill.bin.open_sack() > 0 {
      blend_of(mill, mill.bin.open_sack() - 1)
    } else {
      none
    },
    stocks,
  }
}

// It's none until the outlet has run for long enough to tell.
pub fn Survey.stagnant_percent(self) -> Int? {
  claim (result is none) == (not @has_run_enough or @in_bin == 0)

  // It's the nearest whole percentage.
  claim if result is some(percent) and @in_bin > 0 and @stagnant >= 0 {
    2 * (percent * @in_bin - 100 * @stagnant).abs() <= @in_bin
  }

  if not @has_run_enough or @in_bin == 0 { return none }
  (200 * @stagnant + @in_bin) / (2 * @in_bin)
}

// Traces of a delivery can linger for hours, so the ledger lists just the oldest and the newest,
// along with the one that's being followed.
pub fn Survey.listed(self, followed: Delivery?) -> List<Stock> {
  var listed = List<Stock>()
  for place, stock in @stocks {
    is_near_an_end = place < listed_at_each_end or place >= @stocks.size - listed_at_each_end
    if is_near_an_end or followed == stock.delivery { listed.push(stock) }
  }

  listed
}

// People count deliveries from 1.
pub fn name_of(crops: [Crop], delivery: Delivery) -> Text {
  "No. {delivery + 1}, {crops[delivery].label}"
}

fn stocks_of(mill: Mill) -> List<Stock> {
  var stocks = List.filled_by(mill.crops.size, delivery => Stock { delivery })
  for cell in 0..cell_count {
    :grain(serial) = mill.bin.contents[cell] else continue
    edit stock = stocks[mill.bin.labels[serial]]
    stock.in_bin += 1
    stock.stagnant += Int(mill.bin.is_stagnant(cell))
  }

  stocks.retain(stock => stock.in_bin > 0)
  for edit stock in stocks {
    stock.sacked = poured(mill.bin.labels, stock.delivery) - stock.in_bin
  }

  stocks
}

// There's one cart, and it never goes back to an earlier delivery, so the labels are in order.
fn poured(labels: [Delivery], delivery: Delivery) -> Int {
  labels.partition_point(label => label <= delivery)
    - labels.partition_point(label => label < delivery)
}

pub fn blend_of(mill: Mill, sack: Size) -> Blend {
  var counts = Map<Delivery, Int>()
  for serial in mill.bin.sack(sack) { counts.get_or_insert(mill.bin.labels[serial], 0) += 1 }
  shares = counts.map((delivery, grains) => Share { delivery, grains })
  Blend { sack, shares: shares.sorted_by(share => share.delivery) }
}
