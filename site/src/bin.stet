// The rules of the world: where every grain is, and how it may move. Other modules decide which
// grain to move and when, but they can only do it through these methods, so the rules hold whatever
// they decide.
import ./ages { Ages, is_old_after }
import ./lattice { Cell, Side, are_adjacent, cell_count, is_border, neighbor, row_count, row_of }

pub const sack_size = 400

// A grain is stagnant once it has lain still while this many others left by the outlet.
pub const grains_until_stagnant = 1200

// Grain can only leave from the lowest row that isn't border.
pub const outlet_row = row_count - 2

// Grains are numbered as they're poured, and deliveries as they arrive.
pub type Serial = Size
pub type Delivery = Size

pub type Content = gap | wall | grain(Serial)

// - `labels` has the delivery of each grain that was ever poured, by its serial number.
// - `sacked` has the grains that have left, in order.
// - `sack_starts` has the place among those at which each sack begins. The last is being filled.
// - `ages` says which of those grains were old, and which deliveries are.
// - `stirs` counts each time that a grain came in, moved or left.
// - `poured` says how many grains each delivery has brought.
// - `still_since` says how many grains had left when each cell last changed.
// - `arrived_at` says how many had left when the grain in each cell was poured.
// - `history` is only for the proofs. It has a picture of the bin from each time that a grain left.
pub type Bin {
  pub readonly contents: List<Content>,
  pub readonly labels: List<Delivery> = [],
  pub readonly sacked: List<Serial> = [],
  pub readonly sack_starts: List<Size> = [0],
  pub readonly ages: Ages = Ages(),
  pub readonly is_open: Bool = false,
  pub readonly stirs: Size = 0,
  poured: Map<Delivery, Int> = Map(),
  still_since: List<Size>,
  arrived_at: List<Size>,
  history: ProofOnly<List<List<Content>>> = proof_only([]),
}
  where contents.size == cell_count
    and still_since.size == cell_count
    and arrived_at.size == cell_count
    and sack_starts.size > 0
  // Every grain that was poured is in one cell or in one place in a sack, and there are no others.
  claim every serial: Serial {
    @contents.count_of(:grain(serial)) + @sacked.count_of(serial) == Int(serial < @labels.size)
  }
  // So each of them has a label.
  claim every content in @contents {
    if content is :grain(serial) { serial < @labels.size }
  }
  claim every serial in @sacked { serial < @labels.size }
  // And the books balance, in all and for each delivery.
  claim @contents.count(content => content is :grain(_)) + @sacked.size == @labels.size
  claim every delivery: Delivery {
    count_in_cells(@contents, @labels, delivery) + count_in_sacks(@sacked, @labels, delivery)
      == @labels.count_of(delivery)
  }
  claim every delivery: Delivery { (@poured.get(delivery) else 0) == @labels.count_of(delivery) }
  // The sacks share out the grains that have left. None is closed empty or with more than 400, and
  // the open one has room for another.
  claim @sack_starts[0] == 0 and 0 <= @sacked.size - @sack_starts[@sack_starts.size - 1] < 400
  claim every next in 1..@sack_starts.size {
    1 <= @sack_starts[next] - @sack_starts[next - 1] <= 400
  }
  claim every number, start in @sack_starts { start <= @sacked.size and start <= number * 400 }
  // Old grain is counted from the labels of the grains that have left, in the order that they did.
  claim @ages.order.size == @sacked.size and are_labels_of(@ages.order, @sacked, @labels)
  claim every cell in 0..cell_count {
    if is_border(cell) { @contents[cell] == :wall }
  }
  // Each cell has looked as it does now in every picture since it last changed.
  claim @history.size == @sacked.size and every picture in @history { picture.size == cell_count }
  claim every cell in 0..cell_count {
    @still_since[cell] <= @sacked.size
      and every time in @still_since[cell]..@sacked.size { @history[time][cell] == @contents[cell] }
  }
  claim every method { keeps_records(old self, self) }
  claim every method except [pour] { @labels == old @labels }
  claim every method except [release, tie_off] { @sack_starts == old @sack_starts }
  claim every method except [set_wall] { have_same_walls(old self, self) }
  claim every method { moves_only_into_adjacent_gaps(old self, self) }
  claim every method { leaves_only_by_the_outlet(old self, self) }
  claim every method { times_stillness_truly(old self, self) }
  claim every method { lets_still_grain_age(old self, self) }
  claim every method { keeps_arrivals(old self, self) }
  claim every method {
    @stirs == old @stirs + (if lie_alike(old self, self) { 0 } else { 1 })
  }

// How many of one delivery's grains are in these cells, or among these sacked grains.
pub spec fn count_in_cells(contents: [Content], labels: [Delivery], delivery: Int) -> Int {
  contents.count(content => content is :grain(serial) and labels.get(serial) == delivery)
}

pub spec fn count_in_sacks(sacked: [Serial], labels: [Delivery], delivery: Int) -> Int {
  sacked.count(serial => labels.get(serial) == delivery)
}

spec fn are_labels_of(order: [Delivery], sacked: [Serial], labels: [Delivery]) -> Bool {
  opaque

  every place, serial in sacked { order.get(place) == labels.get(serial) }
}

// How many of the grains at these places in the sacks were old when they left.
pub spec fn count_old(bin: Bin, from: Int, to: Int) -> Int {
  require 0 <= from <= to <= bin.sacked.size

  range_list(from, to).count(place => is_old_after(bin.ages.order[..place], bin.ages.order[place]))
}

// No label is ever changed, no grain comes out of its sack, and no sack is opened again.
pub spec fn keeps_records(before: Bin, after: Bin) -> Bool {
  after.labels.size >= before.labels.size
    and after.labels[..before.labels.size] == before.labels
    and after.sacked.size >= before.sacked.size
    and after.sacked[..before.sacked.size] == before.sacked
    and after.sack_starts.starts_with(before.sack_starts)
}

// So a sack that's closed, whether full or tied off, never takes or loses a grain.
pub proof fn closed_sacks_stay(before: Bin, after: Bin, number: Size) {
  require keeps_records(before, after) and number < before.open_sack()
  claim number < after.open_sack() and after.sack(number) == before.sack(number)
}

// No grain came or went, and no sack was closed.
pub spec fn have_same_grain(before: Bin, after: Bin) -> Bool {
  after.labels == before.labels
    and after.sacked == before.sacked
    and after.sack_starts == before.sack_starts
}

pub spec fn have_same_walls(before: Bin, after: Bin) -> Bool {
  every cell in 0..cell_count { after.has_wall(cell) == before.has_wall(cell) }
}

// The same grains are in the same cells, whatever became of the walls.
spec fn lie_alike(before: Bin, after: Bin) -> Bool {
  every cell in 0..cell_count {
    if before.has_grain(cell) or after.has_grain(cell) {
      after.contents[cell] == before.contents[cell]
    }
  }
}

// Each grain that's newly in a sack was lying over the open outlet.
spec fn leaves_only_by_the_outlet(before: Bin, after: Bin) -> Bool {
  every place in before.sacked.size..after.sacked.size {
    before.is_open and any cell in 0..cell_count {
      row_of(cell) == outlet_row and before.contents[cell] == :grain(after.sacked[place])
    }
  }
}

// A grain that's in the bin before and after has stayed put, or gone into a gap that it touched.
spec fn moves_only_into_adjacent_gaps(before: Bin, after: Bin) -> Bool {
  every from in 0..cell_count {
    every to in 0..cell_count {
      if before.contents[from] is :grain(_) and after.contents[to] == before.contents[from] {
        from == to or (are_adjacent(from, to) and before.contents[to] == :gap)
      }
    }
  }
}

// Any change to a cell starts its stillness again, and the pictures really are of the bin.
spec fn times_stillness_truly(before: Bin, after: Bin) -> Bool {
  (after.history == before.history or after.history == before.history + [before.contents])
    and every cell in 0..cell_count {
      after.still_since[cell] >= before.still_since[cell]
        and (after.contents[cell] == before.contents[cell]
          or after.still_since[cell] == after.sacked.size)
    }
}

// Nothing but moving starts a grain's stillness again.
spec fn lets_still_grain_age(before: Bin, after: Bin) -> Bool {
  every cell in 0..cell_count {
    if before.has_grain(cell) and after.contents[cell] == before.contents[cell] {
      after.still_since[cell] == before.still_since[cell]
    }
  }
}

// A grain's time of arrival goes with it from cell to cell.
spec fn keeps_arrivals(before: Bin, after: Bin) -> Bool {
  every from in 0..cell_count {
    every to in 0..cell_count {
      if before.contents[from] is :grain(_) and after.contents[to] == before.contents[from] {
        after.arrived_at[to] == before.arrived_at[from]
      }
    }
  }
}

// No two cells hold the same grain, since it would then be counted twice.
proof fn grains_are_distinct(bin: Bin) {
  claim every a in 0..cell_count {
    every b in 0..cell_count {
      if bin.contents[a] is :grain(_) and bin.contents[a] == bin.contents[b] { a == b }
    }
  }
}

// An empty box, with the outlet shut.
pub fn Bin.new() -> Bin {
  Bin {
    contents: List.filled_by(cell_count, cell => if is_border(cell) { Content.wall } else { :gap }),
    still_since: List.filled(cell_count, 0),
    arrived_at: List.filled(cell_count, 0),
  }
}

pub fn Bin.has_grain(self, cell: Cell) -> Bool { @contents[cell] is :grain(_) }

pub fn Bin.has_gap(self, cell: Cell) -> Bool { @contents[cell] is :gap }

pub fn Bin.has_wall(self, cell: Cell) -> Bool { @contents[cell] is :wall }

pub fn Bin.grain_count(self) -> Int { @labels.size - @sacked.size }

pub fn Bin.poured_by(self, delivery: Delivery) -> Int { @poured.get(delivery) else 0 }

// The sacks are numbered from 0, and this is the one that's being filled.
pub fn Bin.open_sack(self) -> Size { @sack_starts.size - 1 }

// How many grains had left when a sack was closed, or have so far if it's being filled.
pub fn Bin.sack_end(self, number: Size) -> Size { @sack_starts.get(number + 1) else @sacked.size }

pub fn Bin.sack(self, number: Size) -> [Serial] {
  require number <= @open_sack()

  // The sacks share out the grains that have left, and each of those belongs to just one.
  spec start = @sack_starts[number]
  claim result.size == @sack_end(number) - start
  claim every place in start..@sack_end(number) { result[place - start] == @sacked[place] }
  claim if number < @open_sack() { 1 <= result.size <= 400 } else { result.size < 400 }

  @sacked[@sack_starts[number]..@sack_end(number)]
}

// Whether a sack was tied off before it was full.
pub fn Bin.is_short(self, number: Size) -> Bool {
  number < @open_sack() and @sack(number).size < sack_size
}

pub fn Bin.has_short_sack(self) -> Bool {
  claim result == any number in 0..@open_sack() { @sack(number).size < 400 }

  proof shortfall_shows(self, @open_sack())
  @sack_starts[@open_sack()] < @open_sack() * sack_size
}

// No sack holds extra, so none can make up for a short one.
proof fn shortfall_shows(bin: Bin, sacks: Size) {
  require sacks <= bin.open_sack()
  claim (bin.sack_starts[sacks] < sacks * 400)
    == any number in 0..sacks { bin.sack(number).size < 400 }

  if sacks > 0 { shortfall_shows(bin, sacks - 1) }
}

pub fn Bin.old_in_sack(self, number: Size) -> Size {
  require number <= @open_sack()
  claim result == count_old(self, @sack_starts[number], @sack_end(number))

  @ages.was_old[@sack_starts[number]..@sack_end(number)].count(is_old => is_old)
}

pub fn Bin.is_stagnant(self, cell: Cell) -> Bool {
  claim result == (@contents[cell] is :grain(_) and @sacked.size >= @still_since[cell] + 1200)

  // The same grain lay in this cell each of the last 1,200 times that the outlet let one out.
  claim if result {
    @has_grain(cell)
      and @history.size >= grains_until_stagnant
      and every time in @history.size - grains_until_stagnant..@history.size {
        @history[time][cell] == @contents[cell]
      }
  }

  @has_grain(cell) and @sacked.size - @still_since[cell] >= grains_until_stagnant
}

// A new grain hasn't been in the bin for long enough to be stagnant, however still it has lain.
pub fn Bin.has_new_grain(self, cell: Cell) -> Bool {
  claim result == (@contents[cell] is :grain(_) and @sacked.size < @arrived_at[cell] + 1200)

  @has_grain(cell) and @sacked.size - @arrived_at[cell] < grains_until_stagnant
}

pub fn Bin.set_open(edit self, is_open: Bool) { @is_open = is_open }

// Puts a new grain in a gap. It returns false if there's no gap there.
pub fn Bin.pour(edit self, cell: Cell, delivery: Delivery) -> Bool {
  claim result == old @has_gap(cell)
  claim if not result { identical(self, old self) }
  claim if result {
    @labels == old @labels + [delivery]
      and @contents == (old @contents).with_item_at(cell, :grain(old @labels.size))
  }

  claim if result { @arrived_at[cell] == @sacked.size }

  proof grains_are_distinct(self)
  if not @has_gap(cell) { return false }
  @contents[cell] = :grain(@labels.size)
  @still_since[cell] = @sacked.size
  @arrived_at[cell] = @sacked.size
  @labels.push(delivery)
  @poured.get_or_insert(delivery, 0) += 1
  @stirs += 1
  true
}

// Moves a grain to its neighbor on one side. It returns false unless there's a grain and a gap.
pub fn Bin.slide(edit self, from: Cell, side: Side) -> Bool {
  claim result == (old @has_grain(from) and old @has_gap(from + side.offset))
  claim if not result { identical(self, old self) }
  claim if result {
    @has_gap(from) and @contents[from + side.offset] == (old @contents)[from]
  }

  claim if result {
    @contents == (old @contents)
      .with_item_at(from, :gap)
      .with_item_at(from + side.offset, (old @contents)[from])
  }

  claim if result { not @is_stagnant(from + side.offset) }

  if not @has_grain(from) { return false }
  to = neighbor(from, side)
  if not @has_gap(to) { return false }
  proof grains_are_distinct(self)
  @contents.swap(from, to)
  @arrived_at.swap(from, to)
  @still_since[from] = @sacked.size
  @still_since[to] = @sacked.size
  @stirs += 1
  true
}

// Lets a grain out into the open sack. It returns false unless there's one over the open outlet.
pub fn Bin.release(edit self, cell: Cell) -> Bool {
  claim result == (old @is_open and row_of(cell) == outlet_row and old @has_grain(cell))
  claim if not result { identical(self, old self) }
  claim if result {
    (old @contents)[cell] is :grain(serial) and @sacked == old @sacked + [serial]
  }

  // A sack closes by itself at its 400th grain, and no sooner.
  spec is_filled = result and old @sack(@open_sack()).size == 399
  claim @sack_starts
    == (if is_filled { old @sack_starts + [@sacked.size] } else { old @sack_starts })

  if not @is_open or row_of(cell) != outlet_row { return false }
  :grain(serial) = @contents[cell] else return false
  proof grains_are_distinct(self)
  @history = proof_only(@history + [@contents])
  @sacked.push(serial)
  if @sacked.size - @sack_starts[@sack_starts.size - 1] == sack_size {
    @sack_starts.push(@sacked.size)
  }

  @ages.note_leaving(@labels[serial])
  @contents[cell] = :gap
  @still_since[cell] = @sacked.size
  @stirs += 1
  true
}

pub fn Bin.can_tie_off(self) -> Bool {
  claim result == (@sack(@open_sack()).size > 0)

  @sack_starts[@open_sack()] < @sacked.size
}

// Closes the open sack with the grains that it has. It returns false if it has none.
pub fn Bin.tie_off(edit self) -> Bool {
  claim result == old @can_tie_off()
  claim identical(self, Bin { ..old self, sack_starts: @sack_starts })
  claim @sack_starts == (if result { old @sack_starts + [@sacked.size] } else { old @sack_starts })

  proof grains_are_distinct(self)
  if not @can_tie_off() { return false }
  @sack_starts.push(@sacked.size)
  true
}

// Builds a wall in a gap, or takes one down. It leaves grain and the border as they are.
pub fn Bin.set_wall(edit self, cell: Cell, is_wall: Bool) {
  claim if not old @has_grain(cell) and not is_border(cell) { @has_wall(cell) == is_wall }

  if @has_grain(cell) or is_border(cell) { return }
  proof grains_are_distinct(self)
  @contents[cell] = if is_wall { :wall } else { :gap }
  @still_since[cell] = @sacked.size
}
