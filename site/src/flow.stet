// Decides which grains move at each tick. Deep in the bin, gaps wander up from the outlet, and each
// one lets a line of grains down by one place. At the surface, loose grains fall and roll.
import shading { fract, random }
import ./bin { Bin, have_same_grain, have_same_walls, keeps_records, outlet_row, sack_size }
import ./design { Design }
import ./lanes { Lanes }
import ./lattice { Cell, Side, cell_count, neighbor, row_start, zigzags_left }

// How often a grain over the open outlet drops through it, at each tick.
const outlet_rate: F32 = 0.24

// How far a gap strays from its lane, and how often one that's held up goes the other way.
const wandering: F32 = 0.25
const impatience: F32 = 0.25

// How often a gap that's far from its lane steps sideways.
const sidestepping: F32 = 0.4

// A loose grain can roll this many cells in a tick.
const rolling_speed = 3

// Adding this to a lane again and again deals lanes out evenly, where chance would leave clumps.
const golden_ratio: F32 = 0.618034

// When a grain left the bin, and from where.
pub data Departure { tick: Int = 0, cell: Cell = 0 }

// - `changed_at` has the tick at which each cell last changed, and `partners` the cell that it
//   traded with then.
// - `departures` has those of the last `sack_size` grains to leave, in a ring.
// - `gap_lanes` has the lane of the gap in each cell.
// - `roughness` is that of the walls.
// - `layout` is only for the proofs. It's what the flow was last told to follow.
pub type Flow {
  pub readonly tick: Int = 0,
  pub readonly changed_at: List<Int> = List.filled(cell_count, -1000),
  pub readonly partners: List<Cell> = List.filled(cell_count, 0),
  departures: List<Departure> = List.filled(sack_size, Departure {}),
  lanes: Lanes,
  gap_lanes: List<F32>,
  next_lane: F32 = 0.5,
  roughness: F32,
  pub readonly layout: ProofOnly<Layout>,
}
  where changed_at.size == cell_count
    and partners.size == cell_count
    and gap_lanes.size == cell_count
  claim identical(@roughness, @layout.design.roughness)
  claim every method except [follow] {
    identical(@layout, old @layout) and identical(@lanes, old @lanes)
  }

pub spec data Layout { bin: Bin, design: Design }

// Whether the flow goes by this bin's walls, and by this design's slopes, cone and roughness.
pub spec fn Flow.follows(self, bin: Bin, design: Design) -> Bool {
  identical(@layout.design, design) and have_same_walls(@layout.bin, bin)
}

pub fn Flow.new(bin: Bin, design: Design) -> Flow {
  claim identical(result.lanes, Lanes(bin, design))

  Flow {
    lanes: Lanes(bin, design),
    gap_lanes: List.filled_by(cell_count, cell => random(cell)),
    roughness: design.roughness,
    layout: proof_only(Layout { bin, design }),
  }
}

pub fn Flow.follow(edit self, bin: Bin, design: Design) {
  claim identical(@lanes, Lanes(bin, design))

  (@lanes, @roughness) = (Lanes(bin, design), design.roughness)
  @layout = proof_only(Layout { bin, design })
}

pub fn Flow.step(edit self, edit bin: Bin) {
  claim have_same_grain(old bin, bin) and have_same_walls(old bin, bin)

  @tick += 1

  // The order of each sweep stops what it moves from being met again.
  for cell in 0..cell_count {
    if bin.has_gap(cell) and not @has_moved(cell) { @raise_gap(edit bin, cell) }
  }

  for cell in reverse 0..row_start(outlet_row) {
    if bin.has_grain(cell) and not @has_moved(cell) { @tumble(edit bin, cell) }
  }
}

// Lets grain out, if the outlet is open, but stops when a sack is full.
pub fn Flow.drain(edit self, edit bin: Bin) {
  claim keeps_records(old bin, bin) and bin.labels == old bin.labels
  claim have_same_walls(old bin, bin)
  claim old bin.is_open or bin.sacked == old bin.sacked
  claim bin.sacked.size <= old bin.sack_starts[bin.open_sack()] + sack_size

  sack = bin.open_sack()
  for cell in row_start(outlet_row)..row_start(outlet_row + 1) {
    if bin.open_sack() == sack and @luck(cell, 0) < outlet_rate and bin.release(cell) {
      @next_lane = fract(@next_lane + golden_ratio)
      @gap_lanes[cell] = @next_lane
      @note_change(cell, cell)
      @departures[(bin.sacked.size - 1) % sack_size] = Departure { tick: @tick, cell }
    }
  }
}

// `place` is a grain's among all that have left, and has to be one of the last `sack_size`.
pub fn Flow.departure_of(self, place: Size) -> Departure { @departures[place % sack_size] }

// A random number for this tick and cell. Each use has its own `purpose`, from 0 to 3.
fn Flow.luck(self, cell: Cell, purpose: Int) -> F32 {
  random((@tick % 20_011 * cell_count + cell) * 4 + purpose)
}

fn Flow.has_moved(self, cell: Cell) -> Bool { @changed_at[cell] == @tick }

fn Flow.note_change(edit self, cell: Cell, partner: Cell) {
  @changed_at[cell] = @tick
  @partners[cell] = partner
}

fn Flow.move(edit self, edit bin: Bin, from: Cell, side: Side) -> Bool {
  if not bin.slide(from, side) { return false }
  to = neighbor(from, side)
  @gap_lanes[from] = @gap_lanes[to]
  @note_change(from, to)
  @note_change(to, from)
  true
}

// One of the two grains above a gap drops into it.
fn Flow.raise_gap(edit self, edit bin: Bin, gap: Cell) {
  (left, right) = (neighbor(gap, :up_left), neighbor(gap, :up_right))
  if not bin.has_grain(left) and not bin.has_grain(right) { return }
  lane = @gap_lanes[gap]
  aim = lane + (@luck(gap, 1) - 0.5) * wandering * lane * (1 - lane)
  if @luck(gap, 2) < sidestepping and @sidestep(edit bin, gap, aim) { return }
  (wanted, other) = if @lanes.is_left_of(right, aim) { (left, right) } else { (right, left) }
  is_impatient = bin.has_wall(wanted) or @luck(gap, 3) < impatience
  from = if is_impatient and not @can_drop(bin, wanted) { other } else { wanted }
  if @can_drop(bin, from) {
    _ = @move(edit bin, from, if from == left { :down_right } else { :down_left })
  }
}

// Where a lane bends more sharply than a gap can climb, the grain beside the gap is squeezed in.
fn Flow.sidestep(edit self, edit bin: Bin, gap: Cell, aim: F32) -> Bool {
  (left, right) = (neighbor(gap, :left), neighbor(gap, :right))
  if @lanes.is_left_of(left, aim) {
    @can_drop(bin, left) and load_on(bin, left) > 0 and @move(edit bin, left, :right)
  } else if @lanes.is_right_of(right, aim) {
    @can_drop(bin, right) and load_on(bin, right) > 0 and @move(edit bin, right, :left)
  } else {
    false
  }
}

// A grain that's in the air is left to `tumble`, so that a stream doesn't spread.
fn Flow.can_drop(self, bin: Bin, grain: Cell) -> Bool {
  bin.has_grain(grain) and not @has_moved(grain) and not is_falling(bin, grain)
}

fn is_falling(bin: Bin, grain: Cell) -> Bool {
  bin.has_gap(neighbor(grain, :down_left)) and bin.has_gap(neighbor(grain, :down_right))
}

// How many grains rest on this one, from 0 to 2.
fn load_on(bin: Bin, grain: Cell) -> Int {
  Int(bin.has_grain(neighbor(grain, :up_left))) + Int(bin.has_grain(neighbor(grain, :up_right)))
}

// A grain with nothing under it falls straight down, and one on an open slope rolls downhill.
fn Flow.tumble(edit self, edit bin: Bin, grain: Cell) {
  if is_falling(bin, grain) {
    _ = @move(edit bin, grain, if zigzags_left(grain) { :down_left } else { :down_right })
    return
  }

  var here = grain
  for _ in 0..rolling_speed {
    if load_on(bin, here) == 2 or is_falling(bin, here) { return }
    side = @way_downhill(bin, here) else return
    _ = @move(edit bin, here, side)
    here = neighbor(here, side)
  }
}

fn Flow.way_downhill(self, bin: Bin, grain: Cell) -> Side? {
  sides: [Side; 2] = if @luck(grain, 2) < 0.5 { [:left, :right] } else { [:right, :left] }
  for side in sides {
    if bin.has_grain(neighbor(grain, side.upper())) or bin.has_grain(neighbor(grain, side)) {
      continue
    }

    if bin.has_gap(neighbor(grain, side.lower())) { return side.lower() }
    if has_drop_within(bin, grain, side, @reach(bin, grain)) { return side }
  }

  none
}

// How far a grain will roll on the level to get to a drop. That sets the slope of a heap, and
// decides whether a wall sheds its last grains or keeps a crust of them.
fn Flow.reach(self, bin: Bin, grain: Cell) -> Int {
  is_on_wall =
    bin.has_wall(neighbor(grain, :down_left)) or bin.has_wall(neighbor(grain, :down_right))
  if is_on_wall { ((1 - @roughness) * 3).round().to_int_clamped(0, 3) } else { 1 }
}

fn has_drop_within(bin: Bin, grain: Cell, side: Side, reach: Int) -> Bool {
  var here = grain
  for _ in 0..reach {
    here = neighbor(here, side)
    if not bin.has_gap(here) { return false }
    if bin.has_gap(neighbor(here, side.lower())) { return true }
  }

  false
}
