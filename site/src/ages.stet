// Which deliveries have turned old, and which grains were old when they left the bin.
import ./bin { Delivery }

// A delivery turns old once this many grains of later deliveries have left.
const overtaking_grains = 1600

// Whatever overtakes a delivery overtakes the earlier ones too, so they turn old in order.
// - `was_old` says for each grain that has left whether it was old, and `total` counts those.
// - `first_fresh` is the earliest delivery that isn't old, and `overtaken_by` is how many grains of
//   later ones have left.
// - `left` says how many of each delivery's grains have left.
// - `order` is only for the proofs. It has the delivery of each grain that has left.
pub type Ages {
  pub readonly was_old: List<Bool> = [],
  pub readonly total: Size = 0,
  first_fresh: Delivery = 0,
  overtaken_by: Int = 0,
  left: Map<Delivery, Int> = Map(),
  pub readonly order: ProofOnly<List<Delivery>> = proof_only([]),
}
  // Each grain is judged by those that left before it, and by no others.
  claim @was_old.size == @order.size and judges_truly(@was_old, @order)
  claim @total == @was_old.count(is_old => is_old)
  claim @overtaken_by < 1600 and (@first_fresh == 0 or is_old_after(@order, @first_fresh - 1))
  claim @overtaken_by == @order.count(other => other > @first_fresh)
  claim tallies(@left, @order)

// Whether a delivery is old, once grains of these deliveries have left.
pub spec fn is_old_after(order: [Delivery], delivery: Int) -> Bool {
  order.count(other => other > delivery) >= 1600
}

// These two are opaque, which keeps them out of the way of the bin's and the mill's proofs.
spec fn judges_truly(was_old: [Bool], order: [Delivery]) -> Bool {
  opaque

  every place, delivery in order { was_old.get(place) == is_old_after(order[..place], delivery) }
}

spec fn tallies(left: Map<Delivery, Int>, order: [Delivery]) -> Bool {
  opaque

  every delivery: Delivery { (left.get(delivery) else 0) == order.count_of(delivery) }
}

proof fn overtakers_of_next(order: [Delivery], delivery: Delivery) {
  claim order.count(other => other > delivery)
    == order.count(other => other > delivery + 1) + order.count(other => other == delivery + 1)

  if order.size > 0 { overtakers_of_next(order[..order.size - 1], delivery) }
}

pub fn Ages.new() -> Ages { Ages {} }

pub fn Ages.is_old(self, delivery: Delivery) -> Bool {
  claim result == is_old_after(@order, delivery)

  delivery < @first_fresh
}

// Notes that a grain of this delivery has left.
pub fn Ages.note_leaving(edit self, delivery: Delivery) {
  claim @order == old @order + [delivery]

  // Grain that's already sacked never turns old.
  claim @was_old.starts_with(old @was_old)

  is_old = @is_old(delivery)
  @was_old.push(is_old)
  @total += Int(is_old)
  @order = proof_only(@order + [delivery])
  @left.get_or_insert(delivery, 0) += 1
  @overtaken_by += Int(delivery > @first_fresh)
  while @overtaken_by >= overtaking_grains {
    invariant @overtaken_by == @order.count(other => other > @first_fresh)
    invariant @first_fresh == 0 or is_old_after(@order, @first_fresh - 1)

    proof overtakers_of_next(@order, @first_fresh)
    @first_fresh += 1
    @overtaken_by -= @left.get(@first_fresh) else 0
  }
}
