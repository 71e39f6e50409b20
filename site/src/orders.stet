// Orders on their way to the mill, which takes them once a frame, and which ones it can take next.
import ./crops { Crop }
import ./mill { Mill, most_waiting }

// Something for the mill to do once.
pub type Order = deliver(Crop) | tie_off | start_stocked | start_empty

var pending: List<Order> = []

// These echo the mill, as it will be once it has had the pending orders. So a button is disabled at
// once, even if it's pressed twice within a frame.
pub var waiting = 0
pub var can_tie_off = false

pub live can_deliver = @waiting < most_waiting

pub fn add(order: Order) {
  match order {
    :deliver(_) => @waiting += 1
    :tie_off => @can_tie_off = false
    :start_stocked | :start_empty => (@waiting, @can_tie_off) = (0, false)
  }

  @pending.push(order)
}

pub fn take_pending() -> List<Order> {
  if @pending.is_empty() { [] } else { replace(edit @pending, []) }
}

// It's called on each frame, after the mill has had its orders.
pub fn echo(mill: Mill) {
  @waiting = mill.waiting.size
  @can_tie_off = mill.bin.can_tie_off()
}
