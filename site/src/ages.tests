import ./design { Design }
import ./helpers { Few, count_old_plainly, run_until_sacked }
import ./mill { Mill }

fn let_out(edit ages: Ages, delivery: Delivery, grains: Int) {
  for _ in 0..grains { ages.note_leaving(delivery) }
}

test "a delivery turns old at the 1,600th grain of later ones, taken together" {
  var ages = Ages()
  let_out(edit ages, 0, 2000)
  let_out(edit ages, 2, 2000)
  let_out(edit ages, 3, 800)
  let_out(edit ages, 7, 799)
  let_out(edit ages, 2, 1)
  expect ages.is_old(1) and not ages.is_old(2) and ages.total == 0
  let_out(edit ages, 5, 1)
  expect ages.is_old(2) and not ages.is_old(3) and ages.total == 0
  let_out(edit ages, 2, 3)
  expect ages.total == 3 and ages.was_old.find(true) == 5601
}

type Leavings = List<(Few, Few)> where it.size <= 10

test "grains that leave in any order are judged as a plain count would judge them" (
  leavings: Leavings,
) {
  lengths = [1, 2, 399, 800, 1599, 1600, 1601]
  var ages = Ages(), order = List<Int>()
  for (delivery, length) in leavings {
    let_out(edit ages, delivery, lengths[length])
    order.grow_by(lengths[length], delivery)
    for asked in 0..=7 {
      expect ages.is_old(asked) == (order.count(other => other > asked) >= 1600)
    }
  }

  expect ages.was_old == count_old_plainly(order)
  expect ages.total == count_old_plainly(order).count(is_old => is_old)
}

test "in the first bin, No. 1 turns old as the 2,375th grain leaves, and is old in sack 6" {
  set_time_limit(3m)
  var mill = Mill.stocked(Design(35, 0.5))
  run_until_sacked(edit mill, 9600)
  bin = mill.bin
  order = bin.sacked.map(serial => bin.labels[serial])
  expect order.size == 9600 and bin.ages.was_old == count_old_plainly(order)
  expect [0, 1, 2, 3, 4, 5, 6, 15].map(sack => bin.old_in_sack(sack)) == [0, 0, 0, 0, 0, 2, 21, 80]
  expect order[6000..6400].count(delivery => delivery < 6) == 80
  expect bin.ages.total == 1129 and bin.ages.is_old(7) and not bin.ages.is_old(8)

  // Several grains leave in a tick, so this lets them out again one at a time.
  var ages = Ages()
  for delivery in order[..2374] { ages.note_leaving(delivery) }
  expect not ages.is_old(0)
  ages.note_leaving(order[2374])
  expect ages.is_old(0) and order[..2375].count(delivery => delivery == 0) == 775
}
