// Tying off a sack, from the mill to what the ledger and the lens make of it.
import shading { vec2 }
import ./design { Design }
import ./helpers { run_until_sacked }
import ./inspection
import ./mill { Mill, Settings }
import ./sacks
import ./survey { Share, Survey, share_text }

fn read_sack(mill: Mill, number: Size) -> Text? {
  inspection.describe(mill, mill.belt(F64(mill.flow.tick)).place_of(number - 1) - vec2(0, 10))
}

fn labels_in(mill: Mill, number: Size) -> List<Int> {
  mill.bin.sack(number - 1).map(serial => mill.bin.labels[serial])
}

// Runs with no carts, until all that was poured or ordered has left.
fn run_until_empty(edit mill: Mill) {
  while mill.bin.grain_count() > 0 or not mill.waiting.is_empty() or mill.cart.load is not none {
    mill.step(Settings { design: mill.design })
  }
}

fn first_bin_after(grains: Int) -> Mill {
  var mill = Mill.stocked(Design(35, 0.5))
  run_until_sacked(edit mill, grains)
  expect mill.bin.sacked.size == grains
  mill
}

test "the last sack of a bin is tied off, and the next harvest has sacks of its own" {
  set_time_limit(3m)
  var mill = Mill.stocked(Design(55, 0))
  run_until_empty(edit mill)
  mill.tie_off()
  words = "Sack 25 has 366 grains from 5 deliveries, with 253 of No. 6, oats. 112 are old."
  blend = Survey.of(mill).last_blend else panic("sacks have been closed")
  expect read_sack(mill, 25) == words
  expect blend.sack == 24 and blend.shares[0] == Share { delivery: 0, grains: 69 }

  grains = copy mill.bin.sack(24)
  mill.order(:durum)
  run_until_empty(edit mill)
  expect read_sack(mill, 25) == words and mill.bin.sack(24) == grains
  for number in 26..=29 {
    expect labels_in(mill, number) == List.filled(400, 6) and mill.bin.old_in_sack(number - 1) == 0
  }

  expect Survey.of(mill).sacked == 11_566
  expect read_sack(mill, 30) == "Sack 30 is empty." and not mill.bin.can_tie_off()
}

test "if the last sack of a bin isn't tied off, the next harvest goes in on top" {
  set_time_limit(3m)
  var mill = Mill.stocked(Design(55, 0))
  run_until_empty(edit mill)
  mill.order(:durum)
  run_until_empty(edit mill)
  expect labels_in(mill, 25).size == 400 and labels_in(mill, 25).count(label => label == 6) == 34
}

test "a sack that's tied off in a running mill stays as it is, and the next takes 400" {
  set_time_limit(3m)
  var mill = first_bin_after(6150)
  before = Survey.of(mill)
  mill.tie_off()
  words = "Sack 16 has 150 grains from 9 deliveries, with 88 of No. 8, teal barley. 32 are old."
  survey = Survey.of(mill)
  blend = survey.last_blend else panic("sacks have been closed")
  expect read_sack(mill, 16) == words and not mill.bin.can_tie_off()
  expect blend.sack == 15 and blend.shares[0] == Share { delivery: 0, grains: 1 }
  expect survey == Survey { ..before, last_blend: blend }
  expect share_text(survey.old_in_sacks, survey.sacked) == "8.5%"

  run_until_sacked(edit mill, 6550)
  expect mill.bin.sacked.size == 6550 and mill.bin.open_sack() == 17
  expect read_sack(mill, 16) == words and labels_in(mill, 17).size == 400
}

test "a sack that's tied off behind a shut outlet is carried on, and the hoist lifts a row" {
  set_time_limit(3m)
  var mill = first_bin_after(2100)
  shut = Settings { design: mill.design, is_open: false, wants_carts: true }
  for _ in 0..each(0, 200) { mill.step(shut) }
  mill.tie_off()
  for _ in 0..220 { mill.step(shut) }
  belt = mill.belt(F64(mill.flow.tick))
  expect [0, 3, 5, 6].map(sack => belt.place_of(sack))
    == [vec2(-135, 139.8), vec2(-67.5, 139.8), vec2(-22.5, 168), vec2(0, 168)]
  expect labels_in(mill, 6).size == 100 and read_sack(mill, 7) == "Sack 7 is empty."

  run_until_sacked(edit mill, 2500)
  expect mill.bin.sacked.size == 2500 and mill.bin.open_sack() == 7
  run_until_sacked(edit mill, 3300)
  expect mill.bin.ages.total > 0 and mill.bin.old_in_sack(5) == 0
}

test "if the first sack is tied off at 399, the 400th grain waits for the second" {
  var mill = first_bin_after(399)
  mill.tie_off()
  run_until_sacked(edit mill, 400)
  expect mill.bin.sack(0).size == 399 and mill.bin.sack(1)[0] == mill.bin.sacked[399]
  expect mill.belt(F64(mill.flow.tick)).lag() == 0
}

test "tying off an empty sack does nothing, even while the belt is moving" {
  var mill = first_bin_after(each(0, 400))
  mill.step(Settings { design: mill.design, is_open: false })
  before = copy mill
  mill.tie_off()
  now = F64(mill.flow.tick)
  expect mill.belt(now) == before.belt(now) and mill.bin.sack_starts == before.bin.sack_starts
}

test "short sacks don't hurry the stagnant share, which still waits for 1,200 grains" {
  set_time_limit(3m)
  var mill = Mill.stocked(Design(35, 0.5))
  for grains in [100, 200, 300, 400, 1190] {
    run_until_sacked(edit mill, grains)
    mill.tie_off()
    expect Survey.of(mill).stagnant == 0 and Survey.of(mill).stagnant_percent() is none
  }

  run_until_sacked(edit mill, 1200)
  expect Survey.of(mill).stagnant > 0 and Survey.of(mill).stagnant_percent() is not none
}

// The sixth and the tenth sacks set the hoist going, and it's still rising as the next one begins.
test "no sack jumps or runs into another, though each is tied off at its first grains" {
  set_time_limit(3m)
  var mill = Mill.stocked(Design(35, 0.5))
  while mill.bin.open_sack() < 36 {
    now = F64(mill.flow.tick)
    before = sacks.in_view(mill.belt(now), mill.bin)
    mill.tie_off()
    after = sacks.in_view(mill.belt(now), mill.bin)
    expect after.map(sack => (sack.number, sack.base, sack.unfolded))
      == before.map(sack => (sack.number, sack.base, sack.unfolded))
    for k, later in after {
      for earlier in after[..k] {
        apart = (later.base - earlier.base).abs()
        expect apart.x > 22 or apart.y > 28
      }
    }

    mill.step(Settings { design: mill.design })
    expect not mill.has_run_dry() and mill.flow.tick < 36 * 111
    expect not mill.bin.can_tie_off() or mill.belt(F64(mill.flow.tick)).lag() == 0
  }
}
