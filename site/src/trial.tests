import ./book { Book }
import ./helpers { Touch, count_old_plainly, design_after, run_until_sacked }
import ./survey { share_text }

// Runs until the trial is over, and returns any entry.
fn finish_trial(edit trial: Trial, edit mill: Mill) -> Entry? {
  for _ in 0..20_000 {
    mill.step(trial.settings)
    entry = trial.watch(mill, copy trial.settings)
    if trial.progress != :running { return entry }
    expect entry is none and trial.sacks == mill.bin.sacked.size / 400
  }

  panic("the trial should be over by now")
}

fn try_bin(touches: [Touch]) -> Entry {
  (design, slope) = design_after(touches)
  var trial = Trial(design, slope), mill = Mill.stocked(design)
  entry = finish_trial(edit trial, edit mill) else panic("nothing disturbed it")
  was_old = count_old_plainly(mill.bin.sacked.map(serial => mill.bin.labels[serial]))
  expect was_old.size == 9600 and entry.old_grains == was_old.count(is_old => is_old)

  // The mill runs on, and nothing that's done to it now counts.
  trial.call_off()
  mill.step(trial.settings)
  expect trial.watch(mill, copy trial.settings) is none
  expect trial.progress == :finished and trial.sacks == 24
  entry
}

test "eight bins get their known figures, and the book ranks them by old grain and then by size" {
  set_time_limit(10m)
  bins: List<List<Touch>> = [
    [:slope(45), :roughness(0)], [], [:cone(30)], [:slope(64)], [:slope(55), :roughness(0)],
    [:slope(70), :roughness(0)], [:slope(70)], [:slope(64), :roughness(0)],
  ]

  var book = Book()
  for touches in bins { book.enter(try_bin(touches)) }
  rows = book.ranking().map(place => {
    entry = book.entries[place]
    bin = "{entry.slope} {entry.design.roughness_percent()} {entry.design.cone_notch()}"
    "{bin}: {entry.held}, {entry.old_grains} {share_text(entry.old_grains, 9600)}, {entry.stagnant_percent else -1}"
  })

  expect rows == [
    "64 0 0: 8428, 0 0.0%, 0",
    "70 0 0: 6803, 0 0.0%, 0",
    "70 50 0: 6803, 0 0.0%, 0",
    "55 0 0: 9966, 3 0.0%, 1",
    "64 50 0: 8428, 27 0.3%, 0",
    "35 50 30: 9704, 643 6.7%, 5",
    "35 50 0: 11754, 1129 11.8%, 50",
    "45 0 0: 11010, 1485 15.5%, 4",
  ]
}

test "a bin gets the same figures however it was asked for" {
  set_time_limit(5m)
  pairs: List<(List<Touch>, List<Touch>)> = [
    ([], [:cone(10), :drag_cone(150, 120), :cone(0)]),
    ([:slope(70), :cone(20)], [:slope(70), :cone(30)]),
  ]

  (these, those) = pairs[each(0..2)]
  (one, other) = (try_bin(these), try_bin(those))
  expect one.design != other.design and one == Entry { ..other, design: one.design }
}

test "a change to any setting calls a trial off, and undoing it doesn't help" {
  var trial = Trial(Design(35, 0.5), 35)
  settings = copy trial.settings
  changes = [
    Settings { ..settings, is_open: false },
    Settings { ..settings, wants_carts: false },
    Settings { ..settings, hand: 0 },
    Settings { ..settings, design: Design(35, 0.51) },
  ]

  trial.heed(settings)
  expect trial.progress == :running
  trial.heed(changes[each(0..4)])
  trial.heed(settings)
  expect trial.watch(Mill.empty(settings.design), settings) is none
    and trial.progress == :called_off
}

test "a short sack calls a trial off, even if it's the 24th" {
  set_time_limit(3m)
  var trial = Trial(Design(35, 0.5), 35), mill = Mill.stocked(Design(35, 0.5))
  run_until_sacked(edit mill, each(1, 9590))
  expect trial.watch(mill, copy trial.settings) is none and trial.progress == :running
  mill.tie_off()
  expect finish_trial(edit trial, edit mill) is none and trial.progress == :called_off
}

// No bin is known that runs dry while carts come, so this one is quietly kept from having any.
test "a trial is called off at the tick that the outlet runs dry" {
  set_time_limit(3m)
  design = Design(5, 1)
  var trial = Trial(design, 5), mill = Mill.empty(design)
  mill.order(:oats)
  for _ in 0..2000 {
    mill.step(Settings { design })
    expect trial.watch(mill, copy trial.settings) is none
    expect (trial.progress == :called_off) == mill.has_run_dry()
  }

  expect mill.has_run_dry()
}
