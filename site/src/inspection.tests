import shading { vec2 }
import ./design { Design }
import ./helpers { run_until_sacked, watch_for_stillness }
import ./lattice { center_of }
import ./mill { Settings }

test "a grain and a sack are described by their deliveries" {
  set_time_limit(2m)
  var mill = Mill.stocked(Design(35, 0.5))
  expect describe(mill, vec2(0, 160)) == "Sack 1 is empty." and describe(mill, vec2(0, 10)) is none
  expect describe(mill, vec2(-40, 67))?.ends_with(" came in delivery No. 4, green spelt.") == true
  for _ in 0..900 { mill.step(Settings { design: mill.design }) }
  expect describe(mill, vec2(-40, 67))?.ends_with("No. 4, green spelt. It's stagnant.") == true
  red = mill.bin.sack(0).count(serial => mill.bin.labels[serial] == 0)
  expect describe(mill, vec2(-67, 160))
    == "Sack 1 has 400 grains from 2 deliveries, with {red} of No. 1, red wheat. None is old."
  expect describe(mill, vec2(-90, 160)) is none
}

test "the lens names every grain, and calls just those stagnant that were seen to lie still" {
  set_time_limit(2m)
  var mill = Mill.stocked(Design(35, 0.5))
  lay_still = watch_for_stillness(edit mill, 900)
  expect mill.has_run_enough()
  expect 2000 < lay_still.count(is_still => is_still) < mill.bin.grain_count() - 2000
  for cell, content in mill.bin.contents {
    words = describe(mill, center_of(cell))
    if content is :grain(serial) {
      delivery = mill.bin.labels[serial]
      crop = ["red wheat", "maize", "blue corn", "green spelt", "purple rye", "oats"][delivery]
      name = "Grain {(serial + 1).with_commas()} came in delivery No. {delivery + 1}, {crop}."
      expect words == if lay_still[cell] { "{name} It's stagnant." } else { name }
    } else {
      expect words is none
    }
  }
}

test "the lens ends with a sack's count of old grain, even while the sack is filling" {
  set_time_limit(3m)
  var mill = Mill.stocked(Design(35, 0.5))
  while mill.bin.ages.total == 0 { run_until_sacked(edit mill, mill.bin.sacked.size + 1) }
  expect describe(mill, vec2(0, 160))?.ends_with(". 1 is old.") == true

  run_until_sacked(edit mill, 6400)
  belt = mill.belt(F64(mill.flow.tick))
  endings = List.filled(5, "None is old.") + ["2 are old.", "21 are old."]
  for sack, ending in endings {
    expect describe(mill, belt.place_of(sack) - vec2(0, 10))?.ends_with(". {ending}") == true
  }

  expect describe(mill, belt.place_of(15) - vec2(0, 10))?.ends_with(". 80 are old.") == true
}
