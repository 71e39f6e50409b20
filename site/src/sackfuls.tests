import ./design { Design }
import ./helpers { count_old_plainly, run_until_sacked }
import ./inspection
import ./mill { Settings }

test "every grain that has left is drawn once, in its own sack and color" {
  set_time_limit(2m)
  var mill = Mill.stocked(Design(35, 0.5))
  for _ in 0..each(600, 680, 700) { mill.step(Settings { design: mill.design }) }
  look = Look { tick: F64(mill.flow.tick), seconds: 0, marks_stagnant: true, followed: 1 }
  belt = mill.belt(look.tick)
  landed = settled(mill, belt, look).map(grain => unpack(grain, sacks.in_view(belt, mill.bin)))
  drawn = landed + falling(mill, belt, look)
  expect drawn.map(kernel => kernel.crop) == mill.bin.sacked.map(serial => mill.crop_of(serial))
  expect drawn.all(kernel => (kernel.shine == 1) == (kernel.crop == :maize))
  for k, kernel in landed {
    offset = kernel.at - belt.place_of(k / sack_size)
    expect offset.x.abs() < 8.1 and -16.3 < offset.y < -1
  }
}

test "when the first sacks are out of sight, the rest still show and name their own grain" {
  set_time_limit(3m)
  var mill = Mill.stocked(Design(35, 0.5))
  for _ in 0..11_000 {
    mill.step(Settings { design: mill.design, wants_carts: true })
  }

  for _ in 0..120 { mill.step(Settings { design: mill.design, is_open: false }) }
  look = Look { tick: F64(mill.flow.tick), seconds: 0, marks_stagnant: true, followed: none }
  belt = mill.belt(look.tick)
  (first, in_view) = (belt.first_in_view(), sacks.in_view(belt, mill.bin))
  expect first >= 8 and mill.crops.size > Crop.all.size and falling(mill, belt, look).is_empty()
  drawn = settled(mill, belt, look).map(grain => unpack(grain, in_view))
  expect drawn.size == mill.bin.sacked.size - first * 400
  for k, kernel in drawn {
    (serial, sack) = (mill.bin.sacked[first * 400 + k], in_view[k / 400])
    offset = kernel.at - sack.base
    expect sack.number == first + k / 400 + 1 and offset.x.abs() < 8.1 and -16.3 < offset.y < -1
    expect kernel.crop == mill.crops[mill.bin.labels[serial]]
  }

  was_old = count_old_plainly(mill.bin.sacked.map(serial => mill.bin.labels[serial]))
  for number in first..belt.open_sack {
    old_grains = was_old[number * 400..][..400].count(is_old => is_old)
    expect in_view[number - first].old_grains == old_grains
    labels = mill.bin.sacked[number * 400..][..400].map(serial => mill.bin.labels[serial])
    most = labels.map(label => labels.count(other => other == label)).max() else panic("it's full")
    largest = labels.filter(label => labels.count(other => other == label) == most)
    words = inspection.describe(mill, in_view[number - first].base - vec2(0, 10))
    expect largest.any(label => {
      words
        == "Sack {number + 1} has 400 grains from {Set.of(labels).size.with_noun("delivery", "deliveries")}, with {most} of No. {label + 1}, {mill.crops[label].label}. {old_grains} are old."
    })
  }
}

test "a short sack is drawn tied at once, with just its own grains, and only the next has a stream" {
  set_time_limit(2m)
  var mill = Mill.stocked(Design(35, 0.5))
  run_until_sacked(edit mill, 100)
  short = mill.bin.sacked.size
  mill.tie_off()
  for _ in 0..each(0, 100) { mill.step(Settings { design: mill.design }) }
  look = Look { tick: F64(mill.flow.tick), seconds: 0, marks_stagnant: true, followed: 1 }
  belt = mill.belt(look.tick)
  in_view = sacks.in_view(belt, mill.bin)
  expect in_view[0].tied == 1 and in_view[1].tied == 0

  landed = settled(mill, belt, look).map(grain => unpack(grain, in_view))
  stream = falling(mill, belt, look)
  expect stream.is_empty() == mill.bin.sack(1).is_empty() and stream.size < 14 * 3
  expect stream.all(kernel => kernel.at.x.abs() < 8.1 and 136 < kernel.at.y < 167)
  expect (landed + stream).map(kernel => kernel.crop)
    == mill.bin.sacked.map(serial => mill.crop_of(serial))
  expect (landed + stream).all(kernel => (kernel.shine == 1) == (kernel.crop == :maize))

  // A full sack is heaped 16 high.
  for k, kernel in landed {
    offset = kernel.at - belt.place_of(Int(k >= short))
    expect offset.x.abs() < 8.1 and -5.5 < offset.y < -1
  }
}
