import ./design { Design }
import ./mill { Settings }

test "every grain that has left is drawn once, in its own sack and color" {
  set_time_limit(2m)
  var mill = Mill.stocked(Design(35, 0.5))
  for _ in 0..each(600, 680, 700) { mill.step(Settings { design: mill.design }) }
  look = Look { tick: F64(mill.flow.tick), seconds: 0, marks_stagnant: true, followed: 1 }
  belt = mill.belt(look.tick)
  landed = settled(mill, belt, look).map(grain => unpack(grain, sacks.in_view(belt)))
  drawn = landed + falling(mill, belt, look)
  expect drawn.map(kernel => kernel.crop) == mill.bin.sacked.map(serial => mill.crop_of(serial))
  expect drawn.all(kernel => (kernel.shine == 1) == (kernel.crop == :maize))
  for k, kernel in landed {
    offset = kernel.at - belt.place_of(k / sack_size)
    expect offset.x.abs() < 8.1 and -16.3 < offset.y < -1
  }
}
