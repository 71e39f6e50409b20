import ./design { Design }
import ./helpers { watch_for_stillness }

test "each grain is drawn at its cell, and hatched just if it was seen to lie still" {
  set_time_limit(2m)
  var mill = Mill.stocked(Design(35, 0.5))
  lay_still = watch_for_stillness(edit mill, 900)
  cells = List.filled_by(cell_count, cell => cell).filter(cell => mill.bin.has_grain(cell))
  for marks_stagnant in [true, false] {
    // By this tick, every grain has finished gliding.
    look = Look { tick: F64(mill.flow.tick + 20), seconds: 0, marks_stagnant, followed: none }
    drawn = in_bin(mill, look)
    expect drawn.map(kernel => kernel.at) == cells.map(cell => center_of(cell))
    expect drawn.map(kernel => kernel.dust > 0)
      == cells.map(cell => marks_stagnant and lay_still[cell])
  }
}
