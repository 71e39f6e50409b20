import shading { vec2 }
import ./fitter

// The share of a row's flow that passes to the left of x.
fn share_left_of(design: Design, x: F32, y: F32) -> F32 {
  var bin = Bin()
  expect fitter.fit(edit bin, fitter.blueprint(design))
  Lanes(bin, design).shares[lattice.cell_at(vec2(x, y)) else panic("it's in the bin")]
}

test "steep steel walls share the flow evenly, and a flat floor keeps it in the middle" {
  expect (share_left_of(Design(62, 0), -24, 15) - 0.25).abs() < 0.02
  expect share_left_of(Design(5, 0), -24, 15) < 0.02
}

test "a cone in the middle sends half of the flow to each side, however wide and low it is" {
  var design = Design(each(5.0, 35.0, 60.0), 0.5)
  design.set_cone(vec2(0, each(70.0, 110.0, 140.0)), each(3.0, 15.0, 30.0))
  expect (share_left_of(design, 0.5, 3) - 0.5).abs() < 0.02
}
