// The rule of the cone's slider: moving it up never narrows the cone, and coming back to a notch
// gives the cone that it had there.
//
// Each notch asks for one more unit of radius. But a larger cone has to stand further from the wall
// and the rim, where there may be less room for it. Then the cone stays as it is, and the notches
// that it couldn't use are spare. So a design has three sizes, of which each may be less than the
// last:
// - `cone_notch()` is where the slider stands.
// - `cone.radius` is that less the spare notches, and is the size that the cone was placed for.
// - `fitted_cone().radius` is as much of that as the walls leave room for.
part of design

pub const highest_cone_notch = 30

pub fn Design.cone_notch(self) -> Int {
  (@cone.radius + F32(@spare_notches)).round().to_int_clamped()
}

// Every notch is worked out from `start`, which is the design as it was before the slider was first
// moved. A new slider goes by whatever design it's next used on.
pub type ConeSlider { start: Design? = none }

pub fn ConeSlider.new() -> ConeSlider { ConeSlider {} }

// Below the notch that it started at, the cone shrinks where it stands. Above that, it may grow.
pub fn ConeSlider.slide(edit self, edit design: Design, notch: Int) {
  start = copy (@start else design)
  design.cone = Cone { ..start.cone, radius: min(start.cone.radius, F32(notch)) }
  design.spare_notches = notch - design.cone.radius.to_int_clamped()
  design.grow_cone(notch - start.cone_notch())
  @start = start
}

// Changes the walls or moves the cone. If that makes room, the cone grows into its spare notches.
// The slider then starts afresh from there.
pub fn ConeSlider.reshape(edit self, edit design: Design, change: fn(edit Design)) {
  change(edit design)
  design.grow_cone(design.spare_notches)
  @start = none
}

// Tries the cone at each of its top few spare notches, and takes whichever leaves it widest.
fn Design.grow_cone(edit self, notches: Int) {
  (base, top) = (copy @cone.base, @cone_notch())
  for notch in top - notches + 1..=top {
    var grown = Design { ..self, spare_notches: top - notch }
    grown.set_cone(base, F32(notch))
    if grown.fitted_cone().radius >= @fitted_cone().radius { self = grown }
  }
}
