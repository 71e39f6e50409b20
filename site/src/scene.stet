// Draws a frame, from back to front.
import browser
import gpu
import graphics { Frame }
import shading { black }
import ./design { Design }
import ./kernels
import ./machinery
import ./mill { Mill }
import ./props
import ./room
import ./sacks
import ./stage { Look, Stage }
import ./walls

// `wanted` is the design that the walls are on their way to.
pub fn draw(canvas: HTMLCanvasElement, mill: Mill, wanted: Design, look: Look) {
  frame = Frame.new(canvas)
  stage = Stage(F32(frame.width), F32(frame.height), look.seconds)
  belt = mill.belt(look.tick)
  var grain = kernels.in_bin(mill, look)
  sacks.add_kernels(edit grain, mill, belt, look)
  gaps = gpu.Buffer.of(kernels.rising_gaps(mill, look.tick))
  shown_sacks = gpu.Buffer.of(sacks.in_view(belt))
  frame.render_to_screen(black, (edit pass) => {
    pass.camera = stage.camera
    room.draw_wall(edit pass, stage)
    props.draw(
      edit pass,
      stage,
      machinery.frame(mill.design) + machinery.rack(belt) + machinery.rail(),
    )
    walls.draw_inside(edit pass, stage, mill.design)
    sacks.draw_insides(edit pass, stage, shown_sacks)
    kernels.draw(edit pass, stage, gpu.Buffer.of(grain))
    kernels.draw_gaps(edit pass, stage, gaps)
    sacks.draw_cloth(edit pass, stage, shown_sacks)
    walls.draw_walls(edit pass, stage, mill.design)
    props.draw(
      edit pass,
      stage,
      machinery.conveyor(belt) + machinery.gate(mill.gate) + machinery.hanging_cart(mill),
    )
    if wanted != mill.design { props.draw(edit pass, stage, walls.chalk_lines(wanted)) }
    room.draw_floor_and_ceiling(edit pass, stage)
  })
}
