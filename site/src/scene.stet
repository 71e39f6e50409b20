// Draws a frame, from back to front.
import browser
import gpu
import graphics { Frame }
import shading { black }
import ./kernels
import ./mill { Mill }
import ./room
import ./stage { Stage }
import ./walls

// `now` is the mill's tick, with a fraction for the time since.
pub fn draw(canvas: HTMLCanvasElement, mill: Mill, now: F64, seconds: F32) {
  frame = Frame.new(canvas)
  stage = Stage(F32(frame.width), F32(frame.height), seconds)
  grain = gpu.Buffer.of(kernels.in_bin(mill, now))
  gaps = gpu.Buffer.of(kernels.rising_gaps(mill, now))
  frame.render_to_screen(black, (edit pass) => {
    pass.camera = stage.camera
    pass.fill(pixel => room.color_at(stage, pixel.position_2d()))
    walls.draw_inside(edit pass, stage, mill.design)
    kernels.draw(edit pass, stage, grain)
    kernels.draw_gaps(edit pass, stage, gaps)
    walls.draw_walls(edit pass, stage, mill.design)
  })
}
