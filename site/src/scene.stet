// Draws a frame, from back to front.
import browser
import gpu
import graphics { Frame, RenderPass }
import shading { Vec2, black, transparent }
import ./design { Design }
import ./kernels { Kernel }
import ./lens { Lens }
import ./machinery
import ./mill { Mill }
import ./miller { Pose }
import ./props { Piece }
import ./room
import ./sackfuls { Packed }
import ./sacks { Sack }
import ./stage { Look, Stage }
import ./walls

// All that's in one frame. It's gathered once, though the lens has it drawn twice.
pub type Scene {
  design: Design,
  grain: gpu.Buffer<Kernel>,
  gaps: gpu.Buffer<Vec2>,
  sacks: gpu.Buffer<Sack>,
  sacked_grain: gpu.Buffer<Packed>,
  behind: gpu.Buffer<Piece>,
  in_front: gpu.Buffer<Piece>,
}

pub fn Scene.show(self, canvas: HTMLCanvasElement, seconds: F32, held_lens: Lens?) {
  var frame = Frame.new(canvas)
  stage = Stage(F32(frame.width), F32(frame.height), seconds)
  glass = held_lens else {
    frame.render_to_screen(black, (edit pass) => @draw(edit pass, stage))
    return
  }

  width = lens.width_on(stage)
  close_up = frame.render_to_texture(width, width, transparent, (edit pass) => {
    @draw(edit pass, glass.magnify(stage))
  })

  frame.render_to_screen(black, (edit pass) => {
    @draw(edit pass, stage)
    glass.draw(edit pass, stage, close_up)
  })
}

// `wanted` is the design that the walls are on their way to.
pub fn Scene.of(mill: Mill, wanted: Design, pose: Pose, look: Look) -> Scene {
  belt = mill.belt(look.tick)
  var grain = kernels.in_bin(mill, look)
  grain.append(sackfuls.falling(mill, belt, look))
  var in_front = machinery.conveyor(belt) + machinery.gate(mill.gate) + machinery.hanging_cart(mill)
  in_front.append(miller.pieces(pose, mill.gate, look.seconds))
  if wanted != mill.design { in_front.append(walls.chalk_lines(wanted)) }
  Scene {
    design: mill.design,
    grain: gpu.Buffer.of(grain),
    gaps: gpu.Buffer.of(kernels.rising_gaps(mill, look.tick)),
    sacks: gpu.Buffer.of(sacks.in_view(belt, mill.bin)),
    sacked_grain: gpu.Buffer.of(sackfuls.settled(mill, belt, look)),
    behind: gpu.Buffer.of(
      machinery.waiting_orders(mill.waiting)
        + machinery.frame(mill.design)
        + machinery.rack(belt)
        + machinery.rail()
    ),
    in_front: gpu.Buffer.of(in_front),
  }
}

fn Scene.draw(self, edit pass: RenderPass, stage: Stage) {
  pass.camera = stage.camera
  room.draw_wall(edit pass, stage)
  room.draw_dust(edit pass, stage)
  props.draw(edit pass, stage, @behind)
  walls.draw(edit pass, stage, @design)
  sacks.draw_insides(edit pass, stage, @sacks)
  sackfuls.draw(edit pass, stage, @sacked_grain, @sacks)
  kernels.draw(edit pass, stage, @grain)
  kernels.draw_gaps(edit pass, stage, @gaps)
  sacks.draw_cloth(edit pass, stage, @sacks)
  sacks.draw_tags(edit pass, stage, @sacks)
  props.draw(edit pass, stage, @in_front)
  room.draw_floor_and_ceiling(edit pass, stage)
}
