// The page: it runs the mill, and draws it on each frame.
import browser
import gpu
import graphics
import ./design { Design }
import ./mill { Mill, Settings }
import ./scene

const ticks_a_second = 90.0

// A hidden tab gets no frames, so no more than this much time is made up in one.
const longest_frame = 0.1

var screen: HTMLCanvasElement? = none
var has_gpu: Bool? = none

// A browser may take its GPU away, as after a long sleep, and then have none for a while.
task find_gpu {
  loop {
    @has_gpu = await gpu.start()
    if @has_gpu == true {
      await gpu.lost()
      @has_gpu = none
    }

    await sleep(2s)
  }
}

// Nothing is kept on the GPU between frames, so the mill goes on if that's lost.
task play {
  settings = Settings { design: Design(35, 0.5), wants_carts: true }
  var mill = Mill.stocked(settings.design)
  var last_frame = await Window.next_frame(), unspent = 0.0
  loop {
    now = await Window.next_frame()
    unspent += min((now - last_frame) / 1000.0, longest_frame) * ticks_a_second
    last_frame = now
    while unspent >= 1.0 {
      mill.step(settings)
      unspent -= 1.0
    }

    if @has_gpu == true and @screen is some(canvas) {
      graphics.resize_to_display(canvas)
      scene.draw(canvas, mill, F64(mill.flow.tick) + unspent, F32(now / 1000.0))
    }
  }
}

view Page() {
  <main>
    <canvas
      role="img"
      aria-label="A grain bin, cut open to show its layers of colored grain."
      on.mount={@screen = element}
    ></canvas>
    if @has_gpu == false { <p>"This page needs WebGPU."</p> }
  </main>
}
