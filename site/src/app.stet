// The page: it runs the mill, and draws it on each frame.
import browser
import gpu
import graphics
import ./bin { Bin }
import ./book { Book }
import ./controls
import ./inspection
import ./mill { Mill }
import ./miller { Pose }
import ./opinion { Opinion }
import ./orders { Order }
import ./panel { Panel }
import ./pointer
import ./scene { Scene }
import ./stage { Look, Stage }
import ./survey { Survey }

// Grain comes and goes only in a step of the mill, which has the claims about that, or as a new bin
// is stocked. So nothing that's added later can go round the shut outlet, or pour in the middle.
claim never uses Bin.release except [Mill.step]
claim never uses Bin.pour except [Mill.step, Mill.stocked]

// No sack is closed short unless the person orders it.
claim never uses Bin.tie_off except [Mill.tie_off]
claim never uses Mill.tie_off except [carry_out]

// The book changes only as a trial ends, or as the person strikes one out.
claim never uses Book.enter except [controls.watch_trial]
claim never uses Book.strike_out except [controls.strike_out]

// A hidden tab gets no frames, so no more than this much time is made up in one.
const longest_frame = 0.1

// The ledger is brought up to date this often, in milliseconds, which is slow enough to read.
const survey_interval = 250.0

var latest = Survey {}
var inspected: Text? = none
var camera = Stage(1, 1).camera
var screen: HTMLCanvasElement? = none
var has_gpu: Bool? = none

live verdict = Opinion.of(@latest, controls.settings)

// A browser may take its GPU away, as after a long sleep, and then have none for a while.
task find_gpu {
  loop {
    @has_gpu = await gpu.start()
    if @has_gpu == true {
      await gpu.lost()
      @has_gpu = none
    }

    await sleep(2s)
  }
}

// Nothing is kept on the GPU between frames, so the mill goes on if that's lost.
task play {
  var mill = Mill.stocked(controls.settings.design), pose = Pose {}
  var last_frame = await Window.next_frame(), last_survey = -survey_interval, unspent = 0.0
  loop {
    now = await Window.next_frame()
    seconds = min((now - last_frame) / 1000.0, longest_frame)
    last_frame = now
    for order in orders.take_pending() { carry_out(edit mill, order) }
    unspent += seconds * controls.speed.ticks_a_second
    while unspent >= 1.0 {
      mill.step(controls.settings)
      controls.watch_trial(mill)
      unspent -= 1.0
    }

    orders.echo(mill)

    // The miller mustn't call the outlet dry while grain is seen to fall, so that news can't wait.
    if now - last_survey >= survey_interval or mill.has_run_dry() != @latest.has_run_dry {
      take_stock(mill)
      last_survey = now
    }

    pose.ease_toward(@verdict.mood, F32(seconds))
    draw(mill, pose, F64(mill.flow.tick) + unspent, F32(now / 1000.0))
  }
}

fn draw(mill: Mill, pose: Pose, tick: F64, seconds: F32) {
  canvas = @screen else return
  graphics.resize_to_display(canvas)
  @camera = Stage(F32(canvas.width), F32(canvas.height)).camera
  if @has_gpu != true { return }
  look = Look {
    tick,
    seconds,
    marks_stagnant: controls.marks_stagnant,
    followed: controls.followed,
  }

  Scene.of(mill, controls.settings.design, pose, look)
    .show(canvas, seconds, pointer.lens_over(mill.bin))
}

fn take_stock(mill: Mill) {
  @latest = Survey.of(mill)
  @inspected = if pointer.lens_over(mill.bin) is some(lens) {
    inspection.describe(mill, lens.subject)
  } else {
    none
  }

  // A delivery that's out of sight loses its row, and with it the button that would put it back.
  if not @latest.stocks.any(stock => controls.followed == stock.delivery) {
    controls.stop_following()
  }
}

fn carry_out(edit mill: Mill, order: Order) {
  // Only starting again throws the bin away.
  claim if order is :deliver(_) | :tie_off { Bin.new never called }
  claim if order is not :tie_off { Mill.tie_off never called }

  match order {
    :deliver(crop) => mill.order(crop)
    :tie_off => mill.tie_off()
    :start_stocked => mill = Mill.stocked(controls.settings.design)
    :start_empty => mill = Mill.empty(controls.settings.design)
  }
}

view Page() {
  <main class="dark">
    <div class="picture">
      <canvas
        role="img"
        aria-label="A grain bin, cut open to show its layers of colored grain, and the sacks that it fills."
        style.cursor={pointer.target.cursor}
        on.mount={@screen = element}
        on.pointerdown={pointer.press(event)}
        on.pointermove={pointer.move(event)}
        on.pointerup={pointer.release(event)}
        on.pointercancel={pointer.leave(event)}
        on.pointerleave={pointer.leave(event)}
      ></canvas>
      <Remark/>
      <p class="hint">{@inspected else pointer.target.hint}</p>
      if @has_gpu == false { <p class="alert">"This page needs WebGPU."</p> }
    </div>
    <Panel survey={@latest}/>
  </main>
}

// The miller's words, in a bubble over his head.
view Remark() {
  corner = (miller.bubble_corner - @camera.top_left) / @camera.size * 100

  <p
    class="remark"
    style.left="{corner.x}%"
    style.bottom="{100 - corner.y}%"
    style.width="{miller.bubble_width / @camera.size.x * 100}%"
  >
    {@verdict.words}
  </p>
}
