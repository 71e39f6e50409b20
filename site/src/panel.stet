// The controls beside the picture.
import icons { Icon }
import widgets/tooltips { Tooltips }
import ./controls { Speed }
import ./crops { Crop }
import ./design { flattest_slope, highest_cone_notch, steepest_slope }
import ./ledger { Ledger }
import ./orders
import ./survey { Survey }
import ./swatch { Swatch }
import ./trial_panel { TrialPanel }

table wall_name(roughness_percent: Int) -> Str {
  0..=19  => "steel"
  20..=39 => "planed pine"
  40..=69 => "sawn boards"
  else    => "split logs"
}

fn cone_reading(notch: Int, width: Int) -> Text {
  if notch == 0 { return "none" }
  if width == 0 { "no room" } else { "{width.with_noun("grain", "grains")} wide" }
}

// A button that can't be used is only marked so, since `disabled` would take the keyboard's focus
// from it. It still gets presses, which the controls ignore.
pub view Panel(survey: Survey) {
  <aside>
    <hgroup>
      <h1>"First In, Last Out"</h1>
      <p>"Why does old grain keep turning up in new flour?"</p>
    </hgroup>
    <Running/>
    <Building/>
    <TrialPanel/>
    <Delivering/>
    <Ledger survey={survey}/>
    <Tooltips/>
  </aside>
}

view Running() {
  <section aria-label="Running the mill">
    <div class="pair">
      <button class="primary" on.click={controls.toggle_outlet()}>
        if controls.settings.is_open { "Shut the outlet" } else { "Open the outlet" }
      </button>
      <button
        aria-label="Start again, full"
        data-tip="Start again, full"
        on.click={controls.start_stocked()}
      >
        <Icon name={icons.rotate_ccw}/>"Full"
      </button>
      <button
        aria-label="Start again, empty"
        data-tip="Start again, empty"
        on.click={controls.start_empty()}
      >
        <Icon name={icons.rotate_ccw}/>"Empty"
      </button>
    </div>
    <div class="tying">
      <button aria-disabled={not orders.can_tie_off} on.click={controls.tie_off()}>
        "Tie off the sack"
      </button>
      <div class="segmented" role="group" aria-label="Speed">
        for speed in Speed.all {
          <button aria-pressed={controls.speed == speed} on.click={controls.set_speed(speed)}>
            {speed.label}
          </button>
        }
      </div>
    </div>
  </section>
}

view Building() {
  <section aria-label="The bin">
    <Slider
      label="Hopper"
      reading={if controls.is_hand_drawn { "drawn by hand" } else { "{controls.slope}°" }}
      amount={controls.slope}
      least={flattest_slope}
      most={steepest_slope}
      on.slide={controls.set_slope(value)}
    />
    <Slider
      label="Roughness"
      reading={wall_name(controls.roughness_percent)}
      amount={controls.roughness_percent}
      least={0}
      most={100}
      on.slide={controls.set_roughness(value)}
    />
    <Slider
      label="Cone"
      reading={cone_reading(controls.cone_notch, controls.fitted_cone_width)}
      amount={controls.cone_notch}
      least={0}
      most={highest_cone_notch}
      on.slide={controls.slide_cone(value)}
    />
  </section>
}

view Slider(label: Str, reading: Str, amount: Int, least: Int, most: Int, on.slide: Int) {
  <label class="slider">
    {label}
    <input
      type="range"
      aria-label={label}
      aria-valuetext={reading}
      min={least}
      max={most}
      value={amount}
      on.input={on.slide(value)}
    />
    <span class="muted">{reading}</span>
  </label>
}

view Delivering() {
  <section aria-label="Deliveries">
    <div class="crops" role="group" aria-label="Order a delivery">
      "Deliver"
      for crop in Crop.all {
        <button
          class="plain"
          aria-label="Deliver {crop.label}"
          data-tip="Deliver {crop.label}"
          aria-disabled={not orders.can_deliver}
          on.click={controls.deliver(crop)}
        >
          <Swatch crop={crop}/>
        </button>
      }
      <span class="muted waiting" role="status">
        if orders.waiting > 0 { "{orders.waiting} waiting" }
      </span>
    </div>
    <div class="switches">
      <label>
        <input
          type="checkbox"
          role="switch"
          checked={controls.settings.wants_carts}
          on.change={controls.set_wants_carts(checked)}
        />
        "Carts keep coming"
      </label>
      <label>
        <input
          type="checkbox"
          role="switch"
          checked={controls.marks_stagnant}
          on.change={controls.set_marks_stagnant(checked)}
        />
        "Hatch stagnant"
      </label>
    </div>
  </section>
}
