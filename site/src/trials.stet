// The part of the panel for trying a bin.
import ./book { trial_sacks }
import ./controls

pub view Trials() {
  <section aria-label="Trials">
    <div class="trying">
      <button disabled={not controls.can_try} on.click={controls.start_trial()}>
        "Try this bin"
      </button>
      <div role="status">
        if controls.trial is some(trial) {
          <p class="trial">
            if trial.progress == :called_off {
              "Trial called off."
            } else {
              "Trial: {trial.sacks} of {trial_sacks} sacks"
            }
          </p>
        }
        if not controls.can_try {
          <p class="book-full">"The book is full. Strike out a trial first."</p>
        }
      </div>
    </div>
  </section>
}
