// A trial: one bin, started full and left alone until 24 sacks have filled.
import ./bin { count_old }
import ./book { Entry, trial_sacks }
import ./design { Design }
import ./mill { Mill, Settings }
import ./survey { Survey }

pub type Progress = running | called_off | finished

// `settings` are what the mill has to be left at, and `sacks` is how many it has filled.
pub type Trial {
  pub readonly settings: Settings,
  pub readonly progress: Progress = :running,
  pub readonly sacks: Size = 0,
  slope: Int,
}
  claim @settings.is_open and @settings.wants_carts and @settings.hand is none
  claim every method { identical(@settings, old @settings) and @slope == old @slope }
  // Once it's over, nothing brings it back, or takes back its result.
  claim every method { old @progress == :running or identical(self, old self) }

// `slope` is where the hopper's slider stands.
pub fn Trial.new(design: Design, slope: Int) -> Trial {
  Trial { settings: Settings { design, is_open: true, wants_carts: true, hand: none }, slope }
}

pub fn Trial.call_off(edit self) {
  claim if old @progress == :running { @progress == :called_off }

  if @progress == :running { @progress = :called_off }
}

// It's told of each change as that's made, since one that's undone in a pause reaches no tick.
pub fn Trial.heed(edit self, settings: Settings) {
  claim (@progress == :running) == (old @progress == :running and settings == @settings)

  if settings != @settings { @call_off() }
}

// Looks at the mill after a tick, in which it had these settings. The last tick gives an entry.
pub fn Trial.watch(edit self, mill: Mill, settings: Settings) -> Entry? {
  spec is_on = old @progress == :running
    and settings == old @settings
    and not mill.has_run_dry()
    and not mill.bin.has_short_sack()
  claim (result is not none) == (is_on and mill.bin.sacked.size >= 9600)
  claim (@progress == :running) == (is_on and result is none)
  claim if old @progress == :running { (@progress == :finished) == (result is not none) }
  claim if is_on { @sacks == mill.bin.sacked.size / 400 }
  claim if result is some(entry) {
    identical(entry.design, @settings.design)
      and entry.slope == @slope
      and entry.held == mill.started_with
      and entry.old_grains == count_old(mill.bin, 0, mill.bin.sacked.size)
  }

  @heed(settings)
  if mill.has_run_dry() or mill.bin.has_short_sack() { @call_off() }
  if @progress != :running { return none }
  @sacks = mill.bin.open_sack()
  if @sacks < trial_sacks { return none }

  @progress = :finished
  survey = Survey.of(mill)
  Entry {
    design: @settings.design,
    slope: @slope,
    held: mill.started_with,
    old_grains: survey.old_in_sacks,
    stagnant_percent: survey.stagnant_percent(),
  }
}
