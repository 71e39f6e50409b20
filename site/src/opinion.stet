// What the miller makes of it all.
import ./design { Design }
import ./mill { Settings }
import ./survey { Survey }

pub type Mood = watching | puzzled | pleased

pub data Opinion { mood: Mood, words: Text }

pub fn Opinion.of(survey: Survey, settings: Settings) -> Opinion {
  // He says that the outlet has run dry just when it has, whatever else he might have said.
  spec should_flow = survey.in_bin != 0 and not survey.is_cramped and settings.is_open
  spec is_dry = should_flow and survey.has_run_dry
  claim result.words.starts_with("The outlet's run dry") == is_dry
  claim if is_dry { result.mood == :puzzled }

  // He passes no other verdict on a bin that he hasn't seen running.
  spec can_judge = should_flow and survey.has_run_enough and not is_dry
  claim is_dry or can_judge or result.mood == :watching

  // New grain can't be stagnant yet, so filling a bad bin mustn't be a way to please him.
  claim (result.mood == :pleased)
    == (can_judge
      and 100 * survey.stagnant <= 2 * survey.in_bin
      and 2 * survey.too_new <= survey.in_bin)

  if survey.in_bin == 0 {
    return watching("An empty bin. Hold above it to pour, or order a delivery.")
  }

  if survey.is_cramped {
    return watching("It's too full for those walls. They'll follow as it drains.")
  }

  if not settings.is_open {
    return watching("Nothing will move until I open the outlet.")
  }

  if survey.has_run_dry {
    grains = survey.in_bin.with_noun("grain", "grains")
    return Opinion {
      mood: :puzzled,
      words: "The outlet's run dry, with {grains} left behind. {idea(settings.design)}",
    }
  }

  percent =
    survey.stagnant_percent() else return watching("Now, let's see which grain comes out first.")

  is_mostly_new = 2 * survey.too_new > survey.in_bin

  // The percentage is rounded, so it would let nearly 2.5% pass.
  if 100 * survey.stagnant <= 2 * survey.in_bin and not is_mostly_new {
    return Opinion { mood: :pleased, words: "It's all on the move. No more stale corners!" }
  }

  if percent <= 20 {
    if is_mostly_new { return watching("Most of this grain is too new to judge.") }
    return watching("Most of it's moving, but {percent}% still clings on.")
  }

  stuck =
    survey.stocks.first_where(stock => stock.stagnant > 0) else panic("some grain is stagnant")
  Opinion {
    mood: :puzzled,
    words: "There's {survey.crops[stuck.delivery].label} from delivery {stuck.delivery + 1} stuck in there! {idea(settings.design)}",
  }
}

fn watching(words: Str) -> Opinion { Opinion { mood: :watching, words } }

fn idea(design: Design) -> Str {
  if design.roughness > 0.55 { return "Are my walls too rough?" }
  if design.cone.radius == 0 {
    "Would steeper walls shift it, or a cone?"
  } else if design.fitted_cone().radius < F32(design.cone_notch()) - 0.5 {
    "There's no room for a wider cone. Should I move it?"
  } else {
    "A wider cone, or steeper walls?"
  }
}
