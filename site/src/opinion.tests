import random
import shading { vec2 }
import ./crops { Crop }
import ./helpers { design_after }
import ./mill { Mill }
import ./survey { Stock }

fn survey_with(stagnant: Int) -> Survey {
  Survey {
    crops: [:oats, :maize],
    stocks: [Stock { delivery: 0, in_bin: 10 }, Stock { delivery: 1, in_bin: 90, stagnant }],
    in_bin: 100,
    stagnant,
    has_run_enough: true,
  }
}

test "the miller is pleased only when he has seen nearly all of it move" {
  settings = Settings { design: Design(35, 0.5) }
  expect [0, 2, 3, 20, 21].map(stagnant => Opinion.of(survey_with(stagnant), settings).mood)
    == [:pleased, :pleased, :watching, :watching, :puzzled]
  expect Opinion.of(Survey { ..survey_with(0), has_run_enough: false }, settings).mood == :watching
  expect Opinion.of(survey_with(0), Settings { ..settings, is_open: false }).mood == :watching
}

test "one stagnant grain over 2% is too many for the miller, though it's rounded to 2%" {
  settings = Settings { design: Design(35, 0.5) }
  expect Opinion.of(Survey { ..survey_with(200), in_bin: 10_000 }, settings).mood == :pleased
  expect Opinion.of(Survey { ..survey_with(201), in_bin: 10_000 }, settings)
    == watching("Most of it's moving, but 2% still clings on.")
}

test "the miller gives no figure for a bin that's empty, cramped, shut or barely tried" {
  (survey, settings) = (survey_with(10), Settings { design: Design(35, 0.5) })
  expect Opinion.of(survey, settings).words == "Most of it's moving, but 10% still clings on."
  expect Opinion.of(Survey { has_run_enough: true }, settings).words
    == "An empty bin. Hold above it to pour, or order a delivery."
  expect Opinion.of(Survey { ..survey, is_cramped: true }, settings).words
    == "It's too full for those walls. They'll follow as it drains."
  expect Opinion.of(survey, Settings { ..settings, is_open: false }).words
    == "Nothing will move until I open the outlet."
  expect Opinion.of(Survey { ..survey, has_run_enough: false }, settings).words
    == "Now, let's see which grain comes out first."
}

test "the miller names the oldest delivery that's stuck, and blames rough walls first" {
  expect Opinion.of(survey_with(50), Settings { design: Design(35, 0.9) }).words
    == "There's maize from delivery 2 stuck in there! Are my walls too rough?"
}

test "the miller isn't pleased with the first bin just because it's been emptied and refilled" {
  set_time_limit(2m)
  settings = Settings { design: Design(35, 0.5) }
  var mill = Mill.empty(settings.design)
  mill.order(:oats)
  for _ in 0..2000 { mill.step(settings) }
  expect mill.bin.grain_count() == 0 and mill.has_run_enough()
  for crop in [Crop.maize, :durum, :red_wheat] { mill.order(crop) }
  for _ in 0..2200 { mill.step(Settings { ..settings, is_open: false }) }
  mill.step(settings)
  expect Opinion.of(Survey.of(mill), settings).mood == :watching

  // Nothing is changed, and it's as stale as ever.
  for _ in 0..1000 { mill.step(settings) }
  expect Opinion.of(Survey.of(mill), settings).mood == :puzzled
}

test "the miller holds back good news while over half of the grain is new, but not bad news" {
  settings = Settings { design: Design(35, 0.5) }
  expect Opinion.of(Survey { ..survey_with(0), too_new: 50 }, settings).mood == :pleased
  for stagnant in [0, 20] {
    expect Opinion.of(Survey { ..survey_with(stagnant), too_new: 51 }, settings)
      == watching("Most of this grain is too new to judge.")
  }

  expect Opinion.of(Survey { ..survey_with(21), too_new: 51 }, settings).mood == :puzzled
}

test "the miller stays pleased with a steep, polished bin while the carts keep it topped up" {
  set_time_limit(2m)
  settings = Settings { design: Design(64, 0), wants_carts: true }
  var mill = Mill.stocked(settings.design)
  while not mill.has_run_enough() and mill.flow.tick < 1000 { mill.step(settings) }
  for _ in 0..40 {
    expect Opinion.of(Survey.of(mill), settings).mood == :pleased
    for _ in 0..75 { mill.step(settings) }
  }

  expect mill.crops.size >= 8
}

test "the miller suggests a wider cone only if there's room for one" {
  var design = Design(60, 0.5)
  design.set_cone(vec2(0, 104.5), 10)
  expect idea(design) == "A wider cone, or steeper walls?"
  design.set_cone(vec2(0, 104.5), 20)
  expect idea(design) == "There's no room for a wider cone. Should I move it?"

  // This one fits, but its slider asks for more.
  design = design_after([:slope(70), :cone(10), :drag_cone(128, 0), :cone(30)]).0
  expect idea(design) == "There's no room for a wider cone. Should I move it?"
}

test "a dry outlet replaces any other verdict, however few or many grains are left" {
  settings = Settings { design: Design(35, 1) }
  for (in_bin, grains) in [(1, "1 grain"), (1234, "1,234 grains")] {
    survey = Survey { ..survey_with(each(0, 10, 50)), in_bin, has_run_dry: true }
    words = "The outlet's run dry, with {grains} left behind. Are my walls too rough?"
    expect Opinion.of(survey, settings) == Opinion { mood: :puzzled, words }
  }
}

fn words_on(mill: Mill, settings: Settings) -> Text { Opinion.of(Survey.of(mill), settings).words }

// Takes a step, and says whether any grain came, moved or left. It goes by looking at the cells.
fn step_and_look(edit mill: Mill, settings: Settings) -> Bool {
  before = copy mill.bin.contents
  mill.step(settings)
  for cell, content in mill.bin.contents {
    if content != before[cell] and (content is :grain(_) or before[cell] is :grain(_)) {
      return true
    }
  }

  false
}

// Runs until nothing has moved for 179 ticks, and expects no word of a dry outlet on the way.
fn run_until_nearly_dry(edit mill: Mill, settings: Settings) {
  var still_ticks = 0
  while still_ticks < 179 {
    still_ticks = if step_and_look(edit mill, settings) { 0 } else { still_ticks + 1 }
    expect not words_on(mill, settings).contains("dry")
  }
}

test "the miller calls a flat floor dry after 180 ticks, until it's shut or more grain comes" {
  set_time_limit(2m)
  open = Settings { design: Design(5, 0.5) }
  shut = Settings { ..open, is_open: false }
  var mill = Mill.empty(open.design)
  mill.order(:oats)
  for _ in 0..1000 { mill.step(shut) }
  run_until_nearly_dry(edit mill, open)
  mill.step(open)
  survey = Survey.of(mill)
  dry =
    "The outlet's run dry, with 884 grains left behind. Would steeper walls shift it, or a cone?"
  expect survey.in_bin == 884 and survey.stagnant == 0 and survey.stagnant_percent() is none
  expect Opinion.of(survey, open) == Opinion { mood: :puzzled, words: dry }

  mill.step(shut)
  expect words_on(mill, shut) == "Nothing will move until I open the outlet."
  run_until_nearly_dry(edit mill, open)
  mill.step(open)
  mill.order(:maize)
  while mill.bin.labels.size == 1600 {
    expect words_on(mill, open) == dry
    mill.step(open)
  }

  expect words_on(mill, open) == "Now, let's see which grain comes out first."
}

test "a crust on split logs is stagnant, and is called dry only when the last sack has stopped" {
  set_time_limit(3m)
  settings = Settings { design: Design(35, 1) }
  var mill = Mill.stocked(settings.design)
  run_until_nearly_dry(edit mill, settings)
  mill.step(settings)
  expect Survey.of(mill).in_bin == 128 and Survey.of(mill).stagnant == 128
  expect words_on(mill, settings)
    == "The outlet's run dry, with 128 grains left behind. Are my walls too rough?"
}

fn change_at_random(edit settings: Settings, edit rng: random.Rng) {
  near_floor = vec2(F32(rng.between(0, 48)), F32(rng.between(110, 130)))
  (settings.is_open, settings.hand) = (true, none)
  match rng.below(7) {
    0 => settings.is_open = false
    1 => settings.hand = near_floor.x
    2 => settings.design.roughness = F32(rng.between(0, 10)) / 10
    3 => settings.design.draw_wall(near_floor, near_floor)
    4 => settings.design.set_cone(near_floor, F32(rng.between(0, 20)))
    else => {}
  }
}

// Some changes disturb the grain and others miss it, and some last for just one tick.
test "whatever is done to the mill, the miller says that the outlet has run dry just when it has" {
  set_time_limit(3m)
  var rng = random.new(each(0..4)), settings = Settings { design: Design(5, 0.5) }
  var mill = Mill.empty(settings.design), still_ticks = 0, dry_ticks = 0
  mill.order(:oats)
  for _ in 0..24 {
    for _ in 0..(if rng.below(3) == 0 { 1 } else { rng.between(100, 400) }) {
      has_stirred = step_and_look(edit mill, settings)
      still_ticks = if has_stirred or not settings.is_open { 0 } else { still_ticks + 1 }
      is_dry = still_ticks >= 180 and mill.bin.grain_count() > 0 and not mill.is_cramped
      expect words_on(mill, settings).contains("run dry") == is_dry
      dry_ticks += Int(is_dry)
    }

    change_at_random(edit settings, edit rng)
  }

  expect dry_ticks > 0
}
