import ./survey { Stock }

fn survey_with(stagnant: Int) -> Survey {
  Survey {
    crops: [:oats, :maize],
    stocks: [Stock { delivery: 0, in_bin: 10 }, Stock { delivery: 1, in_bin: 90, stagnant }],
    in_bin: 100,
    stagnant,
    has_run_enough: true,
  }
}

test "the miller is pleased only when he has seen nearly all of it move" {
  settings = Settings { design: Design(35, 0.5) }
  expect [0, 2, 3, 20, 21].map(stagnant => Opinion.of(survey_with(stagnant), settings).mood)
    == [:pleased, :pleased, :watching, :watching, :puzzled]
  expect Opinion.of(Survey { ..survey_with(0), has_run_enough: false }, settings).mood == :watching
  expect Opinion.of(survey_with(0), Settings { ..settings, is_open: false }).mood == :watching
}

test "he names the oldest delivery that's stuck, and blames rough walls first" {
  expect Opinion.of(survey_with(50), Settings { design: Design(35, 0.9) }).words
    == "There's maize from delivery 2 stuck in there! Are my walls too rough?"
}
