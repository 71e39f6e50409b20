import random
import shading { Vec2, vec2 }
import test_tabs { BrowserTab, css, role, wait }
import ./design { Design }
import ./gestures {
  Tool, click_at, drag, is_over_cone, is_over_wall, lift, move_to, point_at, put_down,
  start_pouring,
}
import ./lattice { Side, cell_count, center_of, neighbor, row_start }
import ./looking { color_at, colors_along, crop_at, open_mill, open_undrawn, pixel_of, watch_for }
import ./mill { Mill }
import ./reading { Figures, Readings, figures, kept_figures, news, readings, wait_for_count }

with test_tabs

test "a drag from a wall is chalked on both sides, and then built" {
  set_time_limit(12m)
  tab = open_mill()
  tab.click("Start again, empty")
  tab.click("Pause")
  drag(tab, vec2(48, 15), vec2(20, 60))
  expect readings(tab).hopper == "drawn by hand"
  watch_for(tab, 0s)
  expect colors_along(tab, vec2(-28.4, 46.5), vec2(-39.6, 28.5), 20).count(color => color.z > 200)
    > 6
  tab.click("Steady")
  watch_for(tab, 1s)
  expect color_at(tab, 36, 37.5).r > 120 and color_at(tab, -36, 37.5).r > 120
  expect color_at(tab, 49.5, 37.5).r < 90 and color_at(tab, 49.5, 70).r > 120
}

test "the cone goes where it's dragged" {
  set_time_limit(12m)
  tab = open_mill()
  tab.click("Start again, empty")
  tab.type("Cone", "10")
  expect is_over_cone(tab, 0, 100)
  drag(tab, vec2(0, 100), vec2(-20, 60))
  watch_for(tab, 1s)
  expect color_at(tab, -20, 62).r > 130 and color_at(tab, -20, 67).r < 60
  expect color_at(tab, 0, 100).r < 60
}

test "holding above the bin pours there until it's let go, and a click on the gate opens it" {
  set_time_limit(12m)
  tab = open_mill()
  tab.type("Hopper", "5")
  tab.click("Start again, empty")
  point_at(tab, -30, -10)
  tab.pointer_down()
  watch_for(tab, 1500ms)
  expect color_at(tab, -36, -8).r > 100
  tab.pointer_up()
  watch_for(tab, 3s)
  expect crop_at(tab, -30, 124) == :red_wheat and crop_at(tab, 30, 124) is none
  expect crop_at(tab, -30, 20) is none and color_at(tab, 75, -8).r > 100
  click_at(tab, 0, 138)
  expect tab.is_visible("Shut the outlet")
}

test "the lens enlarges what's under it, and the grain there is named" {
  set_time_limit(12m)
  tab = open_mill()
  expect crop_at(tab, -26, 55) == :purple_rye and crop_at(tab, -26, 81) == :blue_corn
  point_at(tab, -26, 67)
  watch_for(tab, 200ms)
  expect crop_at(tab, -26, 55) == :green_spelt and crop_at(tab, -26, 81) == :green_spelt
  expect tab.has_text(css(".hint"), "came in delivery No. 4, green spelt.")
  point_at(tab, 90, 100)
  watch_for(tab, 200ms)
  expect crop_at(tab, -26, 55) == :purple_rye and tab.has_text(css(".hint"), "Drag a wall")
}

test "a finger on the grain doesn't draw a wall when another is resting on one" {
  set_time_limit(5m)
  tab = open_undrawn()
  put_down(tab, :finger, pixel_of(tab, vec2(0, 40)))
  put_down(tab, :second_finger, pixel_of(tab, vec2(50, 100)))
  move_to(tab, :finger, pixel_of(tab, vec2(3, 43)))
  expect readings(tab).hopper == "35°"
}

// A place on the grain, on a wall, on the cone, above the bin and on the gate.
const grips: [Vec2] = [vec2(0, 40), vec2(50, 60), vec2(0, 100), vec2(-20, -10), vec2(0, 138)]

data Outcome { readings: Readings, figures: Figures, outlet_button: List<Text>, hints: List<Text> }

// Drags a finger in an empty bin, while another may come and go, and says what became of the mill.
fn outcome_of_drag(grip: Vec2, other: Vec2?) -> Outcome {
  tab = open_undrawn()
  tab.click("Start again, empty")
  tab.type("Cone", "10")
  put_down(tab, :finger, pixel_of(tab, grip))
  if other is some(at) {
    put_down(tab, :second_finger, pixel_of(tab, at))
    move_to(tab, :second_finger, pixel_of(tab, at + vec2(-25, 10)))
    lift(tab, :second_finger)
  }

  move_to(tab, :finger, pixel_of(tab, grip + vec2(-20, -15)))
  wait(1s)
  lift(tab, :finger)
  var seen = Outcome {
    readings: readings(tab),
    figures: figures(tab),
    outlet_button: tab.texts(css(".primary")),
    hints: [],
  }

  // The hints tell where the walls and the cone have ended up.
  tab.click("Start again, empty")
  for (x, y) in [(35, 46), (35, 69), (0, 100), (-20, 85)] {
    point_at(tab, F32(x), F32(y))
    seen.hints.extend(tab.texts(css(".hint")))
  }

  tab.close()
  seen
}

test "whatever one finger is doing, a second makes no difference to it" {
  set_time_limit(12m)
  grip = grips[each(0..grips.size)]
  alone = outcome_of_drag(grip, none)
  for other in grips { expect outcome_of_drag(grip, other) == alone }
}

test "a grain that lies against a wall can be read" {
  set_time_limit(5m)
  tab = open_undrawn()
  point_at(tab, -47, 67)
  wait(500ms)
  expect tab.has_text(css(".hint"), "came in delivery No. 4, green spelt.")
}

// The mill is paused, so the new walls and the cone are only chalked over the grain.
test "grain can be read all across the bin, whatever else could be pressed there" {
  set_time_limit(12m)

  // With no GPU at all, the notice that says so would cover some of the grain.
  tab = open_mill()
  tab.set_gpu_drawing(false)
  tab.click("Pause")
  tab.click("Start again, full")
  wait(500ms)
  tab.type("Hopper", "60")
  tab.type("Cone", "10")
  bin = Mill.stocked(Design(35, 0.5)).bin
  for row in 42..=182 by 20 {
    cells = List.filled_by(103, k => row_start(row) + k).filter(cell => bin.has_grain(cell))
    for quarter in 0..=4 {
      cell = cells[quarter * (cells.size - 1) / 4]
      :grain(serial) = bin.contents[cell] else panic("it has a grain")
      point_at(tab, center_of(cell).x, center_of(cell).y)
      wait(400ms)
      expect tab.has_text(css(".hint"), "Grain {(serial + 1).with_commas()} came in")
    }
  }
}

// ## Presses that slip

// The first bin is on trial, in a pause. With no GPU at all, a notice would cover some of its
// grain.
fn open_trial(width: Int) -> BrowserTab {
  tab = open_mill()
  tab.set_gpu_drawing(false)
  tab.resize(width, 800)
  for control in ["Pause", "Try this bin"] { tab.click(control) }
  wait(200ms)
  tab
}

// Grain 6,762 begins just at -46.5, so the press is a hair inside that, clear of any rounding.
test "a press on the grain beside a wall reads it, and a slip of 9 pixels disturbs no trial" {
  set_time_limit(12m)
  (tab, tool) = (open_trial(each(1130, 390)), each(Tool.finger, Tool.mouse))
  pixel = pixel_of(tab, vec2(-46.49, 67))
  put_down(tab, tool, pixel)
  wait(400ms)
  expect tab.texts(css(".hint")) == ["Grain 6,762 came in delivery No. 4, green spelt."]
  move_to(tab, tool, pixel + vec2(9, 0))
  lift(tab, tool)
  expect readings(tab).hopper == "35°"
  tab.click("Fast")
  wait_for_count(tab, 24)
  expect kept_figures(tab) == [(11_754, 1129, 50)]
}

test "a press beside a wall draws once it has moved 11 pixels, and one from the middle never does" {
  set_time_limit(12m)
  (tab, tool) = (open_trial(1130), each(Tool.finger, Tool.mouse))
  put_down(tab, tool, pixel_of(tab, vec2(0, 67)))
  move_to(tab, tool, pixel_of(tab, vec2(-48, 67)))
  lift(tab, tool)
  expect readings(tab).hopper == "35°" and news(tab) == "Trial: 0 of 24 sacks"

  pixel = pixel_of(tab, vec2(-46.5, 67))
  put_down(tab, tool, pixel)
  move_to(tab, tool, pixel + vec2(11, 0))
  expect readings(tab).hopper == "drawn by hand" and news(tab) == "Trial called off."
}

test "a press beside a wall is measured from where it went down, in a straight line" {
  set_time_limit(12m)
  tab = open_trial(1130)
  pixel = pixel_of(tab, vec2(-46.4, 67))
  for _ in 0..3 {
    put_down(tab, :finger, pixel)
    for slip in [vec2(9, 0), vec2(-9, 0), vec2(0, 9)] { move_to(tab, :finger, pixel + slip) }
    lift(tab, :finger)
  }

  expect readings(tab).hopper == "35°" and news(tab) == "Trial: 0 of 24 sacks"
  put_down(tab, :finger, pixel)
  move_to(tab, :finger, pixel + vec2(8, 8))
  expect readings(tab).hopper == "drawn by hand" and news(tab) == "Trial called off."
}

// On a phone, 10 pixels are 6.7 of the world's units. A wall is caught from 3 units inside it.
test "a stroke starts where it went down, and draws on when it comes back there" {
  set_time_limit(12m)
  (tab, tool) = (open_trial(390), each(Tool.finger, Tool.mouse))
  tab.click("Start again, empty")
  wait(400ms)
  pixel = pixel_of(tab, vec2(45.5, 60))
  put_down(tab, tool, pixel)
  for down in [F32(8), 14] { move_to(tab, tool, pixel + vec2(0, down)) }
  lift(tab, tool)
  expect [55.5, 60, 64.5, 69, 73.5].map(y => is_over_wall(tab, 43.5, F32(y)))
    == [false, true, true, true, false]

  put_down(tab, tool, pixel)
  for inward in [F32(12), 6] { move_to(tab, tool, pixel - vec2(inward, 0)) }
  lift(tab, tool)
  expect is_over_wall(tab, 39.5, 60) and not is_over_wall(tab, 37.5, 60)
}

// The grains that touch a wall or the cone. Those in the spout lie on the gate, which is a button.
fn outermost_grains(design: Design) -> List<Vec2> {
  bin = Mill.stocked(design).bin
  List
    .filled_by(cell_count, cell => cell)
    .filter(
      cell => bin.has_grain(cell) and Side.all.any(side => bin.has_wall(neighbor(cell, side)))
    )
    .map(cell => center_of(cell))
    .filter(at => at.y < 133)
}

fn offset_within(edit rng: random.Rng, reach: F32) -> Vec2 {
  angle = F32(rng.float()) * 6.28
  vec2(angle.cos(), angle.sin()) * reach * F32(rng.float()).sqrt()
}

// What a mouse that isn't pressed reads at a pixel, if there's a grain.
fn label_at(tab: BrowserTab, pixel: Vec2) -> Text? {
  move_to(tab, :mouse, pixel)
  wait(300ms)
  tab.texts(css(".hint")).first_where(words => words.starts_with("Grain "))
}

test "a press on any grain reads as pointing does, however it wobbles, and the trial runs on" {
  set_time_limit(12m)
  (width, tool, slope) = [(1130, Tool.mouse, 35), (390, Tool.finger, 55)][each(0..2)]
  tab = open_trial(width)
  tab.type("Hopper", "{slope}")
  tab.type("Cone", "20")
  tab.click("Try this bin")
  var rng = random.new(width), design = Design(F32(slope), 0.5), labels_read = 0
  design.set_cone(design.cone.base, 20)
  grains = outermost_grains(design)
  for _ in 0..16 {
    place = grains[rng.below(grains.size)] + offset_within(edit rng, 0.5)
    start = pixel_of(tab, place)
    if label_at(tab, start) is none { continue }
    path = List.filled_by(3, _ => start + offset_within(edit rng, 9.9))
    label = label_at(tab, path[2])
    put_down(tab, tool, start)
    for pixel in path { move_to(tab, tool, pixel) }
    wait(300ms)
    expect news(tab) == "Trial: 0 of 24 sacks"
    if label is some(words) {
      expect tab.texts(css(".hint")) == [words]
      labels_read += 1
    }

    lift(tab, tool)
  }

  expect labels_read >= 4
}

// ## The two strips of the bin that are also controls

test "a click in the spout's last rows or the bin's top rows calls a trial off" {
  set_time_limit(12m)
  tab = open_trial(1130)
  for (beside, within, is_left_open) in [(134.0, 135.5, false), (7.0, 5.0, true)] {
    click_at(tab, 0, F32(beside))
    expect news(tab) == "Trial: 0 of 24 sacks"
    click_at(tab, 0, F32(within))
    expect news(tab) == "Trial called off." and tab.is_visible("Shut the outlet") == is_left_open
    tab.click("Try this bin")
  }
}

// ## Pours that a button ends

test "a pour that a trial ends stays ended as the mouse moves" {
  set_time_limit(12m)
  tab = open_undrawn()
  start_pouring(tab, 1s)
  tab.press_in("Try this bin", "enter")
  for x in [F32(1), -20, 30] {
    point_at(tab, x, -10)
    wait(300ms)
  }

  tab.press_in("Fast", "enter")
  wait_for_count(tab, 24)
  expect kept_figures(tab) == [(11_754, 1129, 50)]

  // A new press pours again, which a new trial shows.
  tab.pointer_up()
  tab.click("Try this bin")
  start_pouring(tab, 1s)
  expect news(tab) == "Trial called off."
}

test "a pour that emptying the bin ends stays ended as the mouse moves" {
  set_time_limit(5m)
  tab = open_undrawn()
  start_pouring(tab, 1s)
  tab.press_in("Start again, empty", "enter")
  point_at(tab, 1, -10)
  wait(3s)
  expect figures(tab).poured == 0
  tab.pointer_up()
  start_pouring(tab, 1s)
  expect figures(tab).poured != 0 and tab.texts(css(".follow")) == ["No. 1, red wheat"]
}

// An emptied bin gets no carts, so its ledger shows any pouring. On trial, the trial's news does.
test "the hand pours from a press until it's lifted or a button ends it, and at no other time" {
  set_time_limit(12m)
  (tab, tool) = (open_undrawn(), each(Tool.mouse, Tool.finger))
  var rng = random.new(Int(tool)), is_down = false, is_pouring = false, trial_news: Text? = none
  var moves_after_an_end = 0
  tab.click("Start again, empty")
  for _ in 0..30 {
    pixel = pixel_of(tab, vec2(F32(rng.between(-40, 40)), -10))
    match (rng.below(4), is_down) {
      (0, _) => {
        tab.press_in("Try this bin", "enter")
        (is_pouring, trial_news) = (false, "Trial: ")
      }
      (1, _) => {
        tab.press_in(role(:button, "Start again, empty"), "enter")
        (is_pouring, trial_news) = (false, none)
      }
      (_, false) => {
        put_down(tab, tool, pixel)
        (is_down, is_pouring) = (true, true)
        if trial_news is not none { trial_news = "Trial called off." }
      }
      (_, true) => {
        lift(tab, tool)
        (is_down, is_pouring) = (false, false)
      }
    }

    if is_down {
      move_to(tab, tool, pixel + vec2(F32(rng.between(1, 30)), 0))
      moves_after_an_end += Int(not is_pouring)
    }

    if trial_news is some(words) {
      expect news(tab).starts_with(words)
    } else {
      wait(600ms)
      before = figures(tab).poured
      wait(400ms)
      expect (figures(tab).poured != before) == is_pouring
    }
  }

  expect moves_after_an_end >= 3
}
