import random
import test_tabs { BrowserTab, becomes_true, css, role, wait }
import ./gestures { start_pouring }
import ./helpers { entry_of, saved_book }
import ./looking { brightness_at, color_at, crop_at, open_mill, open_undrawn, watch_for }
import ./reading { Readings, picked_out, readings }

with test_tabs

test "the sliders rebuild the bin in steel, and put a copper cone in it" {
  set_time_limit(12m)
  tab = open_mill()
  expect readings(tab) == Readings { hopper: "35°", roughness: "sawn boards", cone: "none" }
  tab.click("Shut the outlet")
  tab.click("Start again, empty")
  tab.type("Hopper", "60")
  tab.type("Roughness", "0")
  tab.type("Cone", "10")
  watch_for(tab, 1s)
  expect readings(tab) == Readings { hopper: "60°", roughness: "steel", cone: "20 grains wide" }
  (wall, old_wall, cone) = (color_at(tab, 25, 100), color_at(tab, 37, 112), color_at(tab, -2, 99))
  expect wall.b > 110 and wall.b >= wall.r and old_wall.r < 100
  expect cone.r > 130 and cone.r > cone.b + 60 and color_at(tab, -2, 82).r < 60
}

test "an empty bin takes the delivery that's ordered, and keeps it until the outlet is opened" {
  set_time_limit(12m)
  tab = open_mill()
  tab.click("Start again, empty")
  tab.click("Deliver teal barley")
  tab.click("Fast")
  watch_for(tab, 3s)
  expect crop_at(tab, 0, 120) == :teal_barley and crop_at(tab, 0, 80) is none
  expect crop_at(tab, 0, 164) is none and color_at(tab, 0, 138).r > 120
  tab.click("Open the outlet")
  watch_for(tab, 200ms)
  expect crop_at(tab, 0, 164) == :teal_barley
  tab.click("Start again, full")
  watch_for(tab, 0s)
  expect crop_at(tab, -40, 67) == :green_spelt
}

test "orders that the cart can't take yet wait in tubs" {
  set_time_limit(12m)
  tab = open_mill()
  expect color_at(tab, 61.5, 9.3).b < 100
  for crop in ["oats", "blue corn", "red wheat"] { tab.click("Deliver {crop}") }
  watch_for(tab, 0s)
  (first, second) = (color_at(tab, 61.5, 9.3), color_at(tab, 69.3, 9.3))
  expect first.b > first.r + 50 and second.r > second.b + 80 and color_at(tab, 77.1, 9.3).r < 80
}

test "the hatching can be turned off, and nothing moves while the mill is paused" {
  set_time_limit(12m)
  tab = open_mill()
  tab.click("Carts keep coming")
  tab.click("Fast")
  watch_for(tab, 3s)
  tab.click("Pause")
  watch_for(tab, 0s)
  (hatched, funnel) = (brightness_at(tab, -40, 67), brightness_at(tab, 0, 100))
  tab.click("Hatch stagnant")
  watch_for(tab, 1s)
  expect brightness_at(tab, -40, 67) > hatched * 1.25 and brightness_at(tab, 0, 100) == funnel
  expect crop_at(tab, 42, 24) is none
}

fn expect_waiting(tab: BrowserTab, count: Int) {
  expect tab.count(css(`.crops button[aria-disabled="true"]`)) == (if count == 6 { 10 } else { 0 })
  expect tab.texts(css(".waiting")).join("") == (if count == 0 { "" } else { "{count} waiting" })
}

test "six orders wait behind an interrupted load, and no more are taken until one sets off" {
  set_time_limit(12m)
  tab = open_undrawn()
  for control in ["Start again, empty", "Deliver oats"] { tab.click(control) }
  wait(1s)
  expect_waiting(tab, 0)
  tab.click("Pause")
  for _ in 0..6 { tab.click("Deliver maize") }
  expect_waiting(tab, 6)

  tab.click("Steady")
  start_pouring(tab, 600ms)
  expect_waiting(tab, 6)
  tab.pointer_up()
  wait(1s)
  expect_waiting(tab, 6)

  tab.click("Fast")
  expect becomes_true(5s, () => tab.texts(css(".follow")).has("No. 3, maize"))
  expect_waiting(tab, 5)
  wait(18s)
  expect_waiting(tab, 0)
  rows = tab.texts(css("tbody td")).chunks(4).list()
  expect rows.size == 8 and rows[0][0] == "No. 1, oats" and rows[1][0] == "No. 2, red wheat"
  for place, row in rows { expect (row[1] == "1600") == (place != 1) }
}

// The mill is paused, so no order sets off. Most clicks come with no frame between them.
test "each order that a button takes is counted at once, and waits until the mill starts again" {
  set_time_limit(5m)
  tab = open_undrawn()
  tab.click("Pause")
  var rng = random.new(each(0..2)), taken = 0, most_taken = 0
  for _ in 0..40 {
    match rng.below(16) {
      0 => {
        tab.click(if rng.below(2) == 0 { "Start again, empty" } else { "Start again, full" })
        taken = 0
      }
      1..=4 => wait(100ms)
      else => if not tab.is_disabled("Deliver oats") {
        tab.click("Deliver oats")
        taken += 1
      }
    }

    expect_waiting(tab, taken)
    most_taken = max(most_taken, taken)
  }

  expect most_taken == 6
}

test "each way of starting again forgets the orders, the sack and what's picked out, at once" {
  set_time_limit(5m)
  tab = open_undrawn()
  wait(1s)
  for control in ["Pause", "No. 2, maize"] { tab.click(control) }
  for _ in 0..3 { tab.click("Deliver oats") }
  expect_waiting(tab, 3)
  expect picked_out(tab) == ["No. 2, maize"] and not tab.is_disabled("Tie off the sack")
  expect tab.is_visible("No sack is full yet.")

  button = ["Try this bin", "Start again, full", "Start again, empty"][each(0..3)]
  tab.click(button)
  expect_waiting(tab, 0)
  expect picked_out(tab).is_empty() and tab.is_disabled("Tie off the sack")
  expect tab.attribute("Pause", "aria-pressed") == "true"
  is_running = button != "Start again, empty"
  expect tab.is_visible("Shut the outlet") == is_running
  expect tab.is_checked("Carts keep coming") == is_running
}

// Each kind of button that can be disabled is, while it has the focus.
test "no button loses the keyboard by being disabled, and Enter on one then does nothing" {
  set_time_limit(5m)
  tab = open_undrawn()
  wait(500ms)
  tab.click("Pause")
  button = ["Tie off the sack", "Deliver oats", "Try this bin"][each(0..3)]
  tab.focus(role(:button, button))
  if button == "Try this bin" {
    tab.store(
      :local,
      "book",
      saved_book(List.filled_by(8, k => entry_of([:slope(5 + k)], 1, 0, 0))),
    )
  } else {
    for _ in 0..(if button == "Deliver oats" { 6 } else { 1 }) { tab.press("enter") }
  }

  wait(1s)
  expect tab.is_disabled(role(:button, button)) and tab.is_focused(role(:button, button))
  expect tab.count(css(":disabled")) == 0
  shown = tab.texts(css("aside"))
  tab.press("enter")
  wait(1s)
  expect tab.texts(css("aside")) == shown and tab.is_focused(role(:button, button))
}
