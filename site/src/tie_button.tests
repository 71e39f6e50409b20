// "Tie off the sack", as it's pressed and read on the page.
import shading { vec2 }
import test_tabs { BrowserTab, becomes_true, css, wait }
import ./gestures { point_at }
import ./looking {
  brightness_at, color_at, colors_along, crop_at, open_mill, open_undrawn, watch_for,
}
import ./reading { figures, news, wait_for_sack }

with test_tabs

const tie = "Tie off the sack"

fn oldest(tab: BrowserTab) -> Text { tab.texts(css(".oldest")).join("") }

// The ledger lags, so the last few grains are let out a tick at a time, with a pause to read it.
fn pause_at(tab: BrowserTab, grains: Int) {
  tab.set_frame_rate(25)
  loop {
    tab.click("Pause")
    wait(300ms)
    left = grains - figures(tab).in_sacks
    if left <= 0 { break }
    tab.click(if left > 40 { "Fast" } else { "Slow" })
    wait(40ms * max(left / (if left > 40 { 25 } else { 5 }), 1))
  }

  tab.set_frame_rate(10)
  expect figures(tab).in_sacks == grains
}

fn read_sack_at(tab: BrowserTab, x: F32, y: F32) -> Text {
  point_at(tab, x, y)
  wait(400ms)
  tab.texts(css(".hint")).join("")
}

test "the last sack of a bin is tied off, and the next harvest leaves it as it was" {
  set_time_limit(12m)
  tab = open_undrawn()
  tab.type("Hopper", "55")
  tab.type("Roughness", "0")
  for control in ["Carts keep coming", "Start again, full", "Fast"] { tab.click(control) }
  expect becomes_true(60s, () => figures(tab).in_sacks == 9966)
  tab.click(tie)
  wait(1s)
  words = "Sack 25 has 366 grains from 5 deliveries, with 253 of No. 6, oats. 112 are old."
  expect read_sack_at(tab, -22.5, 160) == words
  expect oldest(tab) == "Oldest in sack 25: 69 grains of No. 1, red wheat"
  expect tab.count(css(".blend .swatch")) == 5
  expect tab.is_visible("Shut the outlet") and not tab.is_checked("Carts keep coming")
  expect tab.attribute("Fast", "aria-pressed") == "true"

  tab.click("Deliver durum")
  expect becomes_true(20s, () => figures(tab).in_sacks == 11_566)
  wait(1s)
  expect read_sack_at(tab, -112.5, 160) == words
  expect oldest(tab) == "Oldest in sack 29: 400 grains of No. 7, durum"
  expect read_sack_at(tab, 0, 160) == "Sack 30 is empty." and tab.is_disabled(tie)
}

test "a sack is tied off within a pause, and starting again forgets it" {
  set_time_limit(12m)
  tab = open_undrawn()
  pause_at(tab, 6150)
  tab.click(tie)
  expect tab.is_disabled(tie)
  expect read_sack_at(tab, 0, 160)
    == "Sack 16 has 150 grains from 9 deliveries, with 88 of No. 8, teal barley. 32 are old."
  expect oldest(tab) == "Oldest in sack 16: 1 grain of No. 1, red wheat"
  expect figures(tab).in_sacks == 6150 and figures(tab).old_in_sacks == "8.5%"
  expect tab.is_disabled(tie) and tab.attribute("Pause", "aria-pressed") == "true"
  expect tab.is_visible("Shut the outlet") and tab.is_checked("Carts keep coming")

  pause_at(tab, 6550)
  expect oldest(tab).starts_with("Oldest in sack 17:")

  tab.click("Start again, full")
  expect read_sack_at(tab, 0, 160) == "Sack 1 is empty."
  pause_at(tab, 6400)
  words = read_sack_at(tab, 0, 160)
  expect words.starts_with("Sack 16 has 400 grains") and words.ends_with(" 80 are old.")
}

test "the tie-off button is disabled just while the sack that's being filled is empty" {
  set_time_limit(5m)
  tab = open_undrawn()
  for control in ["Pause", "Start again, full"] { tab.click(control) }
  for (grains, is_empty) in [(0, true), (399, false), (400, true)] {
    pause_at(tab, grains)
    expect tab.is_disabled(tie) == is_empty
  }

  // No frame comes between starting again and this reading.
  tab.click("Steady")
  expect becomes_true(1s, () => not tab.is_disabled(tie))
  tab.click(each("Start again, full", "Start again, empty", "Try this bin"))
  expect tab.is_disabled(tie)
}

test "the tie-off button keeps the keyboard as a sack fills, and as Enter ties off the next two" {
  set_time_limit(5m)
  tab = open_undrawn()
  tab.click("Start again, full")
  wait(500ms)
  for _ in 0..2 { tab.press("tab") }
  expect tab.is_focused(tie) and oldest(tab) == ""
  wait_for_sack(tab, 1)
  for sack in 2..=3 {
    expect becomes_true(3s, () => not tab.is_disabled(tie))
    tab.press("enter")
    wait(300ms)
    expect oldest(tab).starts_with("Oldest in sack {sack}:") and tab.is_focused(tie)
  }

  expect figures(tab).in_sacks < 600
}

test "while the sack is empty, Enter on the tie-off button closes nothing and a trial runs on" {
  set_time_limit(5m)
  tab = open_undrawn()
  tab.click("Try this bin")
  pause_at(tab, 400)
  tab.press_in(tie, "enter")
  wait(300ms)
  expect tab.is_focused(tie) and tab.is_disabled(tie)
  expect oldest(tab).starts_with("Oldest in sack 1:") and news(tab) == "Trial: 1 of 24 sacks"
}

fn has_cord(tab: BrowserTab, x: F32) -> Bool {
  color = color_at(tab, x, 145)
  color.r > 120 and color.r > color.g + 60
}

fn has_tag(tab: BrowserTab, x: F32) -> Bool {
  colors_along(tab, vec2(x + 4.5, 142.3), vec2(x + 4.5, 146.7), 12).any(color => color.z > 160)
}

test "behind a shut outlet, a short sack goes along the belt tied and a quarter full" {
  set_time_limit(12m)
  tab = open_mill()
  tab.set_gpu_drawing(false)
  pause_at(tab, 2100)
  for control in ["Shut the outlet", "Steady"] { tab.click(control) }
  watch_for(tab, 1s)
  expect not has_cord(tab, 0) and crop_at(tab, -135, 131) is none
  tab.click(tie)
  watch_for(tab, 2s)
  expect tab.is_visible("Open the outlet") and figures(tab).in_sacks == 2100
  expect has_cord(tab, -22.5) and not has_tag(tab, -22.5)
  expect brightness_at(tab, -22.5, 165) > 90 and brightness_at(tab, -22.5, 161) < 90
  expect crop_at(tab, -135, 131) == :red_wheat
  expect not has_cord(tab, 0) and brightness_at(tab, 0, 165) < 90

  // It's picked out like any other, and gets a tag only if it has old grain, as the next one does.
  bright = brightness_at(tab, -22.5, 165)
  tab.click("No. 7, durum")
  watch_for(tab, 0s)
  expect brightness_at(tab, -22.5, 165) < bright / 2
  tab.set_gpu_drawing(false)
  tab.click("Open the outlet")
  pause_at(tab, 2500)
  expect oldest(tab).starts_with("Oldest in sack 7:")
  tab.click("Steady")
  wait(2s)
  for control in [tie, "Shut the outlet"] { tab.click(control) }
  watch_for(tab, 2s)
  expect has_tag(tab, -22.5) and has_tag(tab, -45) and not has_tag(tab, -67.5)
}
