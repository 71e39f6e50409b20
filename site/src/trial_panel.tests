import shading { vec2 }
import test_tabs { BrowserTab, becomes_true, css, wait }
import ./gestures { click_at, drag, is_over_cone, point_at, pour_by_hand, start_pouring }
import ./helpers { entry_of, saved_book }
import ./looking { color_at, open_mill, open_undrawn, open_with_book, watch_for }
import ./reading {
  Readings, figures, kept_book, kept_figures, news, readings, wait_for_count, wait_for_sack,
}

with test_tabs

test "a bin gets one entry and the same figures, whatever the speed and whatever came before" {
  set_time_limit(20m)
  tab = open_undrawn()
  expect news(tab) == ""
  tab.click("Try this bin")
  expect news(tab) == "Trial: 0 of 24 sacks" and tab.attribute("Steady", "aria-pressed") == "true"
  wait_for_count(tab, 23)
  expect kept_figures(tab).is_empty()
  wait_for_count(tab, 24)
  expect kept_figures(tab) == [(11_754, 1129, 50)]

  // What's done once the last sack has filled takes nothing back.
  tab.click("Shut the outlet")
  pour_by_hand(tab, 1s)
  for control in ["Deliver oats", "Carts keep coming", "Fast"] { tab.click(control) }
  expect news(tab) == "Trial: 24 of 24 sacks" and kept_figures(tab) == [(11_754, 1129, 50)]

  // A book keeps a bin's first figures, so one run empties it, to see what the second trial gets.
  if each(false, true) { tab.store(:local, "book", `{"entries":[]}`) }
  tab.click("Try this bin")
  expect tab.is_visible("Shut the outlet") and tab.is_checked("Carts keep coming")
  wait_for_count(tab, 3)
  for control in ["Pause", "No. 1, red wheat", "Hatch stagnant"] { tab.click(control) }
  point_at(tab, 0, 100)
  tab.pointer_down()
  wait(1s)
  tab.pointer_up()
  tab.click("Fast")
  wait_for_count(tab, 24)
  expect kept_figures(tab) == [(11_754, 1129, 50)]
}

type Meddling =
  | outlet
  | gate
  | carts
  | roughness
  | hopper
  | wall
  | cone
  | moved_cone
  | order
  | pour
  | full
  | empty

// Each is undone at once, if it can be.
fn meddle(tab: BrowserTab, meddling: Meddling) {
  match meddling {
    :outlet => for control in ["Shut the outlet", "Open the outlet"] { tab.click(control) }
    :gate => for _ in 0..2 { click_at(tab, 0, 138) }
    :carts => for _ in 0..2 { tab.click("Carts keep coming") }
    :roughness => for amount in ["51", "50"] { tab.type("Roughness", amount) }
    :hopper => for amount in ["36", "35"] { tab.type("Hopper", amount) }
    :wall => {
      drag(tab, vec2(48, 15), vec2(20, 60))
      tab.type("Hopper", "36")
      tab.type("Hopper", "35")
    }
    :cone => for amount in ["11", "10"] { tab.type("Cone", amount) }
    :moved_cone => drag(tab, vec2(0, 100), vec2(5, 90))
    :order => tab.click("Deliver maize")
    :pour => pour_by_hand(tab, 0s)
    :full => tab.click("Start again, full")
    :empty => tab.click("Start again, empty")
  }
}

test "any meddling calls a trial off, even within a pause, and the panel says so until the next" {
  set_time_limit(12m)
  tab = open_undrawn()
  tab.type("Cone", "10")
  tab.click("Pause")
  for meddling in Meddling.all {
    tab.click("Try this bin")
    wait(200ms)
    expect news(tab) == "Trial: 0 of 24 sacks"
    meddle(tab, meddling)
    expect news(tab) == "Trial called off."
    wait(200ms)
    expect news(tab) == "Trial called off."
  }
}

test "a trial that's called off never enters the book, though the mill runs on past 24 sacks" {
  set_time_limit(12m)
  tab = open_undrawn()
  for control in ["Fast", "Try this bin"] { tab.click(control) }
  wait_for_count(tab, 10)
  tab.click("Pause")
  meddle(tab, each(Meddling.outlet, Meddling.roughness, Meddling.order))
  tab.click("Fast")
  wait_for_sack(tab, 26)
  expect news(tab) == "Trial called off." and kept_figures(tab).is_empty()
}

test "tying off a sack calls a trial off at once, and takes nothing from one that has finished" {
  set_time_limit(12m)
  tab = open_undrawn()
  for control in ["Fast", "Try this bin"] { tab.click(control) }
  sacks = each(23, 24)
  wait_for_count(tab, sacks)
  expect becomes_true(1s, () => not tab.is_disabled("Tie off the sack"))
  for control in ["Pause", "Tie off the sack"] { tab.click(control) }
  expect news(tab) == if sacks == 24 { "Trial: 24 of 24 sacks" } else { "Trial called off." }
  tab.click("Fast")
  wait_for_sack(tab, 26)
  expect kept_figures(tab).size == Int(sacks == 24)

  // The next trial owes nothing to the short sack.
  tab.click("Try this bin")
  wait_for_count(tab, 24)
  expect kept_figures(tab) == [(11_754, 1129, 50)]
}

test "trying a bin during a trial, or during a pour, begins afresh" {
  set_time_limit(12m)
  tab = open_undrawn()
  for control in ["Fast", "Try this bin"] { tab.click(control) }
  wait_for_count(tab, 2)
  tab.click("Try this bin")
  expect news(tab) == "Trial: 0 of 24 sacks"
  wait_for_count(tab, 1)

  start_pouring(tab, 500ms)
  tab.press_in("Try this bin", "enter")
  wait_for_count(tab, 24)
  expect kept_figures(tab) == [(11_754, 1129, 50)]
}

// ## The book

// In the order that they're tried. trial.tests gets these figures by running them.
fn eight_entries() -> List<Entry> {
  [
    entry_of([:slope(45), :roughness(0)], 11_010, 1485, 4),
    entry_of([], 11_754, 1129, 50),
    entry_of([:cone(30)], 9704, 643, 5),
    entry_of([:slope(64)], 8428, 27, 0),
    entry_of([:slope(55), :roughness(0)], 9966, 3, 1),
    entry_of([:slope(70), :roughness(0)], 6803, 0, 0),
    entry_of([:slope(70)], 6803, 0, 0),
    entry_of([:slope(64), :roughness(0)], 8428, 0, 0),
  ]
}

// Each entry's name and three figures.
fn rows(tab: BrowserTab) -> List<Text> {
  tab.texts(css(".book td")).chunks(6).list().map(cells => cells[1..5].join(" | "))
}

fn highlighted(tab: BrowserTab) -> List<Text> {
  tab.texts(css(`.book tr[aria-current="true"] td:nth-child(2)`))
}

fn notches(tab: BrowserTab) -> List<Text> {
  ["Hopper", "Roughness", "Cone"].map(slider => tab.value(slider))
}

const full_notice = "The book is full. Strike out a trial first."

// README.md walks a newcomer through these steps.
test "the first bin is tried without a cone and then with one, and the book ranks the cone first" {
  set_time_limit(12m)
  tab = open_undrawn()
  for control in ["Fast", "Try this bin"] { tab.click(control) }
  wait_for_count(tab, 24)
  tab.type("Cone", "30")
  expect readings(tab).cone == "60 grains wide"
  tab.click("Try this bin")
  wait_for_count(tab, 24)
  expect rows(tab) == [
    "35°, roughness 50, cone 60 wide | 9,704 | 643 (6.7%) | 5%",
    "35°, roughness 50, no cone | 11,754 | 1,129 (11.8%) | 50%",
  ]
}

test "the eighth trial fills the book, and then only its own bins can be tried" {
  set_time_limit(12m)
  tab = open_with_book(saved_book(eight_entries()[..7]))
  tab.type("Hopper", "64")
  tab.type("Roughness", "0")
  for control in ["Fast", "Try this bin"] { tab.click(control) }
  wait_for_count(tab, 24)
  for control in ["Pause", "Start again, empty"] { tab.click(control) }
  wait(200ms)
  expect rows(tab) == [
    "64°, roughness 0, no cone | 8,428 | 0 (0.0%) | 0%",
    "70°, roughness 0, no cone | 6,803 | 0 (0.0%) | 0%",
    "70°, roughness 50, no cone | 6,803 | 0 (0.0%) | 0%",
    "55°, roughness 0, no cone | 9,966 | 3 (0.0%) | 1%",
    "64°, roughness 50, no cone | 8,428 | 27 (0.3%) | 0%",
    "35°, roughness 50, cone 60 wide | 9,704 | 643 (6.7%) | 5%",
    "35°, roughness 50, no cone | 11,754 | 1,129 (11.8%) | 50%",
    "45°, roughness 0, no cone | 11,010 | 1,485 (15.5%) | 4%",
  ]

  tab.type("Hopper", "60")
  expect highlighted(tab).is_empty()
    and tab.is_disabled("Try this bin")
    and tab.is_visible(full_notice)
  tab.type("Hopper", "55")
  expect highlighted(tab) == ["55°, roughness 0, no cone"] and not tab.is_visible(full_notice)
  tab.click("Try this bin")
  tab.click("Strike out 45°, roughness 0, no cone")
  expect news(tab) == "Trial: 0 of 24 sacks"
  tab.type("Hopper", "60")
  tab.click("Try this bin")
  expect news(tab) == "Trial: 0 of 24 sacks"
  tab.reload()
  expect rows(tab).size == 7 and not rows(tab).any(row => row.starts_with("45°"))
}

test "using another entry calls a trial off, and using the trial's own doesn't" {
  set_time_limit(12m)
  tab = open_with_book(saved_book(eight_entries()[..2]))
  before = rows(tab)

  // It's the same bin, wherever its cone was before that was taken out.
  tab.type("Cone", "10")
  drag(tab, vec2(0, 100), vec2(10, 80))
  expect highlighted(tab).is_empty()
  tab.type("Cone", "0")
  expect highlighted(tab) == ["35°, roughness 50, no cone"]
  for control in ["Fast", "Try this bin"] { tab.click(control) }
  wait_for_count(tab, 10)
  for control in ["Pause", "Use 35°, roughness 50, no cone"] { tab.click(control) }
  expect news(tab) == "Trial: 10 of 24 sacks"
  for control in ["Use 45°, roughness 0, no cone", "Use 35°, roughness 50, no cone", "Fast"] {
    tab.click(control)
  }

  wait_for_sack(tab, 26)
  expect news(tab) == "Trial called off." and rows(tab) == before
}

test "using the trial's own entry doesn't call it off, whichever notch gave that cone" {
  set_time_limit(5m)
  tab = open_with_book(saved_book([entry_of([:slope(70), :cone(30)], 6600, 0, 0)]))
  name = "70°, roughness 50, cone 18 wide"
  tab.type("Hopper", "70")
  tab.type("Cone", "20")
  for control in ["Try this bin", "Use {name}"] { tab.click(control) }
  expect highlighted(tab) == [name] and news(tab) == "Trial: 0 of 24 sacks"

  // With no trial to disturb, it puts the slider back.
  for control in ["Start again, full", "Use {name}"] { tab.click(control) }
  expect tab.value("Cone") == "30"
}

test "a cone that was taken out keeps its place, unless another bin's entry is used" {
  set_time_limit(5m)
  tab = open_with_book(saved_book([
    entry_of([], 11_754, 1129, 50),
    entry_of([:slope(45)], 1, 0, 0),
  ]))
  tab.click("Start again, empty")
  tab.type("Cone", "10")
  drag(tab, vec2(0, 100), vec2(-20, 90))
  for (slope, is_kept) in [(35, true), (45, false)] {
    tab.type("Cone", "0")
    tab.click("Use {slope}°, roughness 50, no cone")
    tab.type("Cone", "10")
    expect is_over_cone(tab, -20, 90) == is_kept and is_over_cone(tab, 0, 100) != is_kept
  }
}

test "a bin that's drawn by hand outlasts a reload, and is asked for again exactly" {
  set_time_limit(20m)
  tab = open_undrawn()
  tab.type("Hopper", "50")
  tab.type("Roughness", "33")
  drag(tab, vec2(48, 15), vec2(31, 60))
  tab.type("Cone", "8")
  drag(tab, vec2(0, 100), vec2(-11, 87))
  asked_for = Readings { hopper: "drawn by hand", roughness: "planed pine", cone: "16 grains wide" }
  expect notches(tab) == ["50", "33", "8"] and readings(tab) == asked_for
  for control in ["Fast", "Try this bin"] { tab.click(control) }
  wait_for_count(tab, 24)
  (entered, kept) = (rows(tab), kept_book(tab).entries)
  expect kept.size == 1 and (kept[0].design.cone.base - vec2(-11, 91.5)).length() < 0.5

  tab.type("Hopper", "20")
  tab.type("Cone", "0")
  tab.reload()
  expect rows(tab) == entered and highlighted(tab).is_empty()

  // The outline has the wall that was drawn, on both sides, and the cone off to the left.
  corners = tab.attribute(css(".outline polyline"), "points") else panic("it has an outline")
  drawn = kept[0].design.half_widths[20].to_fixed(1)
  expect drawn != "48.2" and corners.contains(" {drawn},46.5") and corners.contains("-{drawn},46.5")
  expect tab.attribute(css(".outline polygon"), "points")?.starts_with("-1") == true

  name = "drawn by hand, roughness 33, cone 16 wide"
  tab.click("Use {name}")
  expect notches(tab) == ["50", "33", "8"] and readings(tab) == asked_for
  expect highlighted(tab) == [name]

  // One run strikes it out, so that the second trial has to write down just the same bin and
  // figures.
  for control in ["Fast", "Try this bin"] { tab.click(control) }
  if each(false, true) { tab.click("Strike out {name}") }
  wait_for_count(tab, 24)
  expect rows(tab) == entered and kept_book(tab).entries == kept
}

test "an entry that's used in a full bin gets its steel at once, and its walls wait" {
  set_time_limit(12m)
  tab = open_mill()
  tab.store(:local, "book", saved_book([eight_entries()[5]]))
  for control in ["Carts keep coming", "Shut the outlet", "Start again, full"] {
    tab.click(control)
  }

  watch_for(tab, 0s)
  wood = color_at(tab, 49.5, 15)
  tab.click("Use 70°, roughness 0, no cone")
  watch_for(tab, 2s)
  expect notches(tab) == ["70", "0", "0"]
  expect readings(tab) == Readings { hopper: "70°", roughness: "steel", cone: "none" }
  expect tab.texts(css(".remark"))
    == ["It's too full for those walls. They'll follow as it drains."]
  expect figures(tab).counts() == (11_754, 11_754, 0)
  steel = color_at(tab, 49.5, 15)
  expect wood.r > wood.b + 40 and steel.b > 110 and steel.b >= steel.r - 20
}

test "a book that's cut short or has too wide a wall starts empty, and then takes a new trial" {
  set_time_limit(12m)
  good = saved_book(eight_entries()[..2])
  damaged = [copy good.first_bytes(good.size - 9), good.replace("48.2]", "48.3]")]
  tab = open_with_book(damaged[each(0..2)])
  expect rows(tab).is_empty() and tab.is_visible("Try a bin for 24 sacks, and it's entered here.")
  tab.type("Hopper", "70")
  for control in ["Fast", "Try this bin"] { tab.click(control) }
  wait_for_count(tab, 24)
  tab.reload()
  expect rows(tab) == ["70°, roughness 50, no cone | 6,803 | 0 (0.0%) | 0%"]
}

test "a trial leaves alone what another tab entered meanwhile, even if that fills the book" {
  set_time_limit(12m)
  tab = open_undrawn()
  tab.type("Hopper", "69")
  for control in ["Fast", "Try this bin"] { tab.click(control) }
  wait_for_count(tab, 23)
  others = eight_entries()[..each(7, 8)]
  tab.store(:local, "book", saved_book(others))
  wait_for_count(tab, 24)
  expect rows(tab).size == 8 and kept_book(tab).entries.starts_with(others)
  expect tab.is_visible(full_notice) == (others.size == 8)
}

test "if the browser won't keep the book, the mill runs on and the entry is still shown" {
  set_time_limit(12m)
  tab = open_undrawn()
  tab.set_storage_full(true)
  for control in ["Fast", "Try this bin"] { tab.click(control) }
  wait_for_count(tab, 24)
  wait_for_sack(tab, 26)
  expect rows(tab) == ["35°, roughness 50, no cone | 11,754 | 1,129 (11.8%) | 50%"]
  expect tab.has_text(css("body"), "couldn't be saved")
}

test "on a phone the book begins on the first screen, and nothing in it is cut off" {
  set_time_limit(5m)
  widest = entry_of([:stroke(40, 20, 90, 150), :roughness(100), :cone(12)], 14_000, 9599, 100)
  tab = open_with_book(saved_book([widest] + eight_entries()))
  tab.resize(each(320, 390), 800)
  wait(200ms)
  heading = tab.bounding_box(css(".book summary"))
  expect heading.y + heading.height <= 800
  expect not tab.overflows_horizontally(css("html"))
    and not tab.overflows_horizontally(css("aside"))
  expect not tab.overflows_horizontally(css(".book div:has(> table)"))
  for column in 1..=6 {
    expect not tab.overflows_horizontally(css(".book tr:last-child td:nth-child({column})"))
  }
}
