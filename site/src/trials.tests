import shading { vec2 }
import test_tabs { BrowserTab, becomes_true, css, wait }
import ./book { Book, read_book }
import ./looking { drag, open_undrawn, point_at }

with test_tabs

fn news(tab: BrowserTab) -> Text { tab.texts(css(".trial")).join("") }

fn wait_for_count(tab: BrowserTab, sacks: Int) {
  expect becomes_true(90s, () => news(tab) == "Trial: {sacks} of 24 sacks")
}

fn kept_book(tab: BrowserTab) -> Book {
  text = tab.stored(:local, "book") else return Book()
  read_book(text) else panic("the page saved a book that it can't read")
}

fn kept_figures(tab: BrowserTab) -> List<(Int, Int, Int?)> {
  kept_book(tab).entries.map(entry => (entry.held, entry.old_grains, entry.stagnant_percent))
}

fn pour_by_hand(tab: BrowserTab, time: Duration) {
  point_at(tab, 0, -10)
  tab.pointer_down()
  wait(time)
  tab.pointer_up()
}

test "a bin gets one entry and the same figures, whatever the speed and whatever came before" {
  set_time_limit(20m)
  tab = open_undrawn()
  expect news(tab) == ""
  tab.click("Try this bin")
  expect news(tab) == "Trial: 0 of 24 sacks" and tab.attribute("Steady", "aria-pressed") == "true"
  wait_for_count(tab, 23)
  expect kept_figures(tab).is_empty()
  wait_for_count(tab, 24)
  expect kept_figures(tab) == [(11_754, 1129, 50)]

  // What's done once the last sack has filled takes nothing back.
  tab.click("Shut the outlet")
  pour_by_hand(tab, 1s)
  for control in ["Deliver oats", "Carts keep coming", "Fast"] { tab.click(control) }
  expect news(tab) == "Trial: 24 of 24 sacks" and kept_figures(tab) == [(11_754, 1129, 50)]

  // A book keeps a bin's first figures, so one run empties it, to see what the second trial gets.
  if each(false, true) { tab.store(:local, "book", `{"entries":[]}`) }
  tab.click("Try this bin")
  expect tab.is_visible("Shut the outlet") and tab.is_checked("Carts keep coming")
  wait_for_count(tab, 3)
  for control in ["Pause", "No. 1, red wheat", "Hatch stagnant"] { tab.click(control) }
  point_at(tab, 0, 100)
  tab.pointer_down()
  wait(1s)
  tab.pointer_up()
  tab.click("Fast")
  wait_for_count(tab, 24)
  expect kept_figures(tab) == [(11_754, 1129, 50)]
}

type Meddling =
  | outlet
  | gate
  | carts
  | roughness
  | hopper
  | wall
  | cone
  | moved_cone
  | order
  | pour
  | full
  | empty

// Each is undone at once, if it can be.
fn meddle(tab: BrowserTab, meddling: Meddling) {
  match meddling {
    :outlet => for control in ["Shut the outlet", "Open the outlet"] { tab.click(control) }
    :gate => for _ in 0..2 { drag(tab, vec2(0, 138), vec2(0, 138)) }
    :carts => for _ in 0..2 { tab.click("Carts keep coming") }
    :roughness => for amount in ["51", "50"] { tab.type("Roughness", amount) }
    :hopper => for amount in ["36", "35"] { tab.type("Hopper", amount) }
    :wall => {
      drag(tab, vec2(48, 15), vec2(20, 60))
      tab.type("Hopper", "36")
      tab.type("Hopper", "35")
    }
    :cone => for amount in ["11", "10"] { tab.type("Cone", amount) }
    :moved_cone => drag(tab, vec2(0, 100), vec2(5, 90))
    :order => tab.click("Deliver maize")
    :pour => pour_by_hand(tab, 0s)
    :full => tab.click("Start again, full")
    :empty => tab.click("Start again, empty")
  }
}

test "any meddling calls a trial off, even within a pause, and the panel says so until the next" {
  set_time_limit(12m)
  tab = open_undrawn()
  tab.type("Cone", "10")
  tab.click("Pause")
  for meddling in Meddling.all {
    tab.click("Try this bin")
    wait(200ms)
    expect news(tab) == "Trial: 0 of 24 sacks"
    meddle(tab, meddling)
    expect news(tab) == "Trial called off."
    wait(200ms)
    expect news(tab) == "Trial called off."
  }
}

test "a trial that's called off never enters the book, though the mill runs on past 24 sacks" {
  set_time_limit(12m)
  tab = open_undrawn()
  for control in ["Fast", "Try this bin"] { tab.click(control) }
  wait_for_count(tab, 10)
  tab.click("Pause")
  meddle(tab, each(Meddling.outlet, Meddling.roughness, Meddling.order))
  tab.click("Fast")
  looking.wait_for_sack(tab, 26)
  expect news(tab) == "Trial called off." and kept_figures(tab).is_empty()
}

test "trying a bin during a trial, or during a pour, begins afresh" {
  set_time_limit(12m)
  tab = open_undrawn()
  for control in ["Fast", "Try this bin"] { tab.click(control) }
  wait_for_count(tab, 2)
  tab.click("Try this bin")
  expect news(tab) == "Trial: 0 of 24 sacks"
  wait_for_count(tab, 1)

  point_at(tab, 0, -10)
  tab.pointer_down()
  wait(500ms)
  tab.press_in("Try this bin", "enter")
  wait_for_count(tab, 24)
  expect kept_figures(tab) == [(11_754, 1129, 50)]
}
