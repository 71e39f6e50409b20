import test_tabs { BrowserTab, css, wait }
import ./gestures { pour_by_hand }
import ./looking { brightness_at, crop_at, open_mill, open_undrawn, watch_for }
import ./reading { figures, picked_out, wait_for_sack }

with test_tabs

test "the ledger follows two deliveries from the cart into the sacks" {
  set_time_limit(5m)
  tab = open_undrawn()
  tab.click("Start again, empty")
  tab.click("Fast")
  wait(1s)
  expect figures(tab).counts() == (0, 0, 0) and figures(tab).shares() == ("–", "–")
  expect tab.is_visible("The bin is empty.")
  for crop in ["oats", "maize"] {
    tab.click("Deliver {crop}")
    wait(3s)
  }

  expect figures(tab).counts() == (3200, 3200, 0) and figures(tab).shares() == ("–", "–")
  expect tab.texts(css("tbody td"))
    == ["No. 1, oats", "1600", "0", "0", "No. 2, maize", "1600", "0", "0"]
  expect tab.is_visible("No sack is full yet.")
  tab.click("Open the outlet")
  expect test_tabs.becomes_true(2s, () => not tab.is_visible("No sack is full yet."))

  // The funnel has already drawn some maize into the first sack.
  (oats, maize) = (tab.texts(css("tbody td"))[3], tab.texts(css("tbody td"))[7])
  expect (oats.to_int() else 0) + (maize.to_int() else 0) == 400
    and tab.count(css(".blend .swatch")) == 2
  expect tab.texts(css(".oldest")) == ["Oldest in sack 1: {oats} grains of No. 1, oats"]
  tab.type("Roughness", "0")
  wait(9s)

  // A few oats cling to the hopper until all the maize has gone, and so are old.
  expect figures(tab).counts() == (3200, 0, 3200) and figures(tab).shares() == ("–", "0.4%")
}

test "an order arrives whole, though it's twice interrupted by hand" {
  set_time_limit(5m)
  tab = open_undrawn()
  tab.click("Start again, empty")
  tab.click("Deliver oats")
  for _ in 0..2 {
    wait(1s)
    pour_by_hand(tab, 600ms)
    wait(200ms)
  }

  wait(7s)
  rows = tab.texts(css("tbody td")).chunks(4).list()
  expect rows.map(row => row[0]) == ["No. 1, oats", "No. 2, red wheat", "No. 3, maize"]
  expect rows[0][1..] == ["1600", "0", "0"]
}

// The claims end at the mill, so this covers the page that holds it and hands it the controls.
test "with the outlet shut, no control but starting again takes grain from the bin or the sacks" {
  set_time_limit(5m)
  tab = open_undrawn()
  tab.click("Carts keep coming")
  wait(1s)
  tab.click("Shut the outlet")
  wait(500ms)
  (poured, in_bin, in_sacks) = figures(tab).counts()
  expect in_sacks > 0 and poured == in_bin + in_sacks
  for (slider, amount) in [("Hopper", "45"), ("Roughness", "10"), ("Cone", "8")] {
    tab.type(slider, amount)
    wait(500ms)
    expect figures(tab).counts() == (poured, in_bin, in_sacks)
  }

  for control in ["Pause", "Slow", "Hatch stagnant", "No. 2, maize", "Fast"] {
    tab.click(control)
    wait(500ms)
    expect figures(tab).counts() == (poured, in_bin, in_sacks)
  }

  tab.click("Deliver oats")
  wait(3s)
  expect figures(tab).counts() == (poured + 1600, in_bin + 1600, in_sacks)
}

test "about half of the first bin turns out to be stagnant" {
  set_time_limit(5m)
  tab = open_undrawn()
  tab.click("Fast")
  wait(4s)
  percent = figures(tab).stagnant.strip_suffix("%")?.to_int() else panic("there's no figure")
  expect 45 <= percent <= 60

  // No delivery has all left yet, so the columns add up to the figures above them.
  rows = tab.texts(css("tbody td")).chunks(4).list()
  sums = [1, 2, 3].map(k => rows.sum(row => row[k].to_int() else panic("it's a number")))
  expect figures(tab).counts() == (sums[0] + sums[2], sums[0], sums[2])
  expect (100.0 * F64(sums[1]) / F64(sums[0])).round() == F64(percent)
}

test "the rows and the line below them account for all the grain in the bin" {
  set_time_limit(5m)
  tab = open_undrawn()
  tab.click("Shut the outlet")
  for _ in 0..8 {
    pour_by_hand(tab, 600ms)
    wait(200ms)
  }

  wait(500ms)
  cells = tab.texts(css("tbody td"))
  expect cells.size == 12 * 4
  in_bin = figures(tab).in_bin
  listed = cells.chunks(4).list().sum(row => row[1].to_int() else panic("it's a number"))
  expect tab.texts(css(".unlisted"))
    == ["And {in_bin - listed} grains from 2 deliveries in between."]
}

test "picking out a delivery dims the others, until it's put back" {
  set_time_limit(12m)
  tab = open_mill()
  (maize, spelt) = (brightness_at(tab, -40, 98), brightness_at(tab, -40, 67))
  tab.click("No. 2, maize")
  watch_for(tab, 0s)
  expect brightness_at(tab, -40, 98) == maize and brightness_at(tab, -40, 67) < spelt / 2
  tab.click("No. 2, maize")
  watch_for(tab, 0s)
  expect brightness_at(tab, -40, 67) == spelt
}

test "deliveries that have all left keep their rows, and can be picked out in the sacks" {
  set_time_limit(12m)
  tab = open_mill()
  for control in ["Carts keep coming", "No. 1, red wheat", "Fast"] { tab.click(control) }
  watch_for(tab, 32s)
  expect tab.texts(css(".remark")) == ["An empty bin. Hold above it to pour, or order a delivery."]
  rows = tab.texts(css("tbody td")).chunks(4).list()
  expect rows.size == 6 and rows.all(row => row[1..] == ["0", "0", "1959"])
  expect picked_out(tab) == ["No. 1, red wheat"] and tab.count(css(".unlisted")) == 0

  // The first sack is on the top shelf, and has only red wheat at its bottom.
  bright = brightness_at(tab, -135, -5)
  expect crop_at(tab, -135, -5) == :red_wheat
  tab.click("No. 6, oats")
  watch_for(tab, 1s)
  expect picked_out(tab) == ["No. 6, oats"] and brightness_at(tab, -135, -5) < bright / 2
}

test "a delivery's row goes, and is no longer picked out, once its sacks have gone from view" {
  set_time_limit(12m)
  tab = open_undrawn()
  tab.type("Hopper", "64")
  tab.type("Roughness", "0")
  for control in ["Start again, full", "Fast"] { tab.click(control) }
  wait(500ms)
  tab.click("No. 1, red wheat")
  wait_for_sack(tab, 20)
  expect tab.texts(css("tbody td"))[..4] == ["No. 1, red wheat", "0", "0", "1405"]
  expect picked_out(tab) == ["No. 1, red wheat"]
  wait_for_sack(tab, 40)
  expect not tab.is_visible("No. 1, red wheat") and picked_out(tab).is_empty()
}

fn marked_old(tab: BrowserTab) -> List<Text> { tab.texts(css(".delivery:has(.old) .follow")) }

test "the ledger gives the old grains' share of the sacks, and marks the deliveries that are old" {
  set_time_limit(12m)
  tab = open_undrawn()
  tab.click("Pause")
  tab.click("Start again, full")
  wait(500ms)
  expect figures(tab).old_in_sacks == "–"
  tab.click("Fast")
  wait_for_sack(tab, 4)
  expect figures(tab).old_in_sacks == "0.0%" and marked_old(tab).is_empty()

  // It's slowed down, so that the ledger is read before the next sack begins.
  wait_for_sack(tab, 23)
  tab.click("Slow")
  wait_for_sack(tab, 24)
  expect figures(tab).in_sacks == 9600 and figures(tab).old_in_sacks == "11.8%"
  expect marked_old(tab).map(name => copy name.cut(',').0) == List.filled_by(8, k => "No. {k + 1}")
  expect tab.texts(css(".old")) == List.filled(8, "old")
}
