// Helpers for tests that read what the page says, and the book that it has saved.
import test_tabs { BrowserTab, becomes_true, css }
import ./book { Book, read_book }

// What's written beside each slider.
pub data Readings { hopper: Text, roughness: Text, cone: Text }

pub fn readings(tab: BrowserTab) -> Readings {
  [hopper, roughness, cone] = tab.texts(css(".slider span")) else panic("there are three sliders")
  Readings { hopper, roughness, cone }
}

pub fn cone_width(tab: BrowserTab) -> Int {
  readings(tab).cone.strip_suffix(" grains wide")?.to_int() else panic("there's a cone")
}

// The figures at the top of the ledger. A share that isn't known yet is a dash.
pub data Figures { poured: Int, in_bin: Int, in_sacks: Int, stagnant: Text, old_in_sacks: Text }

pub fn figures(tab: BrowserTab) -> Figures {
  [poured, in_bin, in_sacks, stagnant, old_in_sacks] =
    tab.texts(css(".figures dd")) else panic("there are five figures")
  Figures {
    poured: count_in(poured),
    in_bin: count_in(in_bin),
    in_sacks: count_in(in_sacks),
    stagnant,
    old_in_sacks,
  }
}

// Every count has to be written with its commas.
fn count_in(text: Str) -> Int {
  count = text.replace(",", "").to_int() else panic("it's a number")
  expect text == count.with_commas()
  count
}

pub fn Figures.counts(self) -> (Int, Int, Int) { (@poured, @in_bin, @in_sacks) }

pub fn Figures.shares(self) -> (Text, Text) { (@stagnant, @old_in_sacks) }

pub fn picked_out(tab: BrowserTab) -> List<Text> { tab.texts(css(`.follow[aria-pressed="true"]`)) }

pub fn wait_for_sack(tab: BrowserTab, number: Int) {
  expect becomes_true(
    30s,
    () => tab.texts(css(".oldest")).any(line => line.contains("sack {number}:")),
  )
}

// What the panel says of the latest trial.
pub fn news(tab: BrowserTab) -> Text { tab.texts(css(".trial")).join("") }

pub fn wait_for_count(tab: BrowserTab, sacks: Int) {
  expect becomes_true(90s, () => news(tab) == "Trial: {sacks} of 24 sacks")
}

pub fn kept_book(tab: BrowserTab) -> Book {
  text = tab.stored(:local, "book") else return Book()
  read_book(text) else panic("the page saved a book that it can't read")
}

pub fn kept_figures(tab: BrowserTab) -> List<(Int, Int, Int?)> {
  kept_book(tab).entries.map(entry => (entry.held, entry.old_grains, entry.stagnant_percent))
}
