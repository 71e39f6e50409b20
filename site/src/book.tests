import ./helpers { Touch, book_of, design_after }

fn made_up_entry(slope: Int, old_grains: Int = 0, held: Int = 9000) -> Entry {
  Entry { design: Design(F32(slope), 0.5), slope, held, old_grains, stagnant_percent: 7 }
}

fn slopes_in(book: Book) -> List<Int> { book.ranking().map(place => book.entries[place].slope) }

test "fewest old grains comes first, then the bin that held more, and then the earlier entry" {
  var book = book_of([
    made_up_entry(10, 5, 9999),
    made_up_entry(40),
    made_up_entry(20),
    made_up_entry(30, held: 9001),
  ])
  expect slopes_in(book) == [30, 40, 20, 10]

  // A bin that's tried again keeps its place, unless it was struck out first.
  book.enter(made_up_entry(40))
  expect slopes_in(book) == [30, 40, 20, 10]
  book.strike_out(Design(40, 0.5))
  expect slopes_in(book) == [30, 20, 10]
  book.enter(made_up_entry(40))
  expect slopes_in(book) == [30, 20, 40, 10]
}

test "a full book drops nothing, and has a place only for the bins that are in it" {
  var book = book_of(List.filled_by(8, k => made_up_entry(10 + k, old_grains: 100)))
  expect book.has_place_for(Design(17, 0.5)) and not book.has_place_for(Design(60, 0.5))
  book.enter(made_up_entry(60))
  expect slopes_in(book) == [10, 11, 12, 13, 14, 15, 16, 17]
  book.strike_out(Design(12, 0.5))
  expect book.has_place_for(Design(60, 0.5))
}

test "any bin that the controls make is read back exactly" (
  bins: List<List<Touch>>,
  is_empty: Bool,
) {
  book = book_of(bins.map(touches => {
    (design, slope) = design_after(touches)
    Entry { ..made_up_entry(slope), design, stagnant_percent: if is_empty { none } else { 100 } }
  }))

  expect read_book(json.encode(book))?.entries == book.entries
}

test "a book that's cut short anywhere can't be read" {
  text = json.encode(book_of([made_up_entry(35), made_up_entry(70)]))
  for size in 0..text.size { expect read_book(text.first_bytes(size)) is none }
}

test "a book can't be read if any entry is one that no trial could have made" {
  text = json.encode(book_of([made_up_entry(70), made_up_entry(35)]))
  changes = [
    ("48.2]", "48.3]"),
    ("48.2]", "48.2,48.2]"),
    ("48.2]", "1e99]"),
    (`"slope":35`, `"slope":0`),
    (`"roughness":0.5`, `"roughness":2`),
    (`"radius":0`, `"radius":31`),
    (`"radius":0`, `"radius":-1`),
    (`"spare_notches":0`, `"spare_notches":31`),
    (`"spare_notches":0`, `"spare_notches":-1`),
    (`"radius":0`, `"radius":3e38`),
    (`"y":104.5`, `"y":3e38`),
    (`"x":0`, `"x":-3e38`),
    (`"held":9000`, `"held":-1`),
    (`"old_grains":0`, `"old_grains":9601`),
    (`"stagnant_percent":7`, `"stagnant_percent":101`),
  ]
  expect read_book(text) is not none
  for (from, to) in changes { expect read_book(text.replace(from, to)) is none }
}

fn kept(entries: List<Entry>) -> Text { "\{\"entries\":{json.encode(entries)}}" }

test "a book can't be read if it has nine entries, or a bin twice" {
  expect read_book(kept(List.filled_by(8, k => made_up_entry(10 + k)))) is not none
  expect read_book(kept(List.filled_by(9, k => made_up_entry(10 + k)))) is none
  expect read_book(kept([made_up_entry(35), made_up_entry(36), made_up_entry(35, old_grains: 1)]))
    is none
}
