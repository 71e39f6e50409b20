// The book of trials: what it takes in, the order that it's read in, and how it's kept.
import fields
import json { Json }
import ./bin { sack_size }
import ./design { Design }
import ./lattice { cell_count }

pub const trial_sacks = 24
pub const trial_grains = trial_sacks * sack_size
pub const most_entries = 8

// What came of trying one bin.
// - `slope` is where the hopper's slider stood, even if the walls were then drawn by hand.
// - `held` is how many grains it started with.
// - `stagnant_percent` is none if the last sack emptied the bin.
pub data Entry { design: Design, slope: Int, held: Int, old_grains: Int, stagnant_percent: Int? }
Entry is Json
pub Entry is fields.Fields

// The entries are in the order that they were made.
pub type Book { pub readonly entries: List<Entry> }
  claim @entries.size <= 8
  // No bin has a second entry.
  // allow(slow-guard): the claim above is tested first, and stops at eight entries.
  claim every later in 0..@entries.size {
    every earlier in 0..later {
      not @entries[earlier].design.is_same_bin_as(@entries[later].design)
    }
  }
  // Nothing but striking out takes an entry away, or changes one.
  claim every method except [strike_out] {
    @entries.size >= old @entries.size
      and every place, entry in old @entries { identical(@entries[place], entry) }
  }

pub Book is Json

pub fn Book.new() -> Book { Book { entries: [] } }

// It's none unless every entry is one that a trial could have made.
pub fn read_book(text: Str) -> Book? {
  claim if result is some(book) {
    every entry in book.entries { entry.design.could_be_made(entry.slope) }
  }

  book = try json.try_decode<Book>(text)
  if book.entries.all(entry => entry.could_be_made()) { book } else { none }
}

fn Entry.could_be_made(self) -> Bool {
  @design.could_be_made(@slope)
    and 0 < @held < cell_count
    and 0 <= @old_grains <= trial_grains
    and (@stagnant_percent is none or @stagnant_percent is some(0..=100))
}

pub fn Book.has(self, design: Design) -> Bool {
  claim result == any entry in @entries { entry.design.is_same_bin_as(design) }

  @entries.any(entry => entry.design.is_same_bin_as(design))
}

pub fn Book.has_place_for(self, design: Design) -> Bool {
  claim result == (@entries.size < 8 or @has(design))

  @entries.size < most_entries or @has(design)
}

// A bin that's in the book already keeps the entry that it has.
pub fn Book.enter(edit self, entry: Entry) {
  claim if old @entries.size < 8 and not old @has(entry.design) {
    identical(@entries, old @entries + [entry])
  } else {
    identical(self, old self)
  }

  if @entries.size < most_entries and not @has(entry.design) { @entries.push(entry) }
}

pub fn Book.strike_out(edit self, design: Design) {
  claim identical(@entries, (old @entries).filter(entry => not entry.design.is_same_bin_as(design)))

  @entries.retain(entry => not entry.design.is_same_bin_as(design))
}

// The places of the entries, in the order that they're read.
pub fn Book.ranking(self) -> List<Int> {
  claim is_permutation(result, range_list(0, @entries.size))

  // Fewest old grains comes first, then the bin that held more, and then the earlier entry.
  claim every k in 1..result.size {
    (above, below) = (@entries[result[k - 1]], @entries[result[k]])
    above.old_grains <= below.old_grains
      and if above.old_grains == below.old_grains {
        above.held > below.held or (above.held == below.held and result[k - 1] <= result[k])
      }
  }

  List
    .filled_by(@entries.size, place => place)
    .sorted_by(place => (@entries[place].old_grains, -@entries[place].held, place))
}
