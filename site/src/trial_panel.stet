// The part of the panel for trying a bin, and the book of those that have been tried.
import json
import extra/data_table
import ./book { Entry, most_entries, trial_grains, trial_sacks }
import ./controls
import ./outline { Outline }
import ./survey { share_text }

pub view TrialPanel() {
  <section aria-label="Trials">
    <div class="trying">
      <button aria-disabled={not controls.can_try} on.click={controls.start_trial()}>
        "Try this bin"
      </button>
      <div role="status">
        if controls.trial is some(trial) {
          <p class="trial">
            if trial.progress == :called_off {
              "Trial called off."
            } else {
              "Trial: {trial.sacks} of {trial_sacks} sacks"
            }
          </p>
        }
        if not controls.can_try {
          <p class="book-full">"The book is full. Strike out a trial first."</p>
        }
      </div>
    </div>
    <details class="book" open>
      <summary>
        "Book of trials "
        <span class="muted">"{controls.book.entries.size} of {most_entries}"</span>
      </summary>
      if controls.book.entries.is_empty() {
        <p class="muted">"Try a bin for {trial_sacks} sacks, and it's entered here."</p>
      } else {
        <Entries/>
      }
    </details>
  </section>
}

view Entries() {
  live columns = [
    data_table.column("outline", "Bin", has_data: false),
    data_table.column("design", "Design", cell_class: "wrap", has_data: false),
    data_table.column("held", "Held", sortable: false),
    data_table.column("old_grains", "Old", sortable: false),
    data_table.column("stagnant_percent", "Stagnant", sortable: false),
    data_table.actions_column("Actions", width: 72),
  ]

  live ranked = controls.book.ranking().map(place => copy controls.book.entries[place])
  live table = data_table.table(@ranked, entry => json.encode(entry.design), @columns)

  <data_table.Table table={@table} label="Book of trials" cards={false}>
    view row(index, row) {
      <data_table.TableRow
        table={@table}
        index={index}
        row={row}
        cell={EntryCell}
        aria-current={row.record.design.is_same_bin_as(controls.settings.design)}
      />
    }
  </data_table.Table>
}

view EntryCell(entry: Entry, field: Text) {
  match field {
    "outline" => <Outline design={entry.design}/>
    "design" => "{name_of(entry)}"
    "held" => "{entry.held.with_commas()}"
    "old_grains" => "{entry.old_grains.with_commas()} ({share_text(entry.old_grains, trial_grains)})"
    "stagnant_percent" => if entry.stagnant_percent is some(percent) { "{percent}%" } else { "–" }
    else => {
      <button class="small" aria-label="Use {name_of(entry)}" on.click={controls.use_entry(entry)}>
        "Use"
      </button>
      <button
        class="small ghost"
        aria-label="Strike out {name_of(entry)}"
        on.click={controls.strike_out(entry)}
      >
        "Strike out"
      </button>
    }
  }
}

fn name_of(entry: Entry) -> Text {
  design = entry.design
  walls = if design.is_hand_drawn(entry.slope) { "drawn by hand" } else { "{entry.slope}°" }
  cone = if design.cone_width() == 0 { "no cone" } else { "cone {design.cone_width()} wide" }
  "{walls}, roughness {design.roughness_percent()}, {cone}"
}
