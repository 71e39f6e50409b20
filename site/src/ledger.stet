// The miller's books: where every grain is, and what went into the latest sack.
import extra/data_table
import ./controls
import ./survey { Blend, Survey, name_of, share_text }
import ./swatch { Swatch }

pub view Ledger(survey: Survey) {
  <section aria-label="The ledger">
    <dl class="figures">
      <div><dt>"Poured"</dt><dd>{survey.poured.with_commas()}</dd></div>
      <div><dt>"In the bin"</dt><dd>{survey.in_bin.with_commas()}</dd></div>
      <div><dt>"In sacks"</dt><dd>{survey.sacked.with_commas()}</dd></div>
      <div class="stagnant">
        <dt>"Stagnant"</dt>
        <dd>
          if survey.stagnant_percent() is some(percent) { "{percent}%" } else { "–" }
        </dd>
      </div>
      <div class="old-share">
        <dt>"Old in sacks"</dt>
        <dd>{share_text(survey.old_in_sacks, survey.sacked)}</dd>
      </div>
    </dl>
    if survey.last_blend is some(blend) {
      <BlendBar survey={survey} blend={blend}/>
    } else {
      <div class="blend"></div>
      <p class="muted">"No sack is full yet."</p>
    }
    <Stocks survey={survey}/>
  </section>
}

view BlendBar(survey: Survey, blend: Blend) {
  oldest = blend.shares.first() else return

  <div class="blend" aria-hidden="true">
    for share in blend.shares {
      <Swatch crop={survey.crops[share.delivery]} share={share.grains}/>
    }
  </div>
  <p class="oldest">
    "Oldest in sack {blend.sack + 1}: {oldest.grains.with_noun("grain", "grains")} of {name_of(survey.crops, oldest.delivery)}"
  </p>
}

view Stocks(survey: Survey) {
  live columns = [
    data_table.column("delivery", "Delivery", sortable: false, width: 169),
    data_table.column("in_bin", "In the bin", sortable: false, width: 67),
    data_table.column("stagnant", "Stagnant", sortable: false, width: 64),
    data_table.column("sacked", "Sacked", sortable: false, width: 52),
  ]

  live listed = survey.listed(controls.followed)
  live table = data_table.table(@listed, stock => "{stock.delivery}", @columns, is_paged: false)

  <data_table.Table
    table={@table}
    label="Deliveries in the bin and the sacks"
    empty="The bin is empty."
    cards={false}
  >
    view cell(stock, field) {
      if field == "delivery" {
        crop = survey.crops.get(stock.delivery) else return
        <div class="delivery">
          <button
            class="plain follow"
            data-tip="Pick out this delivery"
            aria-pressed={controls.followed == stock.delivery}
            on.click={controls.toggle_following(stock.delivery)}
          >
            <Swatch crop={crop}/><span>{name_of(survey.crops, stock.delivery)}</span>
          </button>
          if stock.is_marked_old { <span class="badge warning old">"old"</span> }
        </div>
      } else {
        "{@table.cell_text(stock, field)}"
      }
    }
  </data_table.Table>
  if @listed.size < survey.stocks.size {
    grains = survey.in_bin - @listed.sum(stock => stock.in_bin)
    deliveries = (survey.stocks.size - @listed.size).with_noun("delivery", "deliveries")
    <p class="muted unlisted">
      "And {grains.with_noun("grain", "grains")} from {deliveries} in between."
    </p>
  }
}
