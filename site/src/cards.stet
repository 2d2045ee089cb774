// The notebook on the page, with a card for each entry.
import fields
import icons { Icon }
import extra/data_table { column }
import ./notebook
import ./picture/thumbnail { Thumbnail }
import ./rules/entries { Listed }
import ./rules/place { Place }
import ./rules/results { Results, written }

pub view RecordButton() {
  <div class="record">
    <button data-tip="Test it in all five places, in the notebook" on.click={notebook.record()}>
      <Icon name={icons.notebook_pen}/>
      "Record this leg"
    </button>
  </div>
}

pub view Notebook() {
  <section class="notebook" aria-label="Notebook">
    <header>
      <h2>"Notebook"</h2>
    </header>
    if notebook.will_not_last {
      <p class="alert warning" role="alert">
        "This browser refuses to keep the notebook, so it won't last once you leave the page."
      </p>
    }
    if notebook.all.is_empty() and not notebook.is_loading {
      <p class="hint">"It's empty. Press “Record this leg” to test a leg in all five places."</p>
    }
    <div class="cards" tabindex="-1">
      for listed in notebook.all { <Card listed={listed}/> }
    </div>
  </section>
}

view Card(listed: Listed) {
  live name = listed.entry.name

  <article
    id="entry-{listed.id}"
    class="entry"
    tabindex="-1"
    aria-label={@name}
    aria-current={notebook.pointed_to == listed.id}
  >
    <Thumbnail drawn={listed.entry.vessels} label="The vessels of {@name}"/>
    <div class="title">
      <h3>{@name}</h3>
      if notebook.best_id == listed.id { <span class="best">"Best"</span> }
      <span class="testing" role="status">if listed.results is none { "Testing" }</span>
    </div>
    if listed.results is some(found) { <Outcomes found={found} name={@name}/> }
  </article>
}

data Row { place: Text, verdict: Text, is_well: Bool, leg: Text, body: Text, toe: Text }

Row is fields.Fields

fn row_for(found: Results, place: Place) -> Row {
  outcome = found.at(place)
  Row {
    place: place.title,
    verdict: outcome.finding.label,
    is_well: outcome.finding == :stays_well,
    leg: written(outcome.leg_loss),
    body: written(outcome.body),
    toe: written(outcome.coldest_toe),
  }
}

view Outcomes(found: Results, name: Str) {
  live columns = [
    column("place", "Place", sortable: false),
    column("verdict", "Verdict", sortable: false),
    column("leg", "Leg loses, W", sortable: false, numeric: true),
    column("body", "Body, °C", sortable: false, numeric: true),
    column("toe", "Coldest toe, °C", sortable: false, numeric: true),
  ]

  live table = data_table.table(Place.all.map(place => row_for(found, place)), row => row.place, @columns)

  <data_table.Table table={@table} label="Results for {name}" cards={false} class="figures">
    view cell(row, field) {
      <span class.well={field == "verdict" and row.is_well}>{@table.cell_text(row, field)}</span>
    }
  </data_table.Table>
}
