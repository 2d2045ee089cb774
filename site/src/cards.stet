// The notebook on the page, with a card for each entry.
import browser
import fields
import icons { Icon }
import extra/data_table { column }
import widgets/dialog
import ./comparison
import ./history
import ./notebook
import ./numerals
import ./pause_key
import ./picture/thumbnail { Thumbnail }
import ./rules/entries { Listed }
import ./rules/place { Place }
import ./rules/report
import ./rules/results { Results }

pub view RecordButton() {
  <div class="record">
    <button data-tip="Test it in all five places, in the notebook" on.click={notebook.record()}>
      <Icon name={icons.notebook_pen}/>
      "Record this leg"
    </button>
  </div>
}

fn download() {
  Files.download(File([report.text(notebook.all)], "duck-legs.csv", type: "text/csv"))
}

pub view Notebook() {
  <section class="notebook" aria-label="Notebook">
    <header>
      <h2>"Notebook"</h2>
      <button on.click={download()}><Icon name={icons.download}/>"Download"</button>
    </header>
    if notebook.will_not_last {
      <p class="alert warning" role="alert">
        "This browser refuses to keep the notebook, so it won't last once you leave the page."
      </p>
    }
    if notebook.all.is_empty() and not notebook.is_loading {
      <p class="hint">"It's empty. Press “Record this leg” to test a leg in all five places."</p>
    }
    <div class="spread" tabindex="-1">
      <div class="cards">
        for listed in notebook.all { <Card listed={listed}/> }
      </div>
      if not notebook.all.is_empty() { <comparison.Comparison/> }
    </div>
  </section>
}

// The duck and the graph may be a long way from a card.
fn go_to(id: Str) {
  Window.focus(id)
  Window.scroll_to(id)
}

fn load(listed: Listed) {
  history.replace_leg(listed.entry.vessels)
  go_to("close-up")
}

view Card(listed: Listed) {
  var is_renaming = false
  live name = listed.entry.name
  live is_picked = comparison.picked.has(listed.id)

  <article
    id="entry-{listed.id}"
    class="entry"
    tabindex="-1"
    aria-label={@name}
    aria-current={notebook.pointed_to == listed.id}
  >
    <Thumbnail drawn={listed.entry.vessels} label="The vessels of {@name}"/>
    <div class="title">
      <h3>{@name}</h3>
      if notebook.best_id == listed.id { <span class="best">"Best"</span> }
      <span class="testing" role="status">
        if listed.needs_test() { "Testing" }
      </span>
    </div>
    <div class="compare">
      <label>
        <input
          type="checkbox"
          aria-label="Compare {@name}"
          checked={@is_picked}
          on.change={comparison.toggle(listed.id)}
        />
        "Compare"
      </label>
      if @is_picked {
        <button class="to-graph" on.click={go_to("comparison")}>"See graph"</button>
      }
    </div>
    <div class="actions">
      <button aria-label="Load {@name}" on.click={load(listed)}>"Load"</button>
      <button aria-label="Rename {@name}" on.click={@is_renaming = true}>"Rename"</button>
      <button aria-label="Delete {@name}" on.click={notebook.ask_to_delete(listed)}>
        "Delete"
      </button>
    </div>
    if listed.results is some(found) { <Outcomes found={found} name={@name}/> }
    if @is_renaming {
      <Renaming listed={listed} on.close={@is_renaming = false}/>
    }
  </article>
}

view Renaming(listed: Listed, on.close) {
  var typed: Text = listed.entry.name
  var is_refused = false

  fn save() {
    name = entries.name_from(@typed) else {
      @is_refused = true
      return
    }

    notebook.rename(listed.id, name)
    on.close()
  }

  <dialog.Dialog
    aria-label="Rename {listed.entry.name}"
    on.close={on.close()}
    on.keydown={if not event.in_text_field { pause_key.hear_key(event) }}
  >
    <form on.submit={save()}>
      <label>"Name" <input autofocus aria-invalid={@is_refused} value={edit @typed}/></label>
      if @is_refused {
        <p class="danger" role="alert">"A name needs 1 to 30 characters."</p>
      }
      <footer>
        <button type="button" on.click={on.close()}>"Cancel"</button>
        <button class="primary">"Save"</button>
      </footer>
    </form>
  </dialog.Dialog>
}

data Row { place: Text, verdict: Text, is_well: Bool, leg: Text, body: Text, toe: Text }

Row is fields.Fields

fn row_for(found: Results, place: Place) -> Row {
  outcome = found.at(place)
  Row {
    place: place.title,
    verdict: outcome.finding.label,
    is_well: outcome.finding == :stays_well,
    leg: numerals.exact(outcome.leg_loss),
    body: numerals.exact(outcome.body),
    toe: numerals.exact(outcome.coldest_toe),
  }
}

view Outcomes(found: Results, name: Str) {
  live columns = [
    column("place", "Place", sortable: false),
    column("verdict", "Verdict", sortable: false),
    column("leg", "Leg loss, W", sortable: false, numeric: true),
    column("body", "Body, °C", sortable: false, numeric: true),
    column("toe", "Coldest toe, °C", sortable: false, numeric: true),
  ]

  live table =
    data_table.table(Place.all.map(place => row_for(found, place)), row => row.place, @columns)

  <data_table.Table table={@table} label="Results for {name}" cards={false} class="figures">
    view cell(row, field) {
      <span class.well={field == "verdict" and row.is_well}>{@table.cell_text(row, field)}</span>
    }
  </data_table.Table>
}
