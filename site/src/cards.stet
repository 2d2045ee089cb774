// The notebook on the page, with a card for each entry.
import icons { Icon }
import ./notebook
import ./picture/thumbnail { Thumbnail }
import ./rules/entries { Listed }

pub view RecordButton() {
  <div class="record">
    <button data-tip="Test it in all five places, in the notebook" on.click={notebook.record()}>
      <Icon name={icons.notebook_pen}/>
      "Record this leg"
    </button>
  </div>
}

pub view Notebook() {
  <section class="notebook" aria-label="Notebook">
    <header>
      <h2>"Notebook"</h2>
    </header>
    if notebook.will_not_last {
      <p class="alert warning" role="alert">
        "This browser refuses to keep the notebook, so it won't last once you leave the page."
      </p>
    }
    if notebook.all.is_empty() and not notebook.is_loading {
      <p class="hint">"It's empty. Press “Record this leg” to test a leg in all five places."</p>
    }
    <div class="cards" tabindex="-1">
      for listed in notebook.all { <Card listed={listed}/> }
    </div>
  </section>
}

view Card(listed: Listed) {
  live name = listed.entry.name

  <article
    id="entry-{listed.id}"
    class="entry"
    tabindex="-1"
    aria-label={@name}
    aria-current={notebook.pointed_to == listed.id}
  >
    <Thumbnail drawn={listed.entry.vessels} label="The vessels of {@name}"/>
    <div class="title"><h3>{@name}</h3></div>
  </article>
}
