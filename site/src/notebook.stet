// The notebook, which the browser keeps and all tabs share.
import page
import storage
import worker
import widgets/dialog
import widgets/toasts
import ./lab
import ./rules/entries { Entry, Listed, Name }
import ./rules/exam
import ./rules/place { Place }
import ./rules/results { Outcome, Results }
import ./rules/vessels { Vessels }
import ./sketch

// Each entry is a record of its own, so a tab that adds one never writes over another.
live kept = storage.records<Entry>("notebook", shows_notice: false)

// Results are kept apart, under the same ids, so a test that ends late can't undo another tab's
// renaming or deleting.
live tested = storage.records<Results>("notebook-results", shows_notice: false)

pub live is_loading = @kept.is_loading or @tested.is_loading
pub live all = if @is_loading { [] } else { entries.list(@kept.all, @tested.all) }
pub live best_id = entries.best(@all).map(k => @all[k].id)
pub live will_not_last = @kept.has_failed or @kept.is_unavailable

// The entry that was last recorded, or found to have those vessels already.
pub var pointed_to: Text? = none

pub action record() {
  overlap if running

  sketch.take_over()
  drawn = lab.vessels()
  await until not @is_loading
  match entries.record(@all, drawn) {
    :new(entry) => {
      id = page.uuid()
      @kept.set(id, entry)
      point_to(id)
    }
    :known(same) => {
      toasts.show("“{same.entry.name}” already has these vessels.")
      point_to(same.id)
    }
    :full => toasts.show("The notebook is full. Delete an entry to make room.")
  }
}

fn point_to(id: Str) {
  @pointed_to = id
  Window.focus("entry-{id}")
  Window.scroll_into_view("entry-{id}")
}

pub fn rename(id: Str, name: Name) { @kept.change(id, entry => entry.name = name) }

pub action ask_to_delete(listed: Listed) {
  skip if running

  question = "Delete “{listed.entry.name}”?"
  if await dialog.confirm(
    question,
    detail: "This can't be undone.",
    accept: "Delete",
    is_destructive: true,
  ) {
    delete(listed.id)
  }
}

// This is only public so that app.stet can claim when it's called.
pub fn delete(id: Str) {
  @kept.remove(id)
  @tested.remove(id)
}

// ## Testing

live next_to_test = @all.first_where(listed => listed.needs_test())

// Every tab tests what's unfinished, since any other may close. They all get the same results.
task test_entries {
  run while @next_to_test is not none
  restart on @next_to_test?.id

  next = copy (@next_to_test else return)
  outcomes = await all_of(Place.all, place => await test_in(next.entry.vessels, place))
  @tested.set(next.id, Results { outcomes, edition: results.graph_edition })
}

// The work is done on another core. A worker's script can fail to load, as when the network is
// down.
fn test_in(drawn: Vessels, place: Place) -> Outcome {
  loop {
    if await worker.run(() => exam.outcome(drawn, place)) is some(found) { return found }
    await sleep(2s)
  }
}
