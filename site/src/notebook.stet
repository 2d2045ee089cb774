// The notebook, which the browser keeps and all tabs share.
import page
import storage
import widgets/toasts
import ./lab
import ./rules/entries { Entry }
import ./sketch

// Each entry is a record of its own, so a tab that adds one never writes over another.
live kept = storage.records<Entry>("notebook", shows_notice: false)

pub live is_loading = @kept.is_loading
pub live all = entries.list(@kept.all)
pub live will_not_last = @kept.has_failed or @kept.is_unavailable

// The entry that was last recorded, or found to have those vessels already.
pub var pointed_to: Text? = none

pub action record() {
  overlap if running

  sketch.take_over()
  drawn = lab.vessels()
  await until not @is_loading
  match entries.record(@all, drawn) {
    :new(entry) => {
      id = page.uuid()
      @kept.set(id, entry)
      point_to(id)
    }
    :known(same) => {
      toasts.show("“{same.entry.name}” already has these vessels.")
      point_to(same.id)
    }
    :full => toasts.show("The notebook is full. Delete an entry to make room.")
  }
}

fn point_to(id: Str) {
  @pointed_to = id
  Window.focus("entry-{id}")
  Window.scroll_into_view("entry-{id}")
}
