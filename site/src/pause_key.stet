// The key P. It isn't one of bench.stet's shortcuts, since those don't work in a <select> or a
// dialog, and they repeat while a key is held.
import widgets/shortcuts
import ./lab
import ./notebook

pub fn hear_key(event: KeyEvent) {
  if shortcuts.keys_of(event) != "p" { return }
  event.prevent_default()
  if not event.repeat { lab.toggle_pause() }
}

// The dialog that asks before deleting takes no key handler, and lets no key out.
task hear_key_while_asking {
  run while notebook.ask_to_delete.running

  _ = await all_of(["p", "P"], key => await toggle_at(key))
}

fn toggle_at(key: Str) {
  loop {
    await Window.wait_for_key(key)
    lab.toggle_pause()
    await Window.wait_for(["keyup"])
  }
}
