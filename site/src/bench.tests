// These pages have no GPU, so time stands still in them, and the advice says where the blood goes.
import test_tabs { BrowserTab, css, open_tab, wait }
import ./browsing { close_up }

with test_tabs

const no_blood = "No blood is flowing."

fn press_keys(tab: BrowserTab, keys: Str) {
  for key in keys.split(' ') { tab.press_in(close_up, key) }
}

fn advice(tab: BrowserTab) -> Text {
  wait(200ms)
  tab.texts(css(".advice strong"))[0]
}

test "Undo takes back a stroke while the keyboard's pen is still down" {
  set_time_limit(720s)
  tab = open_tab("/")
  press_keys(tab, "e down space")
  expect advice(tab) == no_blood and tab.is_enabled("Undo")

  tab.click("Undo")
  expect advice(tab) != no_blood and tab.is_disabled("Undo")
}
