import test_tabs { css, open_tab }
import ./browsing { hold, is_paused, is_touring, names, press_keys, record_leg }

with test_tabs

test "P pauses once however long it's held, wherever the focus is but in a name" {
  set_time_limit(720s)
  tab = open_tab("/")
  tab.press("ctrl+p")
  expect not is_paused(tab)
  hold(tab, "p", 3)
  expect is_paused(tab) and is_touring(tab)

  record_leg(tab)
  tab.press_in("Place to compare in", "p")
  expect not is_paused(tab) and tab.value("Place to compare in") == "ice"

  tab.click("Rename Leg 1")
  tab.press_in("Name", "p")
  expect tab.count(css(".paused span")) == 0
  tab.press_in("Cancel", "p")
  tab.click("Cancel")
  expect is_paused(tab)

  tab.click("Delete Leg 1")
  hold(tab, "p", 3)
  tab.press("escape")
  expect not is_paused(tab) and names(tab) == ["Leg 1"]
  tab.press("p")
  expect is_paused(tab)
}

test "P leaves the pen down" {
  tab = open_tab("/")
  press_keys(tab, "down left left space down p down down space ctrl+z")
  expect is_paused(tab) and tab.is_disabled("Undo") and tab.is_enabled("Redo")
}
