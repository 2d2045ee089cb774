// Undo and Redo, and the marks that they bring back. A page's first leg has the mark for the ice.
import test_tabs { becomes_true, open_tab, wait }
import ./browsing {
  all_five, draw_line, earn, earn_all_five, headline, kept_in, open_page, open_with, press_keys,
  shown_marks, work_text,
}
import ./rules/designs { Design }

with test_tabs

test "a stray piece clears all five marks, Undo brings them back, and Redo clears them again" {
  set_time_limit(720s)
  tab = open_page()
  earn_all_five(tab)
  draw_line(tab, [(3, 8), (3, 9)])
  expect shown_marks(tab).is_empty()

  wait(800ms)
  tab.click("Undo")
  wait(500ms)
  expect shown_marks(tab) == all_five and headline(tab) == "One leg for all seasons!"

  tab.click("Redo")
  wait(500ms)
  expect shown_marks(tab).all(place => place == "Ice")
}

test "after Undo, the mark where the duck stands waits until it has stopped shivering" {
  set_time_limit(720s)
  tab = open_page()
  earn(tab, ["Chilly water", "Ice"])
  tab.click("Far apart")
  wait(30s)
  tab.click("Undo")
  expect shown_marks(tab) == ["Chilly water"]
  wait(1s)
  expect shown_marks(tab) == ["Chilly water"] and headline(tab) == "The duck is shivering."

  expect becomes_true(60s, () => shown_marks(tab) == ["Ice", "Chilly water"])
  wait(200ms)
  expect headline(tab) == "This leg works here."
}

test "a leg has the marks that it had when it was last left, even with the pen down" {
  set_time_limit(720s)
  tab = open_page()
  press_keys(tab, "down left down space")
  earn(tab, ["Chilly water"])
  press_keys(tab, "down")
  earn(tab, ["Ice"])
  tab.click("Hot sand")

  tab.click("Undo")
  expect shown_marks(tab) == ["Ice", "Chilly water"]
  tab.click("Redo")
  expect shown_marks(tab) == ["Ice"]
}

test "a stroke that's drawn back clears the marks, and one Undo still brings them back" {
  ending = each("space", "down space", "down up", "down up left left")
  tab = open_tab("/")
  press_keys(tab, "down left down space down up")
  expect shown_marks(tab).is_empty()
  press_keys(tab, ending)
  expect shown_marks(tab).is_empty()

  tab.click("Undo")
  expect shown_marks(tab) == ["Ice"] and tab.is_disabled("Undo")
}

test "what changes no vessel clears no mark, and a layout that's chosen again has none" {
  tab = open_tab("/")
  tab.click("Side by side")
  press_keys(tab, "down left down space space e space down space ctrl+z ctrl+shift+z")
  expect shown_marks(tab) == ["Ice"] and tab.is_disabled("Undo")

  for label in ["Two pairs", "Side by side"] { tab.click(label) }
  expect shown_marks(tab).is_empty()
  tab.click("Undo")
  expect shown_marks(tab).is_empty()
  tab.click("Undo")
  expect shown_marks(tab) == ["Ice"]
}

test "Undo goes back just 200 steps" {
  set_time_limit(720s)
  tab = open_with(work_text(Design.empty.vessels(), [], :ice))
  for k in 0..201 {
    tab.click(if k % 2 == 0 { "Side by side" } else { "Far apart" })
  }

  for _ in 0..200 {
    expect tab.is_enabled("Undo")
    tab.click("Undo")
  }

  expect tab.is_disabled("Undo") and kept_in(tab).leg.vessels == Design.side_by_side.vessels()
}
