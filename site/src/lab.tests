// What the page says and shows as time goes by.
import test_tabs { BrowserTab, wait }
import ./browsing { draw_line, headline, open_page, shown_marks }

with test_tabs

// Looks five times a second.
fn expect_steady_advice(tab: BrowserTab, title: Str, seconds: Int) {
  for _ in 0..5 * seconds {
    wait(200ms)
    expect headline(tab) == title
  }
}

test "a duck that pants on and off is said to be panting, until its vessels change" {
  set_time_limit(720s)
  tab = open_page()
  for label in ["Faster", "Bypass"] { tab.click(label) }
  draw_line(tab, [(-1, 16), (-4, 13), (-4, 0)])
  tab.click("Hot sand")
  wait(30s)
  expect_steady_advice(tab, "The duck is panting.", 10)
  tab.click("Faster")
  expect_steady_advice(tab, "The duck is panting.", 10)
  expect tab.attribute("Hot sand", "aria-description") == "not passed yet"

  tab.click("No vessels")
  wait(500ms)
  expect headline(tab) == "No blood is flowing."
  tab.click("Side by side")
  wait(500ms)
  expect headline(tab) != "No blood is flowing."
}

test "a duck that shivers on and off is said to be shivering" {
  set_time_limit(720s)
  tab = open_page()
  for label in ["Faster", "No vessels"] { tab.click(label) }
  draw_line(tab, [
    (-2, 0), (-1, 0), (-1, 18), (0, 19), (7, 24), (7, 20), (13, 22), (15, 21), (11, 18), (14, 18),
    (17, 17), (17, 16), (6, 16), (3, 15), (3, 4), (0, 3), (0, 0),
  ])

  wait(35s)
  tab.click("Faster")
  expect_steady_advice(tab, "The duck is shivering.", 60)
}

test "a mark goes in the very moment that the vessels change, or a panting duck comes back" {
  set_time_limit(720s)
  tab = open_page()
  for label in ["Faster", "Hot sand"] { tab.click(label) }
  wait(8s)
  expect headline(tab) == "The duck is panting." and shown_marks(tab) == ["Ice"]
  tab.click("Ice")
  expect shown_marks(tab).is_empty()

  tab.click("Hot sand")
  expect shown_marks(tab) == ["Ice"]
  tab.click("Two pairs")
  expect shown_marks(tab).is_empty()
}
