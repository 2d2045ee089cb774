// What the page says and shows as time goes by.
import shading { Vec2, vec2 }
import test_tabs { BrowserTab, css, wait }
import ./browsing { drag_through, draw_line, headline, open_page, shown_marks }

with test_tabs

// Looks five times a second.
fn expect_steady_advice(tab: BrowserTab, title: Str, seconds: Int) {
  for _ in 0..5 * seconds {
    wait(200ms)
    expect headline(tab) == title
  }
}

test "a duck that pants on and off is said to be panting, until its vessels change" {
  set_time_limit(720s)
  tab = open_page()
  for label in ["Faster", "Bypass"] { tab.click(label) }
  draw_line(tab, [(-1, 16), (-4, 13), (-4, 0)])
  tab.click("Hot sand")
  wait(30s)
  expect_steady_advice(tab, "The duck is panting.", 10)
  tab.click("Faster")
  expect_steady_advice(tab, "The duck is panting.", 10)
  expect tab.attribute("Hot sand", "aria-description") == "not passed yet"

  tab.click("No vessels")
  wait(500ms)
  expect headline(tab) == "No blood is flowing."
  tab.click("Side by side")
  wait(500ms)
  expect headline(tab) != "No blood is flowing."
}

test "a duck that shivers on and off is said to be shivering" {
  set_time_limit(720s)
  tab = open_page()
  for label in ["Faster", "No vessels"] { tab.click(label) }
  draw_line(tab, [
    (-2, 0), (-1, 0), (-1, 18), (0, 19), (7, 24), (7, 20), (13, 22), (15, 21), (11, 18), (14, 18),
    (17, 17), (17, 16), (6, 16), (3, 15), (3, 4), (0, 3), (0, 0),
  ])

  wait(35s)
  tab.click("Faster")
  expect_steady_advice(tab, "The duck is shivering.", 60)
}

test "a mark goes in the very moment that the vessels change, or a panting duck comes back" {
  set_time_limit(720s)
  tab = open_page()
  for label in ["Faster", "Hot sand"] { tab.click(label) }
  wait(8s)
  expect headline(tab) == "The duck is panting." and shown_marks(tab) == ["Ice"]
  tab.click("Ice")
  expect shown_marks(tab).is_empty()

  tab.click("Hot sand")
  expect shown_marks(tab) == ["Ice"]
  tab.click("Two pairs")
  expect shown_marks(tab).is_empty()
}

test "a check mark stays when the duck moves, and goes when the vessels change" {
  set_time_limit(720s)
  tab = open_page()
  tab.click("Faster")
  wait(3s)
  tab.click("Hot sand")
  wait(1s)
  expect shown_marks(tab) == ["Ice"]
  expect tab.attribute("Ice", "aria-description") == "passed"

  tab.press("b")
  expect tab.texts(css(".tools [aria-pressed=true]")) == ["Bypass"]
  tab.press("v")
  expect tab.texts(css(".tools [aria-pressed=true]")) == ["Vessel"]
  drag_through(tab, [vec2(1.73, 0), vec2(1.73, 5)])
  wait(400ms)
  expect tab.count(css(".passed")) == 0

  tab.press("ctrl+z")
  wait(400ms)
  expect tab.is_disabled("Undo") and shown_marks(tab) == ["Ice"]
  tab.click("Redo")
  expect tab.is_enabled("Undo") and tab.is_disabled("Redo")
}

// Gives "Two pairs" a bypass from the artery to the skin, and takes the duck to the sand.
fn try_bypass_on_sand(from: Vec2, to: Vec2) -> BrowserTab {
  tab = open_page()
  for label in ["Faster", "Two pairs", "Bypass"] { tab.click(label) }
  drag_through(tab, [from, to, vec2(-3.46, -1)])
  tab.click("Hot sand")
  tab
}

test "a poor bypass gets a warning in place of a check mark, and then the duck pants" {
  set_time_limit(720s)
  tab = try_bypass_on_sand(vec2(-0.87, 15.5), vec2(-3.46, 12))
  wait(8s)
  expect headline(tab) == "The duck's comfort won't last."
  for _ in 0..16 {
    wait(500ms)
    expect not shown_marks(tab).has("Hot sand")
  }

  expect headline(tab) == "The duck is panting."
}

test "a bypass that only just keeps the duck from panting is too close to call" {
  set_time_limit(720s)
  tab = try_bypass_on_sand(vec2(-0.87, 16.5), vec2(-3.46, 14))
  wait(22s)
  expect headline(tab) == "It's too close to call."
  expect tab.attribute("Hot sand", "aria-description") == "not passed yet"
}
