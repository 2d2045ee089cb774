// What the page does while the duck is paused, and afterward.
import shading { Vec2, vec2 }
import test_tabs { BrowserTab, TestColor, becomes_true, css, wait }
import ./browsing {
  advice_in, along_the_loop, close_up, color_in_landscape, color_in_lens, drag_through, draw_line,
  earn, expect_no_blood_in_changed_leg, figures, fresh_duck, has_warm_blood_at, headline, heat_made,
  is_gold, is_gray, is_gray_at, is_paused, look, names, open_page, record_leg, reload, results_of,
  shown_marks, vessels_have_changed,
}
import ./rules/designs { Design }

with test_tabs

// Some pixels from all over both canvases.
fn picture(tab: BrowserTab) -> List<TestColor> {
  look(tab)
  var colors = List<TestColor>()
  for canvas in [close_up, css(".landscape")] {
    box = tab.bounding_box(canvas)
    for k in 0..100 {
      (across, down) = (F64(k % 10) + 0.5, F64(k / 10) + 0.5)
      colors.push(tab.color_at(canvas, box.width * across / 10.0, box.height * down / 10.0))
    }
  }

  colors
}

test "a paused duck's picture, figures and wait for a mark stand still, and then go on" {
  set_time_limit(720s)
  tab = fresh_duck(Design.side_by_side.vessels(), :ice)
  wait(1.5s)
  expect not is_paused(tab)
  tab.click("Pause")
  (at_first, made) = (figures(tab), heat_made(tab))
  wait(1s)
  before = picture(tab)
  wait(30s)
  expect picture(tab) == before and figures(tab) == at_first
  expect is_paused(tab) and shown_marks(tab).is_empty()

  tab.click("Pause")
  wait(5s)
  expect not is_paused(tab) and shown_marks(tab) == ["Ice"]
  wait(5s)
  expect (heat_made(tab) - made - 47).abs() <= 3
  expect picture(tab) != before
}

// The figures after 30 seconds of running.
fn run_with_pauses(pauses: Int) -> List<Text> {
  tab = fresh_duck(Design.far_apart.vessels(), :water)
  for k in 0..3 {
    wait(6s)
    if k >= pauses { continue }
    tab.click("Pause")
    wait(10s)
    tab.click("Pause")
  }

  wait(12s)
  expect (heat_made(tab) - 195).abs() <= 5 and tab.texts(css(".label.body")) == ["Body 39.2°"]
  shown = figures(tab)
  tab.close()
  shown
}

test "a duck that's paused three times ends up just as one that never was" {
  set_time_limit(720s)
  expect run_with_pauses(3) == run_with_pauses(0)
}

// This duck pants for a moment several times a second, so most pauses catch it well.
test "the advice doesn't forget a trouble during a pause, or just after one" {
  set_time_limit(720s)
  tab = open_page()
  for label in ["Faster", "Bypass"] { tab.click(label) }
  draw_line(tab, [(-1, 16), (-4, 13), (-4, 0)])
  tab.click("Hot sand")
  wait(30s)
  tab.click("Faster")

  var caught_well = 0
  for _ in 0..10 {
    wait(100ms)
    tab.click("Pause")
    wait(3s)
    if tab.count(css("li.panting.idle")) == 1 { caught_well += 1 }
    expect headline(tab) == "The duck is panting."
    tab.click("Pause")
    expect headline(tab) == "The duck is panting."
  }

  expect caught_well > 0
}

// ## Changes during a pause

fn paused_after_a_minute_on_the_ice() -> BrowserTab {
  tab = fresh_duck(Design.side_by_side.vessels(), :ice)
  wait(1m)
  tab.click("Pause")
  expect tab.texts(css(".toe")) == ["Toe 1.4°", "Toe 1.5°", "Toe 5.0°"]
    and shown_marks(tab) == ["Ice"]
  tab
}

test "a place that's chosen during a pause shows at once, and only warms the toes afterward" {
  set_time_limit(720s)
  tab = paused_after_a_minute_on_the_ice()
  before = figures(tab)
  tab.click("Hot sand")
  look(tab)
  sand = color_in_landscape(tab, vec2(-25, 24))
  expect sand.r > sand.g > sand.b and sand.r > 200
  wait(30s)
  expect is_paused(tab) and figures(tab) == before and shown_marks(tab) == ["Ice"]

  tab.click("Pause")
  wait(10s)
  toes =
    tab.texts(css(".toe")).filter_map(toe => toe.replace("Toe ", "").replace("°", "").to_float())
  expect toes.size == 3 and toes.all(toe => 21.0 <= toe <= 25.0)
}

test "a bypass that's drawn during a pause shows shut, and Faster waits for the pause to end" {
  set_time_limit(720s)
  tab = paused_after_a_minute_on_the_ice()
  (before, made) = (figures(tab), heat_made(tab))
  for label in ["Faster", "Bypass"] { tab.click(label) }
  draw_line(tab, [(-1, 16), (-4, 15), (-4, 0)])
  look(tab)
  wall = color_in_lens(tab, vec2(-3.46 - 0.14, 8))
  expect wall.g > 170 and wall.g > wall.r + 20 and is_gray(color_in_lens(tab, vec2(-3.46, 8)))
  expect shown_marks(tab).is_empty() and figures(tab) == before

  tab.click("Undo")
  look(tab)
  expect color_in_lens(tab, vec2(-3.46 - 0.14, 8)).g < 130
  expect is_paused(tab) and shown_marks(tab) == ["Ice"] and figures(tab) == before

  tab.click("Pause")
  wait(10s)
  expect (heat_made(tab) - made - 188).abs() <= 10
}

test "a layout that's chosen during a pause gets its blood when the pause ends" {
  set_time_limit(720s)
  tab = paused_after_a_minute_on_the_ice()
  budget = tab.texts(css(".label.body, .ledger"))
  tab.click("Far apart")
  look(tab)
  expect is_gray(color_in_lens(tab, vec2(-2.6, 5)))
  expect tab.texts(css(".label.body, .ledger")) == budget
  expect is_paused(tab) and not is_gold(color_in_lens(tab, vec2(-0.43, 4.5)))

  tab.click("Pause")
  wait(2s)
  look(tab)
  expect has_warm_blood_at(tab, vec2(-2.6, 3))
}

test "a path that's cut during a pause shows no blood, and Undo brings back the very same picture" {
  set_time_limit(720s)
  tab = paused_after_a_minute_on_the_ice()
  (before, drawn) = (figures(tab), picture(tab))
  budget = tab.texts(css(".label.body, .ledger"))
  expect is_gold(color_in_lens(tab, vec2(-0.43, 4.5)))

  tab.click("Erase")
  drag_through(tab, [vec2(0, 8), vec2(0, 9)])
  look(tab)
  expect is_gray_at(tab, vec2(-0.87, 3))
  expect not is_gold(color_in_lens(tab, vec2(-0.43, 4.5)))
  expect tab.texts(css(".gauge .down")) == ["↓ none", "↓ none", "↓ none"]
  expect tab.texts(css(".toe")) == ["No blood", "No blood", "No blood"]
  expect headline(tab) == "The vessels have changed."
  expect tab.texts(css(".label.body, .ledger")) == budget

  tab.click("Undo")
  expect picture(tab) == drawn and figures(tab) == before and is_paused(tab)
}

test "a path that's new, or mended another way, has no blood until the pause ends" {
  set_time_limit(720s)
  tab = paused_after_a_minute_on_the_ice()
  (before, budget) = (figures(tab), tab.texts(css(".label.body, .ledger")))
  tab.click("Far apart")
  expect_no_blood_in_changed_leg(tab, budget)

  tab.click("Undo")
  expect figures(tab) == before and shown_marks(tab) == ["Ice"]
  expect headline(tab) == "This leg works here."

  tab.click("Erase")
  draw_line(tab, [(0, 7), (0, 9)])
  tab.click("Vessel")
  draw_line(tab, [(0, 6), (1, 6), (1, 9), (0, 10)])
  expect_no_blood_in_changed_leg(tab, budget)
  expect along_the_loop.all(at => is_gray_at(tab, at))

  tab.click("Pause")
  wait(1s)
  look(tab)
  expect not along_the_loop.any(at => is_gray_at(tab, at))
  expect not figures(tab).any(shown => shown.contains("none") or shown == "No blood")
}

test "a leg that's mended during a pause has its mark hidden, and not lost" {
  set_time_limit(720s)
  tab = fresh_duck(Design.side_by_side.vessels(), :ice)
  earn(tab, ["Ice"])
  tab.click("Erase")
  draw_line(tab, [(-1, 8), (0, 8)])
  wait(500ms)
  tab.click("Pause")
  budget = tab.texts(css(".label.body, .ledger"))
  tab.click("Undo")
  expect_no_blood_in_changed_leg(tab, budget)

  tab.click("Hot sand")
  expect shown_marks(tab) == ["Ice"] and advice_in(tab) == vessels_have_changed
  for label in ["Ice", "Pause"] { tab.click(label) }
  expect becomes_true(20s, () => shown_marks(tab) == ["Ice"])
}

test "taking a shut bypass away during a pause leaves the blood and the figures alone" {
  set_time_limit(720s)
  tab = fresh_duck(Design.bypassed.vessels(), :ice)
  tab.click("Faster")
  wait(15s)
  tab.click("Pause")
  before = figures(tab)
  tab.click("Side by side")
  look(tab)
  expect figures(tab) == before and advice_in(tab) == vessels_have_changed
  expect not along_the_loop.any(at => is_gray_at(tab, at))
  expect is_gold(color_in_lens(tab, vec2(-0.43, 4.5)))
}

fn paused_with_its_bypass_open() -> BrowserTab {
  tab = fresh_duck(Design.bypassed.vessels(), :sand)
  tab.click("Faster")
  wait(2m / 4)
  for label in ["Pause", "Faster"] { tab.click(label) }
  expect shown_marks(tab) == ["Hot sand"]
  tab
}

test "cutting an open bypass or the vein during a pause leaves the other its blood" {
  set_time_limit(720s)
  tab = paused_with_its_bypass_open()
  (before, totals) = (figures(tab), tab.texts(css(".books")))
  toes: List<Text> = ["Toe 45.1°", "Toe 45.0°", "Toe 43.5°"]
  expect tab.texts(css(".gauge .up")) == ["↑ 37°", "↑ 38°", "↑ 39°"]
  expect tab.texts(css(".toe")) == toes

  bypass = vec2(-3.46, 10)
  tab.click("Erase")
  draw_line(tab, [(-4, 6)])
  look(tab)
  expect is_gray_at(tab, bypass) and not along_the_loop.any(at => is_gray_at(tab, at))
  expect tab.texts(css(".gauge .up")) == ["↑ 41°", "↑ 40°", "↑ 41°"]
  expect tab.texts(css(".toe")) == toes and tab.texts(css(".books")) == totals

  tab.click("Undo")
  draw_line(tab, [(0, 6)])
  look(tab)
  expect along_the_loop.map(at => is_gray_at(tab, at)) == [false, false, true, true]
  expect not is_gray_at(tab, bypass)
  expect tab.texts(css(".gauge .up")) == ["↑ 36°", "↑ 37°", "↑ 39°"]
  expect tab.texts(css(".toe")) == ["No blood", "No blood", "No blood"]
  expect tab.texts(css(".books")) == totals

  tab.click("Undo")
  expect figures(tab) == before and shown_marks(tab) == ["Hot sand"]
}

fn making_and_flapping(tab: BrowserTab) -> List<Text> {
  tab.texts(css(".budget:first-child h2, li.flapping"))
}

test "a duck that's taken to the bath during a pause only flaps when the pause ends" {
  set_time_limit(720s)
  tab = paused_with_its_bypass_open()
  tab.click("Bath time")
  expect tab.texts(css(".legend p")) == ["Air 3°, water 4°"]
  wait(1s)
  expect making_and_flapping(tab) == ["Making 4.7 W", "flapping 0.0"]

  tab.click("Pause")
  wait(1s)
  expect making_and_flapping(tab) == ["Making 9.7 W", "flapping 5.0"]
}

// ## The notebook and other tabs

test "the notebook works during a pause, which neither another tab nor a reload has" {
  set_time_limit(720s)
  tab = fresh_duck(Design.side_by_side.vessels(), :ice)
  other = open_page()
  tab.click("Pause")
  (before, made_by_other) = (figures(tab), heat_made(other))
  record_leg(tab)
  expect results_of(tab, "Leg 1")[0].contains("1.68")

  tab.click("Rename Leg 1")
  tab.type("Name", "")
  for key in ["P", "i", "p", "enter"] { tab.press_in("Name", key) }
  expect names(tab) == ["Pip"]
  tab.click("Load Pip")
  wait(2s)
  expect is_paused(tab) and figures(tab) == before
  expect not is_paused(other) and heat_made(other) >= made_by_other + 9

  reload(tab)
  wait(2s)
  expect not is_paused(tab) and heat_made(tab) >= 8
}
