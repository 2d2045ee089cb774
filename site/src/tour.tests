// How the tour plays and stops, and what it does to a student's work.
import shading { vec2 }
import test_tabs { becomes_true, css, open_tab, wait }
import ./browsing {
  all_five, color_in_landscape, color_in_lens, draw_line, earn,
  expect_five_marks_in_the_polar_night, expect_no_blood_in_changed_leg, figures, fresh_duck,
  has_warm_blood_at, headline, heat_made, is_gray, is_paused, is_touring, kept_in, look, names,
  open_page, open_with, place_in, press_keys, record_layout, record_leg, reload, results_of,
  shown_marks, work_text,
}
import ./rules/designs { Design }
import ./rules/place { Place }
import ./rules/samples { winner }
import ./work { Work }

with test_tabs

test "the tour plays until a person takes over, and Undo gets their drawing back from it" {
  set_time_limit(720s)
  tab = open_page()
  expect headline(tab) == "Warmth takes a shortcut."
  wait(24s)
  expect headline(tab) == "Now pull the two apart."
  look(tab)
  expect has_warm_blood_at(tab, vec2(-2.6, 5))

  tab.click("No vessels")
  wait(20s)
  expect headline(tab) == "No blood is flowing."
  expect tab.attribute("Ice", "aria-pressed") == "true"

  tab.click("Tour")
  wait(1s)
  expect headline(tab) == "Warmth takes a shortcut."
  tab.click("Undo")
  wait(1s)
  expect headline(tab) == "No blood is flowing."
}

test "left alone, the tour shows its nine chapters, begins again, and has nothing kept" {
  set_time_limit(2880s)
  tab = open_page()
  var seen = List<(Text, Text)>()
  for _ in 0..204 {
    shown = (place_in(tab), headline(tab))
    if seen.last() != shown { seen.push(shown) }
    wait(1s)
  }

  expect seen == [
    ("Ice", "Warmth takes a shortcut."),
    ("Ice", "Now pull the two apart."),
    ("Chilly water", "Side by side again, in chilly water."),
    ("Polar night", "A shortcut can be too good."),
    ("Polar night", "Two pairs carry more blood."),
    ("Hot sand", "On hot sand, the trick backfires."),
    ("Hot sand", "A bypass lets the heat out."),
    ("Bath time", "A bath is hot work."),
    ("Chilly water", "At rest, the bypass shuts."),
  ]

  // These waits end 205 and 217 seconds after the page opened.
  wait(800ms)
  expect headline(tab) == "At rest, the bypass shuts."
  expect becomes_true(12s, () => headline(tab) == "Warmth takes a shortcut.")
  expect place_in(tab) == "Ice" and tab.stored_keys(:local).is_empty()
}

test "recording during the tour finishes the layout that it was drawing" {
  set_time_limit(720s)
  tab = open_page()
  expect becomes_true(20s, () => headline(tab) == "Now pull the two apart.")
  record_leg(tab)
  record_layout(tab, "Far apart")
  expect names(tab) == ["Leg 1"] and not is_touring(tab)
}

// ## Giving the student's work back

test "the tour's button brings back the leg, its marks, its place and its step to undo" {
  set_time_limit(720s)
  tab = open_page()
  tab.click("Two pairs")
  reload(tab)
  tab.click("Bypass")
  draw_line(tab, [(-1, 16), (-4, 15), (-4, 0)])
  earn(tab, all_five)
  tab.click("Tour")
  wait(40s)
  expect place_in(tab) == "Chilly water"

  tab.click("Tour")
  expect place_in(tab) == "Polar night" and shown_marks(tab)[..4] == all_five[..4]
  expect kept_in(tab).leg.vessels == winner() and tab.is_disabled("Redo")
  tab.click("Undo")
  expect kept_in(tab).leg.vessels == Design.two_pairs.vessels() and tab.is_disabled("Undo")

  tab.click("Redo")
  reload(tab)
  expect_five_marks_in_the_polar_night(tab)
}

test "the tour's button brings back what could be redone, and a stroke that was in hand" {
  tab = open_with(work_text(winner(), [:ice], :sand))
  for label in ["Far apart", "Undo", "Tour", "Tour"] { tab.click(label) }
  expect shown_marks(tab) == ["Ice"] and place_in(tab) == "Hot sand" and tab.is_disabled("Undo")
  tab.click("Redo")
  expect kept_in(tab).leg.vessels == Design.far_apart.vessels()

  press_keys(tab, "e down space")
  cut = kept_in(tab)
  for label in ["Tour", "Tour"] { tab.click(label) }
  expect kept_in(tab) == cut and cut.leg.vessels != Design.far_apart.vessels()
  tab.click("Undo")
  expect kept_in(tab).leg.vessels == Design.far_apart.vessels()
}

test "a tour that's stopped in another way leaves its own leg, which the next one gives back" {
  tab = open_with(work_text(winner(), Place.all, :polar))
  for label in ["Tour", each("Erase", "Ice")] { tab.click(label) }
  own = Work.read(work_text(winner(), Place.all, :polar))
  expect own == kept_in(tab) and place_in(tab) == "Ice" and shown_marks(tab).is_empty()

  for label in ["Tour", "Tour"] { tab.click(label) }
  expect own == kept_in(tab) and place_in(tab) == "Ice" and shown_marks(tab).is_empty()
  tab.click("Undo")
  expect Work.read(work_text(winner(), Place.all, :ice)) == kept_in(tab)

  // That's the tour's leg, though it's now the student who has put it there.
  tab.click("Redo")
  expect Work.read(work_text(Design.side_by_side.vessels(), [], :ice)) == kept_in(tab)
}

test "Undo brings back the marks of a leg that was left for the tour, even the tour's own first" {
  set_time_limit(720s)
  tab = open_page()
  tab.click(each("Side by side", "Two pairs"))
  earn(tab, ["Chilly water"])
  tab.click("Tour")
  wait(22s)
  expect headline(tab) == "Now pull the two apart." and shown_marks(tab).is_empty()
  tab.click("Undo")
  expect shown_marks(tab).has("Chilly water")
}

// ## What the browser keeps meanwhile
// keeping.tests also starts and stops tours at random, against a plain model.

test "nothing is kept of a first visit's tour, which plays from its start after a reload" {
  set_time_limit(720s)
  tab = open_page()
  wait(40s)
  expect place_in(tab) == "Chilly water" and tab.stored_keys(:local).is_empty()
  reload(tab)
  expect is_touring(tab) and headline(tab) == "Warmth takes a shortcut." and place_in(tab) == "Ice"

  tab.click("Tour")
  reload(tab)
  expect not is_touring(tab) and shown_marks(tab) == ["Ice"]
}

test "a drawing outlasts a tour that's stopped by a place, and the mark that the tour's leg earns" {
  set_time_limit(720s)
  tab = fresh_duck(winner(), :ice, marks: Place.all)
  tab.click("Tour")
  wait(2s)
  tab.click("Chilly water")
  wait(30s)
  expect place_in(tab) == "Chilly water" and shown_marks(tab).has("Chilly water")
  expect not shown_marks(tab).has("Hot sand")

  reload(tab)
  expect place_in(tab) == "Ice" and shown_marks(tab) == all_five
  expect kept_in(tab).leg.vessels == winner()
}

test "a drawing outlasts a tour that's stopped by a tool, until a layout changes the vessels" {
  tab = open_with(work_text(winner(), Place.all, :ice))
  for label in ["Tour", "Erase", "Side by side"] { tab.click(label) }
  tab.reload()
  expect shown_marks(tab) == all_five and kept_in(tab).leg.vessels == winner()

  for label in ["Tour", "Erase", "Far apart"] { tab.click(label) }
  tab.reload()
  expect shown_marks(tab).is_empty() and kept_in(tab).leg.vessels == Design.far_apart.vessels()
}

test "a drawing outlasts recording the tour's leg, and loading it while it's still on the duck" {
  set_time_limit(720s)
  tab = open_with(work_text(Design.far_apart.vessels(), [], :sand))
  tab.click("Tour")
  record_leg(tab)
  expect not is_touring(tab) and results_of(tab, "Leg 1")[0].starts_with("Ice Stays well 1.68 ")

  for label in ["Load Leg 1", "Chilly water"] { tab.click(label) }
  tab.reload()
  expect place_in(tab) == "Hot sand" and kept_in(tab).leg.vessels == Design.far_apart.vessels()
  expect becomes_true(1s, () => names(tab) == ["Leg 1"])

  tab.click("Load Leg 1")
  tab.reload()
  expect place_in(tab) == "Hot sand" and kept_in(tab).leg.vessels == Design.side_by_side.vessels()
}

test "a leg that the tour gives back isn't kept over another tab's, until the student changes it" {
  first = open_with(work_text(Design.far_apart.vessels(), [], :sand))
  first.click("Tour")
  second = open_tab("/")
  second.click("Two pairs")
  first.click("Tour")
  expect place_in(first) == "Hot sand" and kept_in(first).leg.vessels == Design.two_pairs.vessels()

  first.click("Polar night")
  second.reload()
  expect place_in(second) == "Polar night"
  expect kept_in(second).leg.vessels == Design.far_apart.vessels()
}

test "a tab's tour doesn't replace the leg that another made while it played" {
  set_time_limit(720s)
  first = open_tab("/")
  if each(false, true) {
    for label in ["Two pairs", "Tour"] { first.click(label) }
  }

  open_tab("/").click("Far apart")
  first.click(each("Tour", "Erase"))
  expect not is_touring(first) and kept_in(first).leg.vessels == Design.far_apart.vessels()
}

// ## During a pause

test "a pause holds the tour, and outlasts it, until the tour is started again" {
  set_time_limit(720s)
  tab = open_page()
  wait(4.8s)
  tab.press("p")
  wait(1m)
  expect is_touring(tab) and headline(tab) == "Warmth takes a shortcut."

  tab.press("p")
  wait(12.5s)
  expect headline(tab) == "Warmth takes a shortcut."
  wait(1s)
  expect headline(tab) == "Now pull the two apart."

  for label in ["Pause", "Tour"] { tab.click(label) }
  made = heat_made(tab)
  wait(2s)
  expect is_paused(tab) and not is_touring(tab) and heat_made(tab) == made

  tab.click("Tour")
  wait(2s)
  expect is_touring(tab) and not is_paused(tab) and heat_made(tab) > made
}

test "a pause holds the tour halfway through drawing a layout" {
  set_time_limit(720s)
  tab = open_page()
  wait(18.4s)
  tab.click("Pause")
  wait(10s)
  look(tab)

  // The artery of "Far apart" is there, and its vein isn't yet.
  (artery, vein) = (vec2(-2.6, 5), vec2(2.6, 5))
  expect is_gray(color_in_lens(tab, artery)) and not is_gray(color_in_lens(tab, vein))
  expect is_touring(tab) and headline(tab) == "Now pull the two apart."

  // Stopping the tour finishes the layout, but only the end of the pause fills it with blood.
  button = each("Pause", "Tour")
  tab.click(button)
  wait(3s)
  look(tab)
  if button == "Pause" {
    expect has_warm_blood_at(tab, artery)
  } else {
    expect is_gray(color_in_lens(tab, artery)) and is_gray(color_in_lens(tab, vein))
  }
}

// The pauses come at every moment round the end of a chapter, and while the next is being drawn.
test "no chapter begins during a pause, and many pauses don't hurry the tour's pen" {
  set_time_limit(720s)
  (paused, never_paused) = (tour_with_pauses(1s), tour_with_pauses(0s))
  expect paused == never_paused
}

fn tour_with_pauses(each_for: Duration) -> List<Text> {
  tab = open_page()
  wait(17.6s)
  for _ in 0..40 {
    wait(10ms)
    if each_for == 0s { continue }
    tab.press_in("Pause", "enter")
    before = headline(tab)
    wait(each_for)
    expect headline(tab) == before
    tab.press_in("Pause", "enter")
  }

  wait(3s)
  shown = figures(tab) + [headline(tab)]
  tab.close()
  shown
}

test "the tour's button gives a student's work back during a pause, and leaves the duck paused" {
  set_time_limit(720s)
  tab = fresh_duck(Design.two_pairs.vessels(), :sand)
  tab.click("Tour")
  wait(2s)
  tab.click("Pause")
  budget = tab.texts(css(".label.body, .ledger"))
  tab.click("Tour")
  wait(1s)
  expect_no_blood_in_changed_leg(tab, budget)
  expect is_paused(tab) and place_in(tab) == "Hot sand"
  expect color_in_landscape(tab, vec2(-25, 24)).r > 200
  expect is_gray(color_in_lens(tab, vec2(1.73, 8)))
}
