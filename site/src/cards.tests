// What a student does with an entry.
import test_tabs { BrowserTab, becomes_true, css, open_tab, wait }
import ./browsing {
  close_up, delete_entry, draw_line, headline, is_touring, kept_in, names, open_page, record_layout,
  record_leg, record_vessels, rename_entry, results_of, shown_marks,
}
import ./rules/samples { runner_up, winner }
import ./rules/vessels { Vessels }
import ./rules/designs

with test_tabs

fn best(tab: BrowserTab) -> List<Text> { tab.texts(css(".entry:has(.best) h3")) }

test "a name is trimmed, a blank or long one is refused, and the old number is free again" {
  set_time_limit(720s)
  tab = open_tab("/")
  record_leg(tab)

  // These letters would choose tools anywhere else.
  rename_entry(tab, "Leg 1", "  very best ")
  expect names(tab) == ["very best"] and tab.is_focused("Rename very best")
  expect tab.texts(css(".tools [aria-pressed=true]")) == ["Vessel"]

  for refused in [Text("   "), "a".repeat(31)] {
    rename_entry(tab, "very best", refused)
    expect tab.is_visible("A name needs 1 to 30 characters.")
    tab.press("escape")
    expect names(tab) == ["very best"]
  }

  record_layout(tab, "Two pairs")
  tab.reload()
  expect becomes_true(1s, () => names(tab) == ["very best", "Leg 1"])
}

test "Download gives the figures as they're shown, under the entry's new name" {
  set_time_limit(720s)
  tab = open_tab("/")
  record_leg(tab)
  expect results_of(tab, "Leg 1")[4] == "Polar night Frozen toe 1.81 40.9 −1.4"
  rename_entry(tab, "Leg 1", `Mine, "v2"`)
  tab.click("Download")
  expect tab.downloads().map(file => file.name) == ["duck-legs.csv"]
  expect tab.downloads()[0].text().lines() == [
    "leg,place,verdict,leg_watts,body_c,coldest_toe_c",
    `"Mine, ""v2""",Ice,Stays well,1.68,41.0,1.4`,
    `"Mine, ""v2""",Hot sand,Pants,0.19,41.9,43.0`,
    `"Mine, ""v2""",Chilly water,Stays well,1.72,41.1,4.4`,
    `"Mine, ""v2""",Bath time,Pants,1.76,42.1,4.4`,
    `"Mine, ""v2""",Polar night,Frozen toe,1.81,40.9,-1.4`,
  ]
}

test "an entry is only deleted once that's confirmed, even while it's being tested" {
  set_time_limit(720s)
  tab = open_tab("/")
  for layout in ["Side by side", "Two pairs"] { record_layout(tab, layout) }
  tab.click("Delete Leg 1")
  tab.click("Cancel")
  expect names(tab) == ["Leg 1", "Leg 2"]

  delete_entry(tab, "Leg 1")
  expect results_of(tab, "Leg 2")[4].starts_with("Polar night Stays well")
  tab.reload()
  expect becomes_true(1s, () => names(tab) == ["Leg 2"])
}

test "Load stops the tour and clears the marks, unless the duck has those vessels already" {
  set_time_limit(720s)
  tab = open_tab("/")
  record_leg(tab)
  tab.click("Load Leg 1")
  expect shown_marks(tab) == ["Ice"] and tab.is_disabled("Undo")

  for label in ["No vessels", "Load Leg 1"] { tab.click(label) }
  expect shown_marks(tab).is_empty()
    and kept_in(tab).leg.vessels == designs.Design.side_by_side.vessels()
  tab.click("Undo")
  expect kept_in(tab).leg.vessels == Vessels {}

  for label in ["Tour", "Load Leg 1"] { tab.click(label) }
  expect not is_touring(tab) and tab.is_focused(close_up)
}

test "Best goes to the leg that loses least of those that always stay well, and a tie stays put" {
  set_time_limit(720s)
  tab = open_tab("/")
  record_leg(tab)
  expect results_of(tab, "Leg 1")[0].starts_with("Ice Stays well 1.68") and best(tab).is_empty()

  record_vessels(tab, runner_up())
  expect results_of(tab, "Leg 2").all(row => row.contains("Stays well"))
  expect results_of(tab, "Leg 2")[0].starts_with("Ice Stays well 3.02") and best(tab) == ["Leg 2"]

  record_vessels(tab, winner())
  on_ice = results_of(tab, "Leg 3")[0]
  expect on_ice.starts_with("Ice Stays well 2.72") and best(tab) == ["Leg 3"]

  record_vessels(tab, samples.with_line(winner(), :vessel, [(3, 8), (3, 9)]))
  expect results_of(tab, "Leg 4")[0] == on_ice and best(tab) == ["Leg 3"]
  delete_entry(tab, "Leg 3")
  expect best(tab) == ["Leg 4"]
}

test "results don't depend on the duck or on Faster, and give the duck no mark" {
  set_time_limit(720s)
  tab = open_page()
  for label in ["Faster", "Bypass"] { tab.click(label) }
  draw_line(tab, [(-1, 14), (-4, 12), (-4, 0)])
  for place in ["Hot sand", "Bath time"] {
    tab.click(place)
    wait(2m / 4)
  }

  tab.click("Faster")
  record_leg(tab)
  first = results_of(tab, "Leg 1")
  wait(1s)
  expect first[3].starts_with("Bath time Stays well")
  expect shown_marks(tab).is_empty() and headline(tab) == "The duck is panting."

  delete_entry(tab, "Leg 1")
  expect names(tab).is_empty()
  for label in ["Ice", "Faster"] { tab.click(label) }
  record_leg(tab)
  expect results_of(tab, "Leg 1") == first
}

test "a duck's heat and marks are the same whether or not its leg is being tested" {
  set_time_limit(720s)
  seen = ["Record this leg", "Vessel"].map(label => {
    tab = open_page()
    tab.click(label)
    wait(3s)
    shown = tab.texts(css(".label")) + tab.texts(css(".ledger")) + shown_marks(tab)
    for area_key in tab.stored_keys(:local) { tab.store(:local, area_key, none) }
    tab.close()
    shown
  })

  expect seen[0] == seen[1]
}
