// A page from `open_tab` has no GPU, so its duck stands still, though its notebook works.
import json
import test_tabs { BrowserTab, becomes_true, css, open_blank_tab, open_tab, role, wait }
import ./browsing {
  draw_line, is_touring, marks, names, open_page, press_keys, record_layout, record_leg, results_of,
}
import ./rules/designs { Design }
import ./rules/leg
import ./rules/vessels { Vessels }

with test_tabs

fn pointed_at(tab: BrowserTab) -> List<Text> { tab.texts(css(".entry[aria-current=true] h3")) }

fn one_piece(k: Int) -> Vessels {
  Vessels { pieces: Map.of([leg.borders[k]], it => (it, :vessel)) }
}

// This is spelled out, since it's what browsers hold.
fn entry_text(name: Str, drawn: Vessels, position: Int) -> Text {
  json.fill(`{"name": ?, "vessels": ?, "position": ?}`, name, drawn, position)
}

// An entry with made-up results, which the page then has no need to test.
fn store_tested(tab: BrowserTab, k: Int) {
  gaps = List.filled(15, "null").join(",")
  outcome =
    `{"finding":"panting","leg_loss":9.99,"body":42.0,"coldest_toe":-0.1,"down":[#],"up":[#]}`
  outcomes = List.filled(5, outcome.replace("#", gaps)).join(",")
  tab.store_file("notebook-results/{k}", "\{\"outcomes\":[{outcomes}]}".bytes)
  tab.store_file("notebook/{k}", entry_text("Leg {k + 2}", one_piece(k), k).bytes)
}

test "a leg is recorded once, with its picture, and is pointed to after that" {
  set_time_limit(720s)
  tab = open_tab("/")
  expect becomes_true(1s, () => tab.has_text(css(".notebook"), "It's empty."))
  record_leg(tab)
  expect names(tab) == ["Leg 1"] and not is_touring(tab)
  record_layout(tab, "With a bypass")
  expect names(tab) == ["Leg 1", "Leg 2"] and pointed_at(tab) == ["Leg 2"]
  expect not tab.has_text(css(".notebook"), "It's empty.")

  picture = css(`[aria-label="The vessels of Leg 2"] .bypass`)
  expect tab.attribute(picture, "d")?.split('M').list().size == 1 + 18

  record_layout(tab, "Side by side")
  expect names(tab) == ["Leg 1", "Leg 2"] and pointed_at(tab) == ["Leg 1"]
  expect tab.is_visible("“Leg 1” already has these vessels.")
  expect tab.is_focused(css(".entry[aria-current=true]"))
}

test "recording lifts the pen, and Undo and Redo leave the notebook alone" {
  set_time_limit(720s)
  tab = open_tab("/")
  press_keys(tab, "e down space")
  tab.press_in("Record this leg", "enter")

  // An eraser that was still down would take out more.
  press_keys(tab, "right down down")
  record_leg(tab)
  expect names(tab) == ["Leg 1"]

  for label in ["Undo", "Redo", "Undo"] {
    tab.click(label)
    expect names(tab) == ["Leg 1"]
  }
}

test "recording during the tour finishes the layout that it was drawing" {
  set_time_limit(720s)
  tab = open_page()
  expect becomes_true(20s, () => browsing.headline(tab) == "Now pull the two apart.")
  record_leg(tab)
  record_layout(tab, "Far apart")
  expect names(tab) == ["Leg 1"] and not is_touring(tab)
}

test "the twentieth entry fills the notebook" {
  set_time_limit(720s)
  tab = open_tab("/")
  for k in 0..19 { store_tested(tab, k) }
  tab.reload()
  record_leg(tab)
  expect names(tab).size == 20 and names(tab)[19] == "Leg 1"

  record_layout(tab, "Two pairs")
  expect names(tab).size == 20
    and tab.is_visible("The notebook is full. Delete an entry to make room.")
}

test "an entry that can't be read, or doesn't fit the leg, is left out, and the rest stay" {
  set_time_limit(720s)
  tab = open_tab("/")
  record_leg(tab)
  good = `{"name":"Mine","vessels":{"pieces":[[{"first":4,"second":5},"bypass"]]},"position":7}`
  texts: List<Text> = [
    good,
    "nonsense",
    good[..40],
    good.replace("Mine", ""),
    good.replace("bypass", "straw"),
    good.replace(`:5`, `:9`),
    good.replace(`:4`, `:26`).replace(`:5`, `:27`),
  ]

  for k, text in texts { tab.store_file("notebook/{k}", text.bytes) }
  tab.reload()
  record_layout(tab, "Two pairs")
  expect names(tab) == ["Leg 1", "Mine", "Leg 2"]
}

test "the notebook works when the browser refuses to keep it, and says that it won't last" {
  set_time_limit(720s)
  tab = open_tab("/")
  record_leg(tab)
  expect tab.count(css(".notebook .alert")) == 0

  tab.set_storage_full(true)
  for layout in ["Two pairs", "No vessels"] { record_layout(tab, layout) }
  expect names(tab) == ["Leg 1", "Leg 2", "Leg 3"]
  expect results_of(tab, "Leg 3")[0].starts_with("Ice No blood")
  expect tab.has_text(css(".notebook .alert"), "it won't last")
}

// ## Results

const side_by_side: List<Text> = [
  "Ice Stays well 1.68 41.0 1.4",
  "Hot sand Pants 0.19 41.9 43.0",
  "Chilly water Stays well 1.72 41.1 4.4",
  "Bath time Pants 1.76 42.1 4.4",
  "Polar night Frozen toe 1.81 40.9 −1.4",
]

test "an entry says Testing, and then has its results" {
  set_time_limit(720s)
  tab = open_tab("/")
  record_leg(tab)
  expect tab.texts(css(".entry .testing")) == ["Testing"]
  expect results_of(tab, "Leg 1") == side_by_side and not tab.has_text(css(".entry"), "Testing")
}

test "entries are tested in order, and results that are kept aren't worked out again" {
  set_time_limit(720s)
  tab = open_tab("/")
  store_tested(tab, 0)
  for layout in ["Side by side", "Two pairs"] { record_layout(tab, layout) }
  tab.reload()
  expect becomes_true(10s, () => tab.count(css(".entry table")) > 1)
  expect tab.count(css(`.entry[aria-label="Leg 1"] table`)) == 1
  expect results_of(tab, "Leg 3")[4] == "Polar night Stays well 2.78 40.8 1.2"
  expect results_of(tab, "Leg 2")[0] == "Ice Pants 9.99 42.0 −0.1"
}

test "results that can't be read are worked out again" {
  set_time_limit(720s)
  tab = open_tab("/")
  tab.store_file("notebook/a", entry_text("Mine", Design.side_by_side.vessels(), 1).bytes)
  tab.store_file("notebook-results/a", `{"outcomes":[]}`.bytes)
  tab.reload()
  expect results_of(tab, "Mine") == side_by_side
}
