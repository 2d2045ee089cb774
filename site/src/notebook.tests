// The notebook works in a page that has no GPU, so most of these do without one.
import json
import random
import test_tabs { BrowserTab, becomes_true, css, open_tab, wait }
import ./browsing {
  delete_entry, earn, is_touring, kept_in, names, open_page, press_keys, record_layout, record_leg,
  rename_entry, results_of, shown_marks,
}
import ./rules/designs { Design }
import ./rules/samples { one_piece }
import ./rules/vessels { Vessels }

with test_tabs

fn pointed_at(tab: BrowserTab) -> List<Text> { tab.texts(css(".entry[aria-current=true] h3")) }

// This is spelled out, since it's what browsers hold.
fn entry_text(name: Str, drawn: Vessels, position: Int) -> Text {
  json.fill(`{"name": ?, "vessels": ?, "position": ?}`, name, drawn, position)
}

// Made-up results. The first edition's don't say which they are.
fn store_results(tab: BrowserTab, id: Str, edition: Str = "") {
  readings = List.filled(15, "30.0").join(",")
  outcome =
    `{"finding":"panting","leg_loss":9.99,"body":42.0,"coldest_toe":-0.1,"down":[#],"up":[#]}`
  outcomes = List.filled(5, outcome.replace("#", readings)).join(",")
  tab.store_file("notebook-results/{id}", "\{\"outcomes\":[{outcomes}]{edition}}".bytes)
}

// An entry that the page has no need to test.
fn store_tested(tab: BrowserTab, k: Int) {
  store_results(tab, "{k}", edition: `,"edition":2`)
  tab.store_file("notebook/{k}", entry_text("Leg {k + 2}", one_piece(k), k).bytes)
}

test "a leg is recorded once, with its picture, and is pointed to after that" {
  set_time_limit(720s)
  tab = open_tab("/")
  expect becomes_true(1s, () => tab.has_text(css(".notebook"), "It's empty."))
  record_leg(tab)
  expect names(tab) == ["Leg 1"] and not is_touring(tab)
  record_layout(tab, "With a bypass")
  expect names(tab) == ["Leg 1", "Leg 2"] and pointed_at(tab) == ["Leg 2"]
  expect not tab.has_text(css(".notebook"), "It's empty.")

  picture = css(`[aria-label="The vessels of Leg 2"] .bypass`)
  expect tab.attribute(picture, "d")?.split('M').list().size == 1 + 18

  record_layout(tab, "Side by side")
  expect names(tab) == ["Leg 1", "Leg 2"] and pointed_at(tab) == ["Leg 1"]
  expect tab.is_visible("“Leg 1” already has these vessels.")
  expect tab.is_focused(css(".entry[aria-current=true]"))
}

test "recording lifts the pen, and Undo and Redo leave the notebook alone" {
  set_time_limit(720s)
  tab = open_tab("/")
  press_keys(tab, "e down space")
  tab.press_in("Record this leg", "enter")

  // An eraser that was still down would take out more.
  press_keys(tab, "right down down")
  record_leg(tab)
  expect names(tab) == ["Leg 1"]

  for label in ["Undo", "Redo", "Undo"] {
    tab.click(label)
    expect names(tab) == ["Leg 1"]
  }
}

test "the twentieth entry fills the notebook" {
  set_time_limit(720s)
  tab = open_tab("/")
  for k in 0..19 { store_tested(tab, k) }
  tab.reload()
  record_leg(tab)
  expect names(tab).size == 20 and names(tab)[19] == "Leg 1"

  record_layout(tab, "Two pairs")
  expect names(tab).size == 20
    and tab.is_visible("The notebook is full. Delete an entry to make room.")
}

test "an entry that can't be read, or doesn't fit the leg, is left out, and the rest stay" {
  set_time_limit(720s)
  tab = open_tab("/")
  record_leg(tab)
  good = `{"name":"Mine","vessels":{"pieces":[[{"first":4,"second":5},"bypass"]]},"position":7}`
  texts: List<Text> = [
    good,
    "nonsense",
    good[..40],
    good.replace("Mine", ""),
    good.replace("bypass", "straw"),
    good.replace(`:5`, `:9`),
    good.replace(`:4`, `:26`).replace(`:5`, `:27`),
  ]

  for k, text in texts { tab.store_file("notebook/{k}", text.bytes) }
  tab.reload()
  record_layout(tab, "Two pairs")
  expect names(tab) == ["Leg 1", "Mine", "Leg 2"]
}

test "the notebook works when the browser refuses to keep it, and says that it won't last" {
  set_time_limit(720s)
  tab = open_tab("/")
  record_leg(tab)
  expect tab.count(css(".notebook .alert")) == 0

  tab.set_storage_full(true)
  for layout in ["Two pairs", "No vessels"] { record_layout(tab, layout) }
  expect names(tab) == ["Leg 1", "Leg 2", "Leg 3"]
  expect results_of(tab, "Leg 3")[0].starts_with("Ice No blood")
  expect tab.has_text(css(".notebook .alert"), "it won't last")
}

// ## Results

const side_by_side: List<Text> = [
  "Ice Stays well 1.68 41.0 1.4",
  "Hot sand Pants 0.19 41.9 43.0",
  "Chilly water Stays well 1.72 41.1 4.4",
  "Bath time Pants 1.76 42.1 4.4",
  "Polar night Frozen toe 1.81 40.9 −1.4",
]

test "an entry says Testing, and then has its results" {
  set_time_limit(720s)
  tab = open_tab("/")
  record_leg(tab)
  expect tab.texts(css(".entry .testing")) == ["Testing"]
  expect results_of(tab, "Leg 1") == side_by_side and not tab.has_text(css(".entry"), "Testing")
}

test "entries are tested in order, and results that are kept aren't worked out again" {
  set_time_limit(720s)
  tab = open_tab("/")
  store_tested(tab, 0)
  for layout in ["Side by side", "Two pairs"] { record_layout(tab, layout) }
  tab.reload()
  expect becomes_true(10s, () => tab.count(css(".entry table")) > 1)
  expect tab.count(css(`.entry[aria-label="Leg 1"] table`)) == 1
  expect results_of(tab, "Leg 3")[4] == "Polar night Stays well 2.78 40.8 1.2"
  expect results_of(tab, "Leg 2")[0] == "Ice Pants 9.99 42.0 −0.1"
}

test "results that can't be read are worked out again" {
  set_time_limit(720s)
  tab = open_tab("/")
  tab.store_file("notebook/a", entry_text("Mine", Design.side_by_side.vessels(), 1).bytes)
  tab.store_file("notebook-results/a", `{"outcomes":[]}`.bytes)
  tab.reload()
  expect results_of(tab, "Mine") == side_by_side
}

test "an entry with an old graph keeps its name and its place, and is tested again" {
  set_time_limit(720s)
  tab = open_tab("/")
  store_tested(tab, 1)
  tab.store_file("notebook/a", entry_text("Pip", samples.level_artery(), 0).bytes)
  store_results(tab, "a")
  tab.reload()
  tab.click("Compare Pip")

  // Until then it has its table, and no graph.
  rows = css(".comparison tbody tr")
  expect tab.texts(css(".entry .testing")).has("Testing") and tab.count(rows) == 0
  expect tab.count(css(".entry table")) == 2 and tab.is_visible("“Pip” is still being tested.")

  expect becomes_true(30s, () => tab.texts(rows).get(7) == "8 38.2 15.6")
  expect tab.texts(rows)[6].ends_with(" 16.4") and tab.texts(rows)[8].ends_with(" 14.7")
  expect names(tab) == ["Pip", "Leg 3"]

  tab.reload()
  expect results_of(tab, "Pip").size == 5 and not tab.has_text(css(".notebook"), "Testing")
}

// ## Two tabs

test "two tabs share the notebook but not their ducks, and a test that a reload cut short finishes" {
  set_time_limit(1500s)
  (first, second) = (open_tab("/"), open_page())
  second.click("Two pairs")
  earn(second, ["Chilly water"])
  second.click("Hot sand")

  record_layout(first, "Far apart")
  expect becomes_true(1s, () => names(second) == ["Leg 1"])
  record_leg(second)
  expect first.has_text(css(".notebook"), "Testing")
  first.reload()
  for tab in [first, second] {
    expect results_of(tab, "Leg 1")[3].starts_with("Bath time Stays well 6.83")
    expect results_of(tab, "Leg 2")[4].starts_with("Polar night Stays well")
  }

  expect shown_marks(second) == ["Chilly water"]
  second.click("Load Leg 1")
  expect kept_in(second).leg.vessels == Design.far_apart.vessels()
    and shown_marks(second).is_empty()
  second.click("Undo")
  expect kept_in(second).leg.vessels == Design.two_pairs.vessels()
    and shown_marks(second) == ["Chilly water"]
  expect names(first) == ["Leg 1", "Leg 2"] and names(second) == names(first)
}

test "a test that ends after another tab has renamed or deleted its entry undoes neither" {
  set_time_limit(720s)
  (first, second) = (open_tab("/"), open_tab("/"))
  for layout in ["Side by side", "Two pairs"] { record_layout(first, layout) }
  rename_entry(second, "Leg 1", "Mine")
  delete_entry(second, "Leg 2")
  expect first.has_text(css(".notebook"), "Testing")

  wait(1s)
  second.reload()
  for tab in [first, second] {
    expect results_of(tab, "Mine") == side_by_side and names(tab) == ["Mine"]
  }
}

test "a name that's being typed doesn't bring back an entry that another tab deletes" {
  set_time_limit(720s)
  (first, second) = (open_tab("/"), open_tab("/"))
  for k in 0..2 { store_tested(first, k) }
  for tab in [first, second] { tab.reload() }
  first.click("Rename Leg 2")
  first.type("Name", "Mine")
  delete_entry(second, "Leg 2")
  wait(1s)
  expect first.count(css("dialog")) == 0 and names(first) == ["Leg 3"]
}

test "an entry that the browser refused stays, and is kept with the next one that it takes" {
  set_time_limit(720s)
  (first, second) = (open_tab("/"), open_tab("/"))
  first.set_storage_full(true)
  record_leg(first)
  first.set_storage_full(false)
  store_tested(second, 0)
  wait(1s)
  expect names(first) == ["Leg 2", "Leg 1"]

  rename_entry(first, "Leg 2", "Mine")
  wait(1s)
  expect names(second) == ["Mine", "Leg 1"] and first.count(css(".notebook .alert")) == 0
}

const quick_to_test: List<Design> = [:side_by_side, :bypassed, :two_pairs]

// No time passes, so no test ends, and every entry stays unfinished.
test "whatever two tabs do by turns, both have just the entries that they should" {
  set_time_limit(1500s)
  var rng = random.new(each(1, 2)), model = List<(Text, Design)>()
  tabs = [open_tab("/"), open_tab("/")]
  for step in 0..20 {
    (tab, pick) = (tabs[rng.below(2)], rng.below(max(model.size, 1)))
    match if model.is_empty() { 0 } else { rng.below(7) } {
      0..=2 => {
        design = quick_to_test[rng.below(3)]
        record_layout(tab, design.title)
        free = ["Leg 1", "Leg 2", "Leg 3"].filter(name => model.all(it => it.0 != name))
        if model.all(it => it.1 != design) { model.push((free[0], design)) }
      }
      3 => {
        rename_entry(tab, model[pick].0, "Step {step}")
        model[pick].0 = "Step {step}"
      }
      4 => delete_entry(tab, model.remove(pick).0)
      5 => for label in ["No vessels", "Far apart", "Load {model[pick].0}", "Undo", "Redo"] {
        tab.click(label)
      }
      else => tab.reload()
    }

    for each_tab in tabs { expect names(each_tab) == model.map(it => it.0) }
  }
}
