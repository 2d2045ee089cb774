import test_tabs { BrowserTab, css, open_tab }
import ./browsing { delete_entry, place_in, record_layout, record_vessels, results_of }
import ./rules/samples

with test_tabs

fn figures(tab: BrowserTab) -> List<Text> { tab.texts(css(".comparison tbody tr")) }

fn key_of(tab: BrowserTab) -> List<Text> { tab.texts(css(".line-key li")) }

fn course_of(tab: BrowserTab, line: Str) -> Text {
  tab.attribute(css(".graph {line} .course"), "d") else ""
}

test "the example in README.md has the figures that it gives" {
  set_time_limit(720s)
  tab = open_tab("/")
  for layout in ["Side by side", "Far apart"] { record_layout(tab, layout) }
  expect results_of(tab, "Leg 1")[0] == "Ice Stays well 1.68 41.0 1.4"
  expect results_of(tab, "Leg 2")[0] == "Ice Shivers 5.65 38.4 7.9"

  for label in ["Compare Leg 1", "Compare Leg 2"] { tab.click(label) }
  expect [4, 8, 12].map(row => figures(tab)[row - 1])
    == ["4 32.2 28.0 37.1 14.1", "8 24.0 19.8 35.5 12.6", "12 16.0 12.0 33.9 11.2"]
}

test "two legs are compared in the place that's picked, and the duck stays where it is" {
  set_time_limit(720s)
  tab = open_tab("/")
  for layout in ["Side by side", "Far apart"] { record_layout(tab, layout) }
  for label in ["Hot sand", "Compare Leg 2", "Compare Leg 1"] { tab.click(label) }
  expect results_of(tab, "Leg 2") == [
    "Ice Shivers 5.65 38.4 7.9",
    "Hot sand Pants 0.09 41.9 41.8",
    "Chilly water Shivers 5.98 36.4 5.6",
    "Bath time Stays well 6.83 41.1 5.8",
    "Polar night Shivers 5.32 40.2 11.2",
  ]

  tab.type("Place to compare in", "Polar night")
  in_the_night = figures(tab)
  tab.type("Place to compare in", "Ice")
  on_ice = figures(tab)
  expect place_in(tab) == "Hot sand" and on_ice.size == 15 and on_ice != in_the_night
  expect on_ice[3].starts_with("4 32.2 28.0 ") and on_ice[7].starts_with("8 24.0 19.8 ")
  expect on_ice[11].starts_with("12 16.0 12.0 ")
  numbers = on_ice[11].split(' ').list().filter_map(word => word.to_float())
  expect numbers[3] - numbers[4] > 20.0

  expect key_of(tab)
    == ["Leg 1, going down", "Leg 1, coming up", "Leg 2, going down", "Leg 2, coming up"]
  expect tab.texts(css(".graph .axis")) == ["Row, from the body to the ankle", "Blood, °C"]
  expect tab.texts(css(".graph .degrees")) == ["0", "10", "20", "30", "40"]

  // Row 12 is 11.5 fifteenths of the way across, and 16 °C is two fifths of the way up.
  expect course_of(tab, ".down:not(.second)").contains("L309.3 136.0")
  expect course_of(tab, ".up:not(.second)").contains("L309.3 157.0")
  expect tab.count(css(".graph .second")) == 2
}

test "there's no line where no blood passes, and a third pick replaces the oldest" {
  set_time_limit(720s)
  tab = open_tab("/")
  record_layout(tab, "No vessels")
  record_vessels(tab, samples.short_loop())
  record_layout(tab, "Side by side")
  expect results_of(tab, "Leg 3").size == 5
    and tab.is_visible("Tick one or two entries to see them here.")
  expect results_of(tab, "Leg 1").all(row => row.contains(" No blood "))
  expect results_of(tab, "Leg 2").all(row => row.contains(" Unfed toe "))

  tab.press_in("Compare Leg 2", "space")
  expect course_of(tab, ".down").split('L').list().size == 8
  expect not figures(tab)[7].contains("none") and figures(tab)[8] == "9 none none"

  tab.click("Compare Leg 1")
  expect course_of(tab, ".down:not(.second)") == "" and course_of(tab, ".up:not(.second)") == ""

  tab.click("Compare Leg 3")
  expect ["1", "2", "3"].map(n => tab.is_checked("Compare Leg {n}")) == [true, false, true]

  // A deleted entry's pick doesn't count as one of the two.
  delete_entry(tab, "Leg 3")
  tab.click("Compare Leg 2")
  expect tab.is_checked("Compare Leg 1") and tab.is_checked("Compare Leg 2")
}

test "a line is broken at a gap, and a reading by itself still has its arrowhead" {
  readings =
    results.Profile(List.filled_by(15, k => if k is 0 | 1 | 3 { Celsius.units(200) } else { none }))
  line = Line { label: "", direction: :down, is_second: false, readings }
  scale = Scale { low: 0, high: 40, step: 10 }
  expect course(line, scale) == "M55.5 115.0L78.6 115.0M124.7 115.0"
  expect arrowheads(line, scale).split('M').list().size == 1 + 3
}
