// Where things are, in windows of many sizes.
import shading { vec2 }
import test_tabs { BrowserTab, css, open_tab, wait }
import ./browsing {
  close_up, color_in_landscape, color_in_lens, is_paused, is_red, look, open_page, record_leg,
  record_vessels, rename_entry, results_of,
}
import ./rules/designs { Design }
import ./rules/samples

with test_tabs

// What has to be read whole. None of these is inside another.
const parts = "button, .label span, .label.body, .key, .legend, .paused span, .budget, .books"

fn expect_nothing_covered(tab: BrowserTab, width: Int, height: Int) {
  tab.resize(width, height)
  (boxes, words) = (tab.bounding_boxes(css(parts)), tab.texts(css(parts)))
  expect words.has("Paused") and words.size == boxes.size

  var faults = List<Text>()
  for k, box in boxes {
    if box.x < 0.0 or box.x + box.width > F64(width) { faults.push("{words[k]} is cut off") }
    for earlier in 0..k {
      if box.overlaps(boxes[earlier]) { faults.push("{words[k]} meets {words[earlier]}") }
    }
  }

  if tab.overflows_horizontally(css("html, {parts}, .ticks span")) {
    faults.push("words spill out")
  }

  expect (width, height, faults) == (width, height, [])
}

// With no vessels in the polar night, the readings and the color scale have their longest words.
fn paused_with(layout: Str, place: Str) -> BrowserTab {
  tab = open_tab("/")
  for label in [layout, place, "Pause"] { tab.click(label) }
  wait(1s)
  tab
}

const phones: List<(Int, Int)> = [
  (320, 568), (320, 700), (360, 740), (390, 844), (667, 331), (750, 342), (800, 360), (844, 390),
  (915, 356), (1280, 720),
]

test "nothing is covered on a phone, upright or sideways" {
  set_time_limit(720s)
  (layout, place) = each(("Side by side", "Ice"), ("No vessels", "Polar night"))
  tab = paused_with(layout, place)
  for (width, height) in phones { expect_nothing_covered(tab, width, height) }
}

// The close-up's size goes by the width in some windows and by the height in others, so each side
// walks through the small sizes, beside one that's as short as it can be and one that's long.
fn many_windows() -> List<(Int, Int)> {
  var sizes: List<(Int, Int)> = [(1920, 1080), (2560, 1440), (3840, 2160), (1440, 2560)]
  for width in 320..700 by 23 { sizes.extend([(width, max(width, 568)), (width, 1100)]) }
  for height in 331..667 by 23 { sizes.extend([(667, height), (1400, height)]) }
  for width in 700..1300 by 150 { sizes.extend([(width, width - 1), (width, width)]) }
  sizes
}

test "nothing is covered in any window from a small phone's to a large monitor's" {
  set_time_limit(1500s)
  (layout, place) = each(("No vessels", "Polar night"), ("Side by side", "Chilly water"))
  tab = paused_with(layout, place)
  record_leg(tab)
  tab.click("Compare Leg 1")
  for (width, height) in many_windows() { expect_nothing_covered(tab, width, height) }
}

test "everything fits a small window, and a phone's width" {
  set_time_limit(720s)
  tab = open_page()
  budget = tab.bounding_box(css(".ledger"))
  expect budget.y + budget.height <= 520.0
  expect not budget.overlaps(tab.bounding_box(close_up))

  tab.resize(390, 800)
  look(tab)
  expect not tab.overflows_horizontally(css("html"))
  expect tab.bounding_box(close_up).width > 360.0
  expect not tab.bounding_boxes(css(".gauge"))
    .any(box => box.overlaps(tab.bounding_box(css(".key"))))
  expect is_red(color_in_lens(tab, vec2(-2.6, 0.5)))
  expect is_red(color_in_landscape(tab, vec2(0, 9)))
}

test "a phone shows all three buttons, and the word Paused covers nothing" {
  set_time_limit(720s)
  tab = open_page(390, 800)
  tab.click("Pause")
  expect is_paused(tab) and not tab.overflows_horizontally(css("html"))
  for label in ["Tour", "Faster", "Pause"] {
    box = tab.bounding_box(label)
    expect 0.0 <= box.x and box.x + box.width <= 390.0 and 0.0 <= box.y < 100.0
  }

  word = tab.bounding_box(css(".paused"))
  expect word.width > 30.0 and word.overlaps(tab.bounding_box(close_up))
  expect not tab.bounding_boxes(css(".label, button")).any(box => box.overlaps(word))
}

test "the notebook fits a phone, even with long names" {
  set_time_limit(720s)
  tab = open_tab("/")
  tab.resize(340, 700)
  button = tab.bounding_box(css(".record"))
  expect not tab.bounding_boxes(css(".designs, .key, .gauge")).any(box => box.overlaps(button))

  record_leg(tab)
  record_vessels(tab, samples.bypassed(Design.two_pairs.vessels(), 16, 14))
  expect results_of(tab, "Leg 2")[1].starts_with("Hot sand Too close to call")
  rename_entry(tab, "Leg 1", "W".repeat(30))
  for name in [Text("Leg 2"), "W".repeat(30)] { tab.tap("Compare {name}") }
  for part in ["html", ".entry", ".figures", ".comparison"] {
    expect not tab.overflows_horizontally(css(part))
  }

  tab.tap(css(`.entry[aria-label="Leg 2"] .to-graph`))
  expect 0.0 <= tab.bounding_box(css(".graph")).y < 200.0
}
