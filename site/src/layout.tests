// Where things are, in windows of many sizes.
import test_tabs { BrowserTab, css, open_tab, wait }
import ./browsing { record_leg }

with test_tabs

// What has to be read whole. None of these is inside another.
const parts = "button, .label span, .label.body, .key, .legend, .paused span, .budget, .books"

fn expect_nothing_covered(tab: BrowserTab, width: Int, height: Int) {
  tab.resize(width, height)
  (boxes, words) = (tab.bounding_boxes(css(parts)), tab.texts(css(parts)))
  expect words.has("Paused") and words.size == boxes.size

  var faults = List<Text>()
  for k, box in boxes {
    if box.x < 0.0 or box.x + box.width > F64(width) { faults.push("{words[k]} is cut off") }
    for earlier in 0..k {
      if box.overlaps(boxes[earlier]) { faults.push("{words[k]} meets {words[earlier]}") }
    }
  }

  if tab.overflows_horizontally(css("html, {parts}, .ticks span")) {
    faults.push("words spill out")
  }

  expect (width, height, faults) == (width, height, [])
}

// With no vessels in the polar night, the readings and the color scale have their longest words.
fn paused_with(layout: Str, place: Str) -> BrowserTab {
  tab = open_tab("/")
  for label in [layout, place, "Pause"] { tab.click(label) }
  wait(1s)
  tab
}

const phones: List<(Int, Int)> = [
  (320, 568), (320, 700), (360, 740), (390, 844), (667, 331), (750, 342), (800, 360), (844, 390),
  (915, 356), (1280, 720),
]

test "nothing is covered on a phone, upright or sideways" {
  set_time_limit(720s)
  (layout, place) = each(("Side by side", "Ice"), ("No vessels", "Polar night"))
  tab = paused_with(layout, place)
  for (width, height) in phones { expect_nothing_covered(tab, width, height) }
}

// The close-up's size goes by the width in some windows and by the height in others, so each side
// walks through the small sizes, beside one that's as short as it can be and one that's long.
fn many_windows() -> List<(Int, Int)> {
  var sizes: List<(Int, Int)> = [(1920, 1080), (2560, 1440), (3840, 2160), (1440, 2560)]
  for width in 320..700 by 23 { sizes.extend([(width, max(width, 568)), (width, 1100)]) }
  for height in 331..667 by 23 { sizes.extend([(667, height), (1400, height)]) }
  for width in 700..1300 by 150 { sizes.extend([(width, width - 1), (width, width)]) }
  sizes
}

test "nothing is covered in any window from a small phone's to a large monitor's" {
  set_time_limit(1500s)
  (layout, place) = each(("No vessels", "Polar night"), ("Side by side", "Chilly water"))
  tab = paused_with(layout, place)
  record_leg(tab)
  tab.click("Compare Leg 1")
  for (width, height) in many_windows() { expect_nothing_covered(tab, width, height) }
}
