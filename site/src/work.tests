// What the page makes of the text that the browser holds.
import test_tabs
import ./browsing { headline, is_touring, kept_in, open_with, place_in, plant, work_text }
import ./rules/leg
import ./rules/vessels { Vessels }

with test_tabs

// This is spelled out, since it's what browsers already hold.
const one_bypass =
  `{"leg":{"vessels":{"pieces":[[{"first":4,"second":5},"bypass"]]},"marks":[]},"place":"sand"}`

test "the page opens with the tour if what was kept can't be read, or doesn't fit the leg" {
  set_time_limit(720s)
  tab = open_with(one_bypass)
  expect not is_touring(tab) and place_in(tab) == "Hot sand"

  spoiled: List<Text> = [
    "nonsense",
    "",
    "\{}",
    one_bypass[..40],
    one_bypass.replace("sand", "moon"),
    one_bypass.replace("bypass", "straw"),
    one_bypass.replace(`:5`, `:9`),
    one_bypass.replace(`:4`, `:26`).replace(`:5`, `:27`),
    one_bypass.replace(`:4`, `:12`).replace(`:5`, `:13`),
    one_bypass.replace(`:4`, `:9004`).replace(`:5`, `:9005`),
  ]

  for text in spoiled {
    plant(tab, text)
    tab.reload()
    expect is_touring(tab) and headline(tab) == "Warmth takes a shortcut."
  }
}

test "a leg with every piece that fits is kept, and opens again" {
  full = Vessels { pieces: Map.of(leg.borders, border => (border, :vessel)) }
  tab = open_with(work_text(full, [], :ice))
  tab.click("Hot sand")
  tab.reload()
  expect kept_in(tab).leg.vessels == full and place_in(tab) == "Hot sand"
}
