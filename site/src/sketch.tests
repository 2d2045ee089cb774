// What the pen and the eraser leave in the picture, and the ring that shows where they are.
import shading { vec2 }
import test_tabs { BrowserTab, wait }
import ./browsing {
  close_up, color_in_lens, drag_through, has_warm_blood_at, is_gray, is_gray_at, is_white, look,
  open_page, point_at, press_keys,
}
import ./rules/grid
import ./rules/samples

with test_tabs

test "a vessel that's drawn stays gray until it gets back to the heart" {
  set_time_limit(720s)
  tab = open_page()
  tab.click("No vessels")
  drag_through(tab, [vec2(1.73, 0), vec2(1.73, 9), vec2(3.46, 9)])
  look(tab)
  expect is_gray(color_in_lens(tab, vec2(1.73, 4)))

  drag_through(tab, [vec2(3.46, 9), vec2(3.46, -1)])
  wait(2s)
  look(tab)
  expect has_warm_blood_at(tab, vec2(1.73, 2))
}

test "erasing a piece stops the blood, and Undo starts it again" {
  set_time_limit(720s)
  tab = open_page()
  expect tab.is_disabled("Undo")
  tab.press("e")
  drag_through(tab, [vec2(0, 8), vec2(0, 9)])
  look(tab)
  expect is_gray_at(tab, vec2(-0.87, 3))

  tab.click("Undo")
  look(tab)
  expect not is_gray_at(tab, vec2(-0.87, 3))
  expect tab.is_disabled("Undo") and tab.is_enabled("Redo")
}

test "the keyboard can draw, and a ring shows where its pen is" {
  set_time_limit(720s)
  tab = open_page()
  for key in "down left left space down down".split(' ') { tab.press_in(close_up, key) }

  // A mouse that's nudged meanwhile doesn't drag the pen with it.
  point_at(tab, vec2(8, 20))
  for key in ["down", "down", "space"] { tab.press_in(close_up, key) }
  look(tab)
  expect is_gray(color_in_lens(tab, vec2(-3.46, 2)))
  expect color_in_lens(tab, vec2(-3.46, 4.72)).g > 150
}

// Which places on the way out from a cell's center, to just past the ring, are white.
fn ring_shape(tab: BrowserTab, across: Int, row: Int) -> List<Bool> {
  center = grid.center(samples.cell(across, row))
  look(tab)
  [F32(0), 0.2, 0.72, 1.0].map(down => is_white(color_in_lens(tab, center + vec2(0, down))))
}

const hollow_ring: List<Bool> = [false, false, true, false]
const filled_ring: List<Bool> = [true, true, true, false]

test "Space fills the ring, and Space again leaves it as it was" {
  set_time_limit(720s)
  key = each("v", "e")
  tab = open_page()
  press_keys(tab, "{key} down left down down down")
  expect ring_shape(tab, -3, 3) == hollow_ring
  tab.press_in(close_up, "space")
  expect ring_shape(tab, -3, 3) == filled_ring
  tab.press_in(close_up, "space")
  expect ring_shape(tab, -3, 3) == hollow_ring
}

type Touch = key(Str) | button(Str) | press | release

test "the ring is filled just while a tool is down, however it's put down or lifted" {
  set_time_limit(2880s)
  tab = open_page()
  tab.click("Bypass")
  point_at(tab, vec2(-2.6, 3.5))
  touches: List<(Touch, Bool)> = [
    (:press, true),
    (:release, false),
    (:key("space"), true),
    (:key("e"), false),
    (:press, true),
    (:key("space"), false),
    (:release, false),
    (:key("space"), true),
    (:key("ctrl+z"), false),
    (:key("space"), true),
    (:button("Hot sand"), true),
    (:button("Side by side"), false),
  ]

  for (touch, is_down) in touches {
    match touch {
      :key(key) => tab.press_in(close_up, key)
      :button(label) => tab.press_in(label, "enter")
      :press => tab.pointer_down()
      :release => tab.pointer_up()
    }

    expect ring_shape(tab, -3, 3) == if is_down { filled_ring } else { hollow_ring }
  }
}
