// These pages have no GPU, so time stands still in them, and the advice says where the blood goes.
import shading { vec2 }
import test_tabs { BrowserTab, css, open_tab, wait }
import ./browsing { drag_through, headline, hold, press_keys }

with test_tabs

const no_blood = "No blood is flowing."

fn advice(tab: BrowserTab) -> Text {
  wait(200ms)
  headline(tab)
}

test "Undo takes back a stroke while the keyboard's pen is still down" {
  tab = open_tab("/")
  press_keys(tab, "e down space")
  expect advice(tab) == no_blood and tab.is_enabled("Undo")

  tab.click("Undo")
  expect advice(tab) != no_blood and tab.is_disabled("Undo")

  // A new stroke leaves nothing to redo.
  expect tab.is_enabled("Redo")
  press_keys(tab, "space")
  expect advice(tab) == no_blood and tab.is_disabled("Redo")
}

table Move | keys: Str {
  cut      | "e space right right"
  scribble | "v space down down left"
  lift     | "space"
  undo     | "ctrl+z"
  redo     | "ctrl+shift+z"
}

// The thermometers stand for the vessels, since they read where the blood goes.
fn thermometers(tab: BrowserTab) -> List<Text> {
  wait(200ms)
  tab.texts(css(".label"))
}

test "whatever the keys have done, the buttons lead back to the first leg and forward again" {
  moves = [Move.all[each(0..5)], Move.all[each(0..5)]]
  tab = open_tab("/")
  first = thermometers(tab)
  press_keys(tab, "down")
  for move in moves { press_keys(tab, move.keys) }

  last = thermometers(tab)
  var steps = 0
  while tab.is_enabled("Undo") {
    tab.click("Undo")
    steps += 1
  }

  expect thermometers(tab) == first
  for _ in 0..steps { tab.click("Redo") }
  expect thermometers(tab) == last
}

test "Space puts the pen down once, though it's held long enough to repeat" {
  tab = open_tab("/")
  press_keys(tab, "e down left")
  hold(tab, "space", 1)
  press_keys(tab, "right")
  expect advice(tab) == no_blood
}

test "a key that picks a tool or works the pen does no more for being held" {
  (keys, is_erasing) = each(("e space", true), ("e space space", false), ("e space v", false))
  repeats = each(0..4)
  tab = open_tab("/")
  press_keys(tab, "down left")
  for key in keys.split(' ') { hold(tab, key, repeats) }
  press_keys(tab, "right")
  expect (advice(tab) == no_blood) == is_erasing
}

// With Shift, the first step to the right goes up where it would have gone down, so the vein is
// only three steps away.
test "the keys can draw a piece on either slant" {
  tab = open_tab("/")
  tab.click("No vessels")
  press_keys(tab, "down space down down down down shift+right right up up")
  expect advice(tab) == no_blood

  press_keys(tab, "up")
  expect advice(tab) == "A toe is getting no blood."
}

test "a drag from the heart and back makes a loop, which an eraser on the heart leaves alone" {
  tab = open_tab("/")
  tab.click("No vessels")
  heart = vec2(0, -4.9)
  drag_through(tab, [
    heart,
    vec2(1.7, -1),
    vec2(1.7, 9),
    vec2(3.5, 9),
    vec2(3.5, 0),
    vec2(2.2, -3.9),
    heart,
  ])
  loop_readings = thermometers(tab)
  expect not loop_readings[2].contains("none")

  tab.click("Erase")
  drag_through(tab, [vec2(1.7, -3), heart])
  expect thermometers(tab) == loop_readings
  drag_through(tab, [vec2(1.7, 0), heart])
  expect advice(tab) == no_blood
}

test "the page stands up to random clicks and keys" {
  set_time_limit(720s)
  open_tab("/").run_random_steps(100)
}
