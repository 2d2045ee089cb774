import shading { Vec2, vec2 }
import test_tabs { BrowserTab, css, open_tab, wait }
import ./browsing {
  brightness, close_up, color_in_landscape, color_in_lens, drag_through, go_to, has_warm_blood_at,
  headline, heat_made, is_blue, is_gold, is_gray, is_gray_at, is_green, is_red, is_white, look,
  open_page, point_at, press_keys, shown_marks,
}
import ./picture/lens
import ./picture/looks { Look }
import ./picture/weather
import ./rules/designs { Design }
import ./rules/grid
import ./rules/samples
import ./world { World }

with test_tabs

test "the leg is red at the top and blue at the foot, inside orange skin" {
  set_time_limit(720s)
  tab = open_page()
  look(tab)
  expect is_red(color_in_lens(tab, vec2(-2.6, 0.5)))
  expect is_blue(color_in_lens(tab, vec2(8.66, 19)))

  skin = color_in_lens(tab, vec2(4.5, 9.5))
  expect skin.r > 200 and 90 < skin.g < 170 and skin.b < 70
}

test "a vessel is brighter than the flesh, and its blood cools on the way down" {
  set_time_limit(720s)
  tab = open_page()
  look(tab)
  (high, low) = (color_in_lens(tab, vec2(-0.87, 2)), color_in_lens(tab, vec2(-0.87, 17)))
  expect is_red(high) and is_blue(low)
  expect brightness(low) > brightness(color_in_lens(tab, vec2(-2.6, 16.5))) + 30
}

test "the heart is above the leg, with red arteries and blue veins to draw from" {
  set_time_limit(720s)
  tab = open_page()
  look(tab)
  expect color_in_lens(tab, vec2(0.8, -5)).g < 60 and is_red(color_in_lens(tab, vec2(0.8, -5)))
  expect is_red(color_in_lens(tab, vec2(1.73, -0.25)))
  expect is_blue(color_in_lens(tab, vec2(3.46, 0.25)))
}

test "the duck has a green head, a pale belly and an orange leg" {
  set_time_limit(720s)
  tab = open_page()
  look(tab)
  expect is_green(color_in_landscape(tab, vec2(23, -57)))
  expect color_in_landscape(tab, vec2(-5, -14)).g > 170
  expect is_red(color_in_landscape(tab, vec2(0, 9)))
}

test "each place has its own ground, and the duck is drawn in front of it" {
  set_time_limit(720s)
  tab = open_page()
  ground = vec2(-25, 24)
  look(tab)
  ice = color_in_landscape(tab, ground)
  expect is_blue(ice) and brightness(ice) > 170

  go_to(tab, "Hot sand", 2s)
  sand = color_in_landscape(tab, ground)
  expect sand.r > sand.g > sand.b and sand.r > 200

  go_to(tab, "Chilly water", 2s)
  water = color_in_landscape(tab, vec2(-25, 6))
  expect water.g > water.r + 40 and water.b > water.r + 40 and brightness(water) < 170

  go_to(tab, "Polar night", 2s)
  expect brightness(color_in_landscape(tab, ground)) < 130
  expect color_in_landscape(tab, vec2(-5, -14)).g > 150
}

test "a vessel that's drawn stays gray until it gets back to the heart" {
  set_time_limit(720s)
  tab = open_page()
  tab.click("No vessels")
  drag_through(tab, [vec2(1.73, 0), vec2(1.73, 9), vec2(3.46, 9)])
  look(tab)
  expect is_gray(color_in_lens(tab, vec2(1.73, 4)))

  drag_through(tab, [vec2(3.46, 9), vec2(3.46, -1)])
  wait(2s)
  look(tab)
  expect has_warm_blood_at(tab, vec2(1.73, 2))
}

test "erasing a piece stops the blood, and Undo starts it again" {
  set_time_limit(720s)
  tab = open_page()
  expect tab.is_disabled("Undo")
  tab.press("e")
  drag_through(tab, [vec2(0, 8), vec2(0, 9)])
  look(tab)
  expect is_gray_at(tab, vec2(-0.87, 3))

  tab.click("Undo")
  look(tab)
  expect not is_gray_at(tab, vec2(-0.87, 3))
  expect tab.is_disabled("Undo") and tab.is_enabled("Redo")
}

test "the keyboard can draw, and a ring shows where its pen is" {
  set_time_limit(720s)
  tab = open_page()
  for key in "down left left space down down".split(' ') { tab.press_in(close_up, key) }

  // A mouse that's nudged meanwhile doesn't drag the pen with it.
  point_at(tab, vec2(8, 20))
  for key in ["down", "down", "space"] { tab.press_in(close_up, key) }
  look(tab)
  expect is_gray(color_in_lens(tab, vec2(-3.46, 2)))
  expect color_in_lens(tab, vec2(-3.46, 4.72)).g > 150
}

// Which places on the way out from a cell's center, to just past the ring, are white.
fn ring_shape(tab: BrowserTab, across: Int, row: Int) -> List<Bool> {
  center = grid.center(samples.cell(across, row))
  look(tab)
  [F32(0), 0.2, 0.72, 1.0].map(down => is_white(color_in_lens(tab, center + vec2(0, down))))
}

const hollow_ring: List<Bool> = [false, false, true, false]
const filled_ring: List<Bool> = [true, true, true, false]

test "Space fills the ring, and Space again leaves it as it was" {
  set_time_limit(720s)
  tool = each("v", "e")
  tab = open_page()
  press_keys(tab, "{tool} down left down down down")
  expect ring_shape(tab, -3, 3) == hollow_ring
  tab.press_in(close_up, "space")
  expect ring_shape(tab, -3, 3) == filled_ring
  tab.press_in(close_up, "space")
  expect ring_shape(tab, -3, 3) == hollow_ring
}

type Touch = key(Str) | button(Str) | press | release

test "the ring is filled just while a tool is down, however it's put down or lifted" {
  set_time_limit(2880s)
  tab = open_page()
  tab.click("Bypass")
  point_at(tab, vec2(-2.6, 3.5))
  touches: List<(Touch, Bool)> = [
    (:press, true),
    (:release, false),
    (:key("space"), true),
    (:key("e"), false),
    (:press, true),
    (:key("space"), false),
    (:release, false),
    (:key("space"), true),
    (:key("ctrl+z"), false),
    (:key("space"), true),
    (:button("Hot sand"), true),
    (:button("Side by side"), false),
  ]

  for (touch, is_down) in touches {
    match touch {
      :key(key) => tab.press_in(close_up, key)
      :button(label) => tab.press_in(label, "enter")
      :press => tab.pointer_down()
      :release => tab.pointer_up()
    }

    expect ring_shape(tab, -3, 3) == if is_down { filled_ring } else { hollow_ring }
  }
}

test "golden arrows cross from artery to vein, only while the two are side by side" {
  set_time_limit(720s)
  tab = open_page()
  between = vec2(-0.43, 4.5)
  look(tab)
  expect is_gold(color_in_lens(tab, between))

  tab.click("Far apart")
  look(tab)
  expect not is_gold(color_in_lens(tab, between))
}

test "white sparks ride down the artery" {
  set_time_limit(720s)
  tab = open_page()
  tab.click("Far apart")
  wait(4s)
  look(tab)
  places = List.filled_by(20, k => vec2(-2.6, 3 + F32(k) * 0.2))
  expect places.any(at => color_in_lens(tab, at).g > 220)
}

test "the thermometers and the budget show a warm bird with cold feet" {
  set_time_limit(720s)
  tab = open_page()
  expect tab.texts(css(".label.body")) == ["Body 40.9°"]
  expect tab.texts(css(".gauge .down")) == ["↓ 32°", "↓ 24°", "↓ 16°"]
  expect tab.texts(css(".gauge .up")) == ["↑ 28°", "↑ 20°", "↑ 12°"]
  expect tab.texts(css(".toe")) == ["Toe 1.8°", "Toe 1.9°", "Toe 5.3°"]
  expect tab.texts(css(".legend p")) == ["Air −10°, ice −1°"]
  expect tab.texts(css(".key p"))[2..] == ["● warmth", "● after a shortcut", "● being lost"]
  expect tab.texts(css(".budget h2")) == ["Making 4.7 W", "Losing 4.7 W"]
  expect tab.texts(css(".budget li"))
    == ["resting 4.7", "shivering 0.0", "flapping 0.0", "leg 1.8", "feathers 2.9", "panting 0.0"]

  // It has made 4.7 watts for 20.2 seconds, twenty of them before the page opened.
  expect tab.texts(css(".books")) == ["Heat made 94 J = stored 0 J + lost 94 J"]

  tab.click("No vessels")
  wait(400ms)
  expect tab.texts(css(".gauge .down")) == ["↓ none", "↓ none", "↓ none"]
  expect tab.texts(css(".toe")) == ["No blood", "No blood", "No blood"]
}

test "Faster makes heat four times as fast, until it's pressed again" {
  set_time_limit(720s)
  tab = open_page()
  start = heat_made(tab)
  tab.click("Faster")
  wait(5s)
  hurried = heat_made(tab)
  tab.click("Faster")
  wait(5s)

  // That's 4.7 watts for 20 seconds and then for 5, though the figures are up to 0.2 seconds old.
  expect (hurried - start - 94).abs() <= 4
  expect (heat_made(tab) - hurried - 23).abs() <= 4
}

test "the budget shows shivering, flapping and panting, each under its own name" {
  set_time_limit(720s)
  tab = open_page()
  for label in ["Faster", "Far apart"] { tab.click(label) }
  wait(8s)
  expect tab.texts(css(".budget h2"))[0] == "Making 6.7 W"
  expect tab.texts(css(".budget li"))
    == ["resting 4.7", "shivering 2.0", "flapping 0.0", "leg 5.8", "feathers 1.1", "panting 0.0"]

  // The duck has settled, so it pants away what the leg and feathers don't lose.
  for label in ["Side by side", "Bath time"] { tab.click(label) }
  wait(12s)
  expect tab.texts(css(".budget h2")) == ["Making 9.7 W", "Losing 9.7 W"]
  expect tab.texts(css(".budget li"))
    == ["resting 4.7", "shivering 0.0", "flapping 5.0", "leg 1.8", "feathers 3.6", "panting 4.3"]
  expect tab.texts(css(".books")) == ["Heat made 771 J = stored 30 J + lost 741 J"]
}

test "a check mark stays when the duck moves, and goes when the vessels change" {
  set_time_limit(720s)
  tab = open_page()
  tab.click("Faster")
  wait(3s)
  tab.click("Hot sand")
  wait(1s)
  expect shown_marks(tab) == ["Ice"]
  expect tab.attribute("Ice", "aria-description") == "passed"

  tab.press("b")
  expect tab.texts(css(".tools [aria-pressed=true]")) == ["Bypass"]
  tab.press("v")
  expect tab.texts(css(".tools [aria-pressed=true]")) == ["Vessel"]
  drag_through(tab, [vec2(1.73, 0), vec2(1.73, 5)])
  wait(400ms)
  expect tab.count(css(".passed")) == 0

  tab.press("ctrl+z")
  wait(400ms)
  expect tab.is_disabled("Undo") and shown_marks(tab) == ["Ice"]
  tab.click("Redo")
  expect tab.is_enabled("Undo") and tab.is_disabled("Redo")
}

test "on hot sand the duck pants, until a bypass opens and earns a check mark" {
  set_time_limit(720s)
  tab = open_page()
  tab.click("Faster")
  go_to(tab, "Hot sand", 8s)
  expect headline(tab) == "The duck is panting."

  // This is the lower half of the bill, which only shows here while it hangs open.
  expect is_red(color_in_landscape(tab, vec2(43.5, -51.2)))

  tab.click("Bypass")
  drag_through(tab, [vec2(-0.87, 16.5), vec2(-3.46, 15), vec2(-3.46, -1)])
  wait(12s)
  look(tab)
  expect headline(tab) == "This leg works here."
  expect shown_marks(tab) == ["Hot sand"]
  expect has_warm_blood_at(tab, vec2(-3.46, 10))
}

// Gives "Two pairs" a bypass from the artery to the skin, and takes the duck to the sand.
fn try_bypass_on_sand(from: Vec2, to: Vec2) -> BrowserTab {
  tab = open_page()
  for label in ["Faster", "Two pairs", "Bypass"] { tab.click(label) }
  drag_through(tab, [from, to, vec2(-3.46, -1)])
  tab.click("Hot sand")
  tab
}

test "a poor bypass gets a warning in place of a check mark, and then the duck pants" {
  set_time_limit(720s)
  tab = try_bypass_on_sand(vec2(-0.87, 15.5), vec2(-3.46, 12))
  wait(8s)
  expect headline(tab) == "The duck's comfort won't last."
  for _ in 0..16 {
    wait(500ms)
    expect not shown_marks(tab).has("Hot sand")
  }

  expect headline(tab) == "The duck is panting."
}

test "a bypass that only just keeps the duck from panting is too close to call" {
  set_time_limit(720s)
  tab = try_bypass_on_sand(vec2(-0.87, 16.5), vec2(-3.46, 14))
  wait(22s)
  expect headline(tab) == "It's too close to call."
  expect tab.attribute("Hot sand", "aria-description") == "not passed yet"
}

test "a shut bypass is green, and toes that freeze are white with frost" {
  set_time_limit(720s)
  tab = open_page()
  tab.click("Faster")
  tab.click("With a bypass")
  look(tab)
  wall = color_in_lens(tab, vec2(-3.46 - 0.14, 8))
  expect wall.g > 170 and wall.g > wall.r + 20
  expect color_in_lens(tab, vec2(17, 17)).r < 90

  go_to(tab, "Polar night", 8s)
  expect color_in_lens(tab, vec2(17, 17)).r > 150
  expect headline(tab) == "Its toes are freezing!"
}

test "at bath time the wing beats above the duck's back" {
  set_time_limit(720s)
  tab = open_page()
  above_back = vec2(-10, -44)
  look(tab)
  expect brightness(color_in_landscape(tab, above_back)) > 190

  tab.click("Bath time")
  wait(2s)
  expect tab.texts(css(".budget h2"))[0] == "Making 9.7 W"

  // The wing is only up for part of each beat.
  var darkest = 255
  for _ in 0..3 {
    look(tab)
    darkest = min(darkest, brightness(color_in_landscape(tab, above_back)))
  }

  expect darkest < 170
}

test "snow falls past the close-up" {
  set_time_limit(720s)
  tab = open_page()
  wait(100ms)
  look(tab)

  // The page has now been open for half a second.
  flakes = weather.behind(Look.of(:ice), lens.camera, 0.5).filter(flake => {
    flake.opacity > 0.5 and flake.radius > 0.2 and flake.at.x > 19
  })

  expect flakes.size > 0 and flakes.all(flake => color_in_lens(tab, flake.at).r > 170)
  expect color_in_lens(tab, vec2(12.5, 12.5)).r < 90
}

test "everything fits a small window, and a phone's width" {
  set_time_limit(720s)
  tab = open_page()
  budget = tab.bounding_box(css(".ledger"))
  expect budget.y + budget.height <= 520.0
  expect not budget.overlaps(tab.bounding_box(close_up))

  tab.resize(390, 800)
  look(tab)
  expect not tab.overflows_horizontally(css("html"))
  expect tab.bounding_box(close_up).width > 360.0
  expect not tab.bounding_boxes(css(".gauge"))
    .any(box => box.overlaps(tab.bounding_box(css(".key"))))
  expect is_red(color_in_lens(tab, vec2(-2.6, 0.5)))
  expect is_red(color_in_landscape(tab, vec2(0, 9)))
}

test "a cold duck hunches down, and its lost warmth sinks into the ice" {
  set_time_limit(720s)
  tab = open_page()
  crown = vec2(26, -62)
  look(tab)
  expect is_green(color_in_landscape(tab, crown))

  tab.click("Far apart")
  wait(12s)
  look(tab)
  expect headline(tab) == "The duck is shivering."
  expect not is_green(color_in_landscape(tab, crown))

  // The world is the same on every run, so a copy of it says where to look.
  var twin = World()
  for step in 0..756 {
    if step == 24 { twin.set_vessels(Design.far_apart.vessels()) }
    twin.step()
  }

  lost = twin.sparks.all.filter(spark => spark.fate == :lost and spark.progress < 0.6)
  expect lost.size > 0 and lost.all(spark => is_red(color_in_lens(tab, spark.trail[0])))
}

test "a white frame and a line tie the duck's leg to the close-up" {
  set_time_limit(720s)
  tab = open_page()
  go_to(tab, "Polar night", 2s)
  for at in [vec2(-10.5, 15), vec2(40, 9.8)] {
    expect color_in_landscape(tab, at).r > color_in_landscape(tab, at + vec2(-3, 3)).r + 60
  }
}

test "a browser with no GPU is told so" {
  set_time_limit(720s)
  tab = open_tab("/")
  wait(1s)
  expect tab.is_visible("This page needs WebGPU.")
}

test "the picture comes back after the GPU is lost" {
  set_time_limit(720s)
  tab = open_page()
  tab.lose_gpu(1s)
  wait(5s)
  look(tab)
  expect is_red(color_in_lens(tab, vec2(-2.6, 0.5)))
  expect not tab.is_visible("This page needs WebGPU.")
}
