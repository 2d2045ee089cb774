// What the page draws, with and without a GPU.
import shading { Vec2, vec2 }
import test_tabs { css, open_tab, wait }
import ./browsing {
  brightness, color_in_landscape, color_in_lens, drag_through, go_to, has_warm_blood_at, headline,
  is_blue, is_gold, is_green, is_red, look, open_page, shown_marks,
}
import ./picture/lens
import ./picture/looks { Look }
import ./picture/weather
import ./rules/designs { Design }
import ./world { World }

with test_tabs

test "the leg is red at the top and blue at the foot, inside orange skin" {
  set_time_limit(720s)
  tab = open_page()
  look(tab)
  expect is_red(color_in_lens(tab, vec2(-2.6, 0.5)))
  expect is_blue(color_in_lens(tab, vec2(8.66, 19)))

  skin = color_in_lens(tab, vec2(4.5, 9.5))
  expect skin.r > 200 and 90 < skin.g < 170 and skin.b < 70
}

test "a vessel is brighter than the flesh, and its blood cools on the way down" {
  set_time_limit(720s)
  tab = open_page()
  look(tab)
  (high, low) = (color_in_lens(tab, vec2(-0.87, 2)), color_in_lens(tab, vec2(-0.87, 17)))
  expect is_red(high) and is_blue(low)
  expect brightness(low) > brightness(color_in_lens(tab, vec2(-2.6, 16.5))) + 30
}

test "the heart is above the leg, with red arteries and blue veins to draw from" {
  set_time_limit(720s)
  tab = open_page()
  look(tab)
  expect color_in_lens(tab, vec2(0.8, -5)).g < 60 and is_red(color_in_lens(tab, vec2(0.8, -5)))
  expect is_red(color_in_lens(tab, vec2(1.73, -0.25)))
  expect is_blue(color_in_lens(tab, vec2(3.46, 0.25)))
}

test "the duck has a green head, a pale belly and an orange leg" {
  set_time_limit(720s)
  tab = open_page()
  look(tab)
  expect is_green(color_in_landscape(tab, vec2(23, -57)))
  expect color_in_landscape(tab, vec2(-5, -14)).g > 170
  expect is_red(color_in_landscape(tab, vec2(0, 9)))
}

test "each place has its own ground, and the duck is drawn in front of it" {
  set_time_limit(720s)
  tab = open_page()
  ground = vec2(-25, 24)
  look(tab)
  ice = color_in_landscape(tab, ground)
  expect is_blue(ice) and brightness(ice) > 170

  go_to(tab, "Hot sand", 2s)
  sand = color_in_landscape(tab, ground)
  expect sand.r > sand.g > sand.b and sand.r > 200

  go_to(tab, "Chilly water", 2s)
  water = color_in_landscape(tab, vec2(-25, 6))
  expect water.g > water.r + 40 and water.b > water.r + 40 and brightness(water) < 170

  go_to(tab, "Polar night", 2s)
  expect brightness(color_in_landscape(tab, ground)) < 130
  expect color_in_landscape(tab, vec2(-5, -14)).g > 150
}

test "golden arrows cross from artery to vein, only while the two are side by side" {
  set_time_limit(720s)
  tab = open_page()
  between = vec2(-0.43, 4.5)
  look(tab)
  expect is_gold(color_in_lens(tab, between))

  tab.click("Far apart")
  look(tab)
  expect not is_gold(color_in_lens(tab, between))
}

test "white sparks ride down the artery" {
  set_time_limit(720s)
  tab = open_page()
  tab.click("Far apart")
  wait(4s)
  look(tab)
  places = List.filled_by(20, k => vec2(-2.6, 3 + F32(k) * 0.2))
  expect places.any(at => color_in_lens(tab, at).g > 220)
}

test "the thermometers and the budget show a warm bird with cold feet" {
  set_time_limit(720s)
  tab = open_page()
  expect tab.texts(css(".label.body")) == ["Body 40.9°"]
  expect tab.texts(css(".gauge .down")) == ["↓ 32°", "↓ 24°", "↓ 16°"]
  expect tab.texts(css(".gauge .up")) == ["↑ 28°", "↑ 20°", "↑ 12°"]
  expect tab.texts(css(".toe")) == ["Toe 1.8°", "Toe 1.9°", "Toe 5.3°"]
  expect tab.texts(css(".legend p")) == ["Air −10°, ice −1°"]
  expect tab.texts(css(".key p"))[2..] == ["● warmth", "● after a shortcut", "● being lost"]
  expect tab.texts(css(".budget h2")) == ["Making 4.7 W", "Losing 4.7 W"]
  expect tab.texts(css(".budget li"))
    == ["resting 4.7", "shivering 0.0", "flapping 0.0", "leg 1.8", "feathers 2.9", "panting 0.0"]

  // It has made 4.7 watts for 20.2 seconds, twenty of them before the page opened.
  expect tab.texts(css(".books")) == ["Heat made 94 J = stored 0 J + lost 94 J"]

  tab.click("No vessels")
  wait(400ms)
  expect tab.texts(css(".gauge .down")) == ["↓ none", "↓ none", "↓ none"]
  expect tab.texts(css(".toe")) == ["No blood", "No blood", "No blood"]
}

test "on hot sand the duck pants, until a bypass opens and earns a check mark" {
  set_time_limit(720s)
  tab = open_page()
  tab.click("Faster")
  go_to(tab, "Hot sand", 8s)
  expect headline(tab) == "The duck is panting."

  // This is the lower half of the bill, which only shows here while it hangs open.
  expect is_red(color_in_landscape(tab, vec2(43.5, -51.2)))

  tab.click("Bypass")
  drag_through(tab, [vec2(-0.87, 16.5), vec2(-3.46, 15), vec2(-3.46, -1)])
  wait(12s)
  look(tab)
  expect headline(tab) == "This leg works here."
  expect shown_marks(tab) == ["Hot sand"]
  expect has_warm_blood_at(tab, vec2(-3.46, 10))
}

test "a shut bypass is green, and toes that freeze are white with frost" {
  set_time_limit(720s)
  tab = open_page()
  tab.click("Faster")
  tab.click("With a bypass")
  look(tab)
  wall = color_in_lens(tab, vec2(-3.46 - 0.14, 8))
  expect wall.g > 170 and wall.g > wall.r + 20
  expect color_in_lens(tab, vec2(17, 17)).r < 90

  go_to(tab, "Polar night", 8s)
  expect color_in_lens(tab, vec2(17, 17)).r > 150
  expect headline(tab) == "Its toes are freezing!"
}

test "at bath time the wing beats above the duck's back" {
  set_time_limit(720s)
  tab = open_page()
  above_back = vec2(-10, -44)
  look(tab)
  expect brightness(color_in_landscape(tab, above_back)) > 190

  tab.click("Bath time")
  wait(2s)
  expect tab.texts(css(".budget h2"))[0] == "Making 9.7 W"

  // The wing is only up for part of each beat.
  var darkest = 255
  for _ in 0..3 {
    look(tab)
    darkest = min(darkest, brightness(color_in_landscape(tab, above_back)))
  }

  expect darkest < 170
}

test "snow falls past the close-up" {
  set_time_limit(720s)
  tab = open_page()
  wait(100ms)
  look(tab)

  // The page has now been open for half a second.
  flakes = weather.behind(Look.of(:ice), lens.camera, 0.5).filter(flake => {
    flake.opacity > 0.5 and flake.radius > 0.2 and flake.at.x > 19
  })

  expect flakes.size > 0 and flakes.all(flake => color_in_lens(tab, flake.at).r > 170)
  expect color_in_lens(tab, vec2(12.5, 12.5)).r < 90
}

test "a cold duck hunches down, and its lost warmth sinks into the ice" {
  set_time_limit(720s)
  tab = open_page()
  crown = vec2(26, -62)
  look(tab)
  expect is_green(color_in_landscape(tab, crown))

  tab.click("Far apart")
  wait(12s)
  look(tab)
  expect headline(tab) == "The duck is shivering."
  expect not is_green(color_in_landscape(tab, crown))

  // The world is the same on every run, so a copy of it says where to look.
  var twin = World()
  for step in 0..756 {
    if step == 24 { twin.set_vessels(Design.far_apart.vessels()) }
    twin.step()
  }

  lost = twin.sparks.all.filter(spark => spark.fate == :lost and spark.progress < 0.6)
  expect lost.size > 0 and lost.all(spark => is_red(color_in_lens(tab, spark.trail[0])))
}

test "a white frame and a line tie the duck's leg to the close-up" {
  set_time_limit(720s)
  tab = open_page()
  go_to(tab, "Polar night", 2s)
  for at in [vec2(-10.5, 15), vec2(40, 9.8)] {
    expect color_in_landscape(tab, at).r > color_in_landscape(tab, at + vec2(-3, 3)).r + 60
  }
}

test "a browser with no GPU is told so" {
  tab = open_tab("/")
  wait(1s)
  expect tab.is_visible("This page needs WebGPU.")
}

test "the picture comes back after the GPU is lost" {
  set_time_limit(720s)
  tab = open_page()
  tab.lose_gpu(1s)
  wait(5s)
  look(tab)
  expect is_red(color_in_lens(tab, vec2(-2.6, 0.5)))
  expect not tab.is_visible("This page needs WebGPU.")
}
