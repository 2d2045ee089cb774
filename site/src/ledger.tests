// The heat budget, as the page shows it.
import test_tabs { css, wait }
import ./browsing { fresh_duck, heat_made, open_page }
import ./rules/designs { Design }

with test_tabs

test "Faster makes heat four times as fast, until it's pressed again" {
  set_time_limit(720s)
  tab = open_page()
  start = heat_made(tab)
  tab.click("Faster")
  wait(5s)
  hurried = heat_made(tab)
  tab.click("Faster")
  wait(5s)

  // That's 4.7 watts for 20 seconds and then for 5, though the figures are up to 0.2 seconds old.
  expect (hurried - start - 94).abs() <= 4
  expect (heat_made(tab) - hurried - 23).abs() <= 4
}

test "the budget shows shivering, flapping and panting, each under its own name" {
  set_time_limit(720s)
  tab = open_page()
  for label in ["Faster", "Far apart"] { tab.click(label) }
  wait(8s)
  expect tab.texts(css(".budget h2"))[0] == "Making 6.7 W"
  expect tab.texts(css(".budget li"))
    == ["resting 4.7", "shivering 2.0", "flapping 0.0", "leg 5.8", "feathers 1.1", "panting 0.0"]

  // The duck has settled, so it pants away what the leg and feathers don't lose.
  for label in ["Side by side", "Bath time"] { tab.click(label) }
  wait(12s)
  expect tab.texts(css(".budget h2")) == ["Making 9.7 W", "Losing 9.7 W"]
  expect tab.texts(css(".budget li"))
    == ["resting 4.7", "shivering 0.0", "flapping 5.0", "leg 1.8", "feathers 3.6", "panting 4.3"]
  expect tab.texts(css(".books")) == ["Heat made 771 J = stored 30 J + lost 741 J"]
}

test "a loss below zero has a true minus sign, and a total over a thousand has a comma" {
  set_time_limit(720s)
  tab = fresh_duck(Design.two_pairs.vessels(), :sand)
  tab.click("Faster")
  wait(20s / 4)
  expect tab.texts(css(".budget li.leg")) == ["leg −1.4"]
  expect tab.texts(css(".books")) == ["Heat made 96 J = stored 140 J + lost −44 J"]

  wait(220s / 4)
  expect tab.texts(css(".books")) == ["Heat made 1,130 J = stored 182 J + lost 948 J"]
}
