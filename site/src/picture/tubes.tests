import ../rules/designs { Design }

test "the arrows run down the artery and up the vein, and a shut bypass has none" {
  bird = Bird(Design.bypassed.vessels(), :ice)
  tubes = in_leg(bird, bird.blood.flows(), 0.0).filter(tube => 3 < tube.from.y < 12)
  artery = tubes.filter(tube => -1 < tube.from.x < -0.5)
  vein = tubes.filter(tube => tube.from.x == 0)
  bypass = tubes.filter(tube => tube.from.x < -3)
  expect artery.size == 9 and artery.all(tube => tube.is_flowing and tube.to.y > tube.from.y)
  expect vein.size == 8 and vein.all(tube => tube.is_flowing and tube.to.y < tube.from.y)
  expect bypass.size == 8 and bypass.all(tube => tube.is_bypass and not tube.is_flowing)
}

// A flow of 4,369 is eight cells a second, which is shown as two.
expect 0.19 < phase(4369, 0.1) < 0.21
