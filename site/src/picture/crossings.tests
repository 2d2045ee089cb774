import ../rules/bird { Bird }
import ../rules/vessels { Vessels }

test "the arrows point from the artery to the vein, whichever side that's on" {
  side = each(-1, 1)
  var drawn = Vessels {}
  drawn.draw(grid.line_through([(2 * side, 0), (side, 0), (side, 18), (0, 18), (0, 0)]), :vessel)
  var bird = Bird(drawn, :polar)
  bird.run_for(2)
  arrows = find(Shown.of(bird)).filter(arrow => 1.2 < arrow.at.y < 7.2)
  expect arrows.size == 3
  expect arrows.all(arrow => arrow.heading == F32(-side) and arrow.strength > 0)
}
