// The duck in its place, as anyone would see it.
import graphics { RenderPass }
import shading { Rgb }
import ../world { World }
import ./duck
import ./flesh
import ./scenery { Scenery }
import ./weather

// The scenery's colors are multiplied by `shade`.
pub fn draw(edit pass: RenderPass, world: World, shade: Rgb, pixel_size: F32) {
  (look, pose, time) = (world.look, world.pose(), F32(world.time))
  backdrop = Scenery { look, time, pixel_size }
  pass.fill(pixel => backdrop.color_at(pixel.position_2d()) * shade)
  weather.draw(edit pass, weather.behind(look, pass.camera, time))
  flesh.draw_skin(edit pass, look.light, pixel_size)
  duck.draw(edit pass, pose, look.light, pixel_size)
  weather.draw(edit pass, weather.in_front(look, pose, world.mood.flapping, time))
  backdrop.draw_water(edit pass)
}
