// The duck in its place, as anyone would see it.
import graphics { RenderPass }
import shading { Rgb }
import ../world { World }
import ./duck
import ./flesh
import ./scenery { Scenery }

// The scenery's colors are multiplied by `shade`.
pub fn draw(edit pass: RenderPass, world: World, shade: Rgb, pixel_size: F32) {
  backdrop = Scenery { look: world.look, time: F32(world.time), pixel_size }
  pass.fill(pixel => backdrop.color_at(pixel.position_2d()) * shade)
  flesh.draw_skin(edit pass, world.look.light, pixel_size)
  duck.draw(edit pass, world.pose(), world.look.light, pixel_size)
  backdrop.draw_water(edit pass)
}
