// The close-up, in which the leg is cut away.
import browser
import graphics { RenderPass }
import shading { Camera2d, Vec2, vec2 }
import ../rules/grid { Cell }
import ../world { World }
import ./crossings
import ./flesh
import ./heart
import ./outdoors
import ./paint
import ./tubes

// The part of the world that it shows. style.css gives its canvas the same shape.
pub const camera = Camera2d { top_left: vec2(-10.5, -9.2), size: vec2(32, 38) }

// A place in the world, as shares of the close-up's width and height.
pub fn to_uv(at: Vec2) -> Vec2 { (at - camera.top_left) / camera.size }

pub fn from_uv(uv: Vec2) -> Vec2 { camera.top_left + uv * camera.size }

pub fn draw(canvas: HTMLCanvasElement, world: World, cursor: Cell?, is_down: Bool) {
  graphics.resize_to_display(canvas)
  frame = graphics.Frame.new(canvas)
  pixel_size = camera.size.y / F32(frame.height)
  frame.render_to_screen(shading.black, (edit pass) => {
    pass.camera = camera
    outdoors.draw(edit pass, world, world.look.shade, pixel_size)
    draw_cutaway(edit pass, world, pixel_size)
    if cursor is some(cell) {
      draw_cursor(edit pass, grid.center(cell), is_down, pixel_size)
    }
  })
}

fn draw_cutaway(edit pass: RenderPass, world: World, pixel_size: F32) {
  (bird, shown, time) = (world.bird, world.shown(), world.time)
  heart.draw_body(edit pass, paint.degrees(bird.heat.body_temperature()), pixel_size)
  flesh.draw_cells(edit pass, bird.heat, pixel_size)
  flesh.draw_cut_edge(edit pass, pixel_size)
  tubes.draw(
    edit pass,
    heart.trunks(bird, shown.flow_by_cell, time) + tubes.in_leg(bird, shown.flows, time),
    pixel_size,
  )
  crossings.draw(edit pass, crossings.find(shown), F32(time), pixel_size)
  world.sparks.draw(edit pass)
  heart.draw(edit pass, F32(time), pixel_size)
  heart.draw_ends(edit pass, pixel_size)
}

// The ring is filled in while the pen or the eraser is down.
fn draw_cursor(edit pass: RenderPass, center: Vec2, is_down: Bool, pixel_size: F32) {
  paint.area(edit pass, center - vec2(1, 1), center + vec2(1, 1), at => {
    disc = (at - center).length() - 0.72
    shape = (if is_down { disc } else { disc.abs() }) - 0.07
    paint.coat(shading.transparent, shading.white, paint.cover(shape, pixel_size))
  })
}
