// The wide view behind the whole page, with the duck in it.
import browser
import graphics
import page { Rect }
import shading { Camera2d, Vec2, vec2 }
import ../world { World }
import ./outdoors

// The part of the world that the duck takes up.
const duck_area = Camera2d { top_left: vec2(-56, -72), size: vec2(114, 102) }

// Where style.css has put things. `perch` is the room that it leaves for the duck.
pub data Layout { canvas: Rect, perch: Rect }

pub fn Layout.measure() -> Layout? {
  Layout { canvas: try page.rect(".landscape"), perch: try page.rect(".perch") }
}

// The camera that fits the duck into the middle of its perch.
pub fn Layout.camera(self) -> Camera2d {
  room = size_of(@perch).max(vec2(1, 1))
  scale = (duck_area.size / room).max_abs_component()
  middle = corner_of(@perch) - corner_of(@canvas) + room / 2
  Camera2d {
    top_left: duck_area.top_left + duck_area.size / 2 - middle * scale,
    size: size_of(@canvas).max(vec2(1, 1)) * scale,
  }
}

fn corner_of(box: Rect) -> Vec2 { vec2(F32(box.x), F32(box.y)) }

fn size_of(box: Rect) -> Vec2 { vec2(F32(box.width), F32(box.height)) }

pub fn draw(canvas: HTMLCanvasElement, world: World, layout: Layout) {
  graphics.resize_to_display(canvas, most_pixels: 2_500_000)
  frame = graphics.Frame.new(canvas)
  camera = layout.camera()
  pixel_size = camera.size.y / F32(frame.height)
  frame.render_to_screen(shading.black, (edit pass) => {
    pass.camera = camera
    outdoors.draw(edit pass, world, shading.white, pixel_size)
  })
}
