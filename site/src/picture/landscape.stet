// The wide view behind the whole page, with the duck in it.
import browser
import graphics { RenderPass }
import page { Rect }
import shading { Camera2d, Vec2, vec2 }
import ../shapes
import ../world { World }
import ./lens
import ./outdoors
import ./paint { coat, cover }

// The part of the world that the duck takes up.
const duck_area = Camera2d { top_left: vec2(-56, -72), size: vec2(114, 102) }

// Where style.css has put things. `perch` is the room that it leaves for the duck.
pub data Layout { canvas: Rect, perch: Rect, close_up: Rect }

pub fn Layout.measure() -> Layout? {
  Layout {
    canvas: try page.rect(".landscape"),
    perch: try page.rect(".perch"),
    close_up: try page.rect(".lens"),
  }
}

// The camera that fits the duck into the middle of its perch.
pub fn Layout.camera(self) -> Camera2d {
  room = size_of(@perch).max(vec2(1, 1))
  scale = (duck_area.size / room).max_abs_component()
  middle = corner_of(@perch) - corner_of(@canvas) + room / 2
  Camera2d {
    top_left: duck_area.top_left + duck_area.size / 2 - middle * scale,
    size: size_of(@canvas).max(vec2(1, 1)) * scale,
  }
}

fn corner_of(box: Rect) -> Vec2 { vec2(F32(box.x), F32(box.y)) }

fn size_of(box: Rect) -> Vec2 { vec2(F32(box.width), F32(box.height)) }

pub fn draw(canvas: HTMLCanvasElement, world: World, layout: Layout) {
  graphics.resize_to_display(canvas, most_pixels: 2_500_000)
  frame = graphics.Frame.new(canvas)
  camera = layout.camera()
  pixel_size = camera.size.y / F32(frame.height)
  frame.render_to_screen(shading.black, (edit pass) => {
    pass.camera = camera
    outdoors.draw(edit pass, world, shading.white, pixel_size)
    draw_callout(edit pass, layout, pixel_size)
  })
}

// A frame round the part that the close-up shows, and a line from one to the other.
fn draw_callout(edit pass: RenderPass, layout: Layout, pixel_size: F32) {
  half = lens.camera.size / 2
  center = lens.camera.top_left + half
  end = layout.nearest_in_close_up(center)
  start = end.max(center - half).min(center + half)
  width = max(0.2, pixel_size * 0.6)
  paint.area(
    edit pass,
    (center - half).min(end) - vec2(2, 2),
    (center + half).max(end) + vec2(2, 2),
    at => {
      frame = shapes.rounded_box(at, center, half, 2).abs()
      distance = min(frame, shapes.limb(at, start, end, 0, 0)) - width
      coat(shading.transparent, shading.white, cover(distance, pixel_size) * 0.85)
    },
  )
}

// The place in the world, behind the close-up, that's nearest to `at`.
fn Layout.nearest_in_close_up(self, at: Vec2) -> Vec2 {
  camera = @camera()
  scale = camera.size.y / max(F32(@canvas.height), 1)
  corner = camera.top_left + (corner_of(@close_up) - corner_of(@canvas)) * scale
  at.max(corner).min(corner + size_of(@close_up) * scale)
}
