// The close-up, with the tools for drawing in it.
import browser
import icons { Icon }
import shading { Vec2, vec2 }
import widgets/shortcuts { Command }
import ./history
import ./picture/lens
import ./rules/designs { Design }
import ./rules/pen { Tool }
import ./sketch

pub table Action | label: Text | keys: shortcuts.Keys | icon: icons.Drawing | tip: Str {
  vessel         | "Vessel"    | "v"                  | icons.pencil        | "Draw a vessel that's always open"
  bypass         | "Bypass"    | "b"                  | icons.split         | "Draw a vessel that only opens when the bird is too warm"
  erase          | "Erase"     | "e"                  | icons.eraser        | "Rub vessels out"
  undo           | "Undo"      | "mod+z"              | icons.undo_2        | "Take back the last change"
  redo           | "Redo"      | "mod+shift+z"        | icons.redo_2        | "Put it back again"
}

pub const commands = Action.all.map(id => Command { id, label: id.label, keys: id.keys })

table Action.tool(self) -> Tool? {
  :vessel        => :draw(:vessel)
  :bypass        => :draw(:bypass)
  :erase         => :erase
  :undo or :redo => none
}

pub fn run(chosen: Action) {
  if chosen.tool() is some(tool) { sketch.choose(tool) }
  if chosen == :undo { history.go_back() }
  if chosen == :redo { history.go_forward() }
}

fn place_of(event: PointerEvent) -> Vec2 {
  lens.from_uv(vec2(F32(event.x / max(event.width, 1.0)), F32(event.y / max(event.height, 1.0))))
}

pub view Cutaway(on.ready: HTMLCanvasElement) {
  // Only the pointer that began a stroke can carry it on, so a second finger does nothing.
  var holder: Int? = none

  fn press(event: PointerEvent) {
    if event.button != 0 or (@holder is not none and @holder != event.id) { return }
    @holder = event.id
    sketch.press(place_of(event))
  }

  fn move(event: PointerEvent) {
    at = place_of(event)
    if @holder == event.id {
      sketch.drag(at)
    } else {
      sketch.hover(pen.cell_under(at, sketch.tool))
    }
  }

  fn release(event: PointerEvent) {
    if @holder != event.id { return }
    @holder = none
    sketch.lift()
  }

  fn go_aslant(event: KeyEvent) {
    match event.key {
      "ArrowLeft" => sketch.nudge(:left_aslant)
      "ArrowRight" => sketch.nudge(:right_aslant)
      else => return
    }

    event.prevent_default()
  }

  <canvas
    id="close-up"
    role="application"
    tabindex="0"
    aria-label="A cutaway of a duck's leg, colored by temperature. Drag to draw a vessel, or move with the arrow keys and press Space to put the pen down or lift it. Hold Shift to go left or right on the other slant."
    on.mount={on.ready(element)}
    on.pointerdown={press(event)}
    on.pointermove={move(event)}
    on.pointerup={release(event)}
    on.pointercancel={release(event)}
    on.pointerleave={sketch.hover(none)}
    on.keydown.left.prevent={sketch.nudge(:left)}
    on.keydown.right.prevent={sketch.nudge(:right)}
    on.keydown.up.prevent={sketch.nudge(:up)}
    on.keydown.down.prevent={sketch.nudge(:down)}
    on.keydown={if event.shift { go_aslant(event) }}
    on.keydown.space.prevent={if not event.repeat { sketch.press_or_lift() }}
  ></canvas>
}

pub view Tools() {
  <div class="tools" role="group" aria-label="Tools">
    for choice in Action.all {
      <button
        aria-pressed={choice.tool().map(tool => tool == sketch.tool)}
        disabled={
          (choice == :undo and not history.can_undo) or (choice == :redo and not history.can_redo)
        }
        data-tip={choice.tip}
        data-tip-keys={choice.keys.replace("mod", "ctrl").upper_ascii()}
        on.click={run(choice)}
      >
        <Icon name={choice.icon}/>
        {choice.label}
      </button>
    }
  </div>
}

pub view Designs() {
  <div class="designs" role="group" aria-label="Layouts to start from">
    <span>"Start from"</span>
    for design in Design.all {
      <button on.click={history.replace_leg(design.vessels())}>{design.title}</button>
    }
  </div>
}
