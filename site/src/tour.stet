// A tour that plays until a person takes over. It starts by itself, unless they have work to
// resume.
import ./chapters
import ./history
import ./lab
import ./rules/designs { Design }
import ./rules/place { Place }
import ./rules/vessels { Vessels }
import ./sketch
import ./world { MarkedLeg }

pub var is_playing = lab.resumed is none
pub var chapter = chapters.all[0]

// All of a student's work, with the steps that they can undo and redo.
data Desk { leg: MarkedLeg, place: Place, steps: history.Steps }

// What they had when they started the tour that's playing. This is none if it began by itself.
var borrowed: Desk? = none
pub live has_borrowed_work = @borrowed is not none

// This is the tour's own button.
pub fn toggle() {
  if @is_playing { stop_and_give_back() } else { start() }
}

fn start() {
  if lab.is_paused { lab.toggle_pause() }
  sketch.lift()
  leg = lab.marked_leg()
  @borrowed = Desk { leg, place: lab.place, steps: history.steps }
  @is_playing = true

  // Later chapters would clear the leg's marks, so this can be a step though no vessel changes.
  lab.set_vessels(chapters.all[0].design.vessels())
  history.add_step(leg)
}

fn stop_and_give_back() {
  taken = @borrowed.take()
  stop_where_it_is()
  desk = taken else return
  lab.move_to(desk.place)
  lab.return_to(desk.leg)
  history.restore(desk.steps)
}

// The tour leaves its own leg and place, and a layout that was half drawn is finished at once.
// Other files call `keeping.interrupt_tour`, which notes whose leg that is.
pub fn stop_where_it_is() {
  if not @is_playing { return }
  @is_playing = false
  @borrowed = none
  sketch.hover(none)
  lab.set_vessels(@chapter.design.vessels())
}

task play {
  run while @is_playing

  loop {
    for next in chapters.all {
      @chapter = next
      lab.move_to(next.place)
      await trace(next.design)
      await let_pass(F64(next.seconds))
    }
  }
}

// This goes by the world's clock, which stops while the page is hidden or paused.
fn let_pass(seconds: F64) {
  end = lab.world.time + seconds
  while lab.world.time < end { await lab.sleep_unpaused(30ms) }
}

// Draws a layout as a person would, keeping any of its lines that are there already.
fn trace(design: Design) {
  before = lab.vessels()
  var drawn = Vessels {}
  for line in design.lines() {
    if before.has_all(line.cells) {
      drawn.draw(line.cells, line.kind)
      continue
    }

    for end in 2..line.cells.size + 2 by 2 {
      part = line.cells[..min(end, line.cells.size)]
      drawn.draw(part, line.kind)
      lab.set_vessels(drawn)
      sketch.hover(part.last())
      await lab.sleep_unpaused(40ms)
    }

    sketch.hover(none)
  }

  lab.set_vessels(drawn)
}
