// A tour that plays until a person takes over. It starts by itself, unless they have work to
// resume.
import ./chapters
import ./history
import ./keeping
import ./lab
import ./rules/designs { Design }
import ./rules/place { Place }
import ./rules/vessels { Vessels }
import ./sketch
import ./world { MarkedLeg }

pub var is_playing = lab.resumed is none
pub var chapter = chapters.all[0]

// All of a person's work, with the steps that they can undo and redo. Its leg may be one that an
// earlier tour left.
data Desk { leg: MarkedLeg, place: Place, steps: history.Steps, is_tours_leg: Bool }

// What the person had when they last started the tour. This is none if it began by itself.
var before_tour: Desk? = none

pub fn start() {
  if lab.is_paused { lab.toggle_pause() }
  sketch.lift()
  leg = lab.marked_leg()
  @before_tour = Desk {
    leg,
    place: lab.place,
    steps: history.steps,
    is_tours_leg: keeping.is_tours_leg,
  }

  keeping.set_tours_leg(true)

  // Later chapters would clear the leg's marks, so this can be a step though no vessel changes.
  lab.set_vessels(chapters.all[0].design.vessels())
  history.add_step(leg)
  @is_playing = true
}

// The tour's own button gives back what it took.
pub fn leave() {
  stop()
  desk = @before_tour.take() else return
  lab.move_to(desk.place)
  lab.return_to(desk.leg)
  history.restore(desk.steps)
  keeping.set_tours_leg(desk.is_tours_leg)
}

// A layout that was half drawn is finished at once.
pub fn stop() {
  if not @is_playing { return }
  @is_playing = false
  sketch.hover(none)
  lab.set_vessels(@chapter.design.vessels())
}

task play {
  run while @is_playing

  loop {
    for next in chapters.all {
      @chapter = next
      lab.move_to(next.place)
      await trace(next.design)
      await let_pass(F64(next.seconds))
    }
  }
}

// This goes by the world's clock, which stops while the page is hidden or paused.
fn let_pass(seconds: F64) {
  end = lab.world.time + seconds
  while lab.world.time < end { await lab.sleep_unpaused(30ms) }
}

// Draws a layout as a person would, keeping any of its lines that are there already.
fn trace(design: Design) {
  before = lab.vessels()
  var drawn = Vessels {}
  for line in design.lines() {
    if before.has_all(line.cells) {
      drawn.draw(line.cells, line.kind)
      continue
    }

    for end in 2..line.cells.size + 2 by 2 {
      part = line.cells[..min(end, line.cells.size)]
      drawn.draw(part, line.kind)
      lab.set_vessels(drawn)
      sketch.hover(part.last())
      await lab.sleep_unpaused(40ms)
    }

    sketch.hover(none)
  }

  lab.set_vessels(drawn)
}
