// A tour that plays until a person takes over. It starts by itself, unless they have work to
// resume.
import ./chapters
import ./lab
import ./rules/designs { Design }
import ./rules/vessels { Vessels }
import ./sketch { Desk }

pub var is_playing = lab.resumed is none
pub var chapter = chapters.all[0]

// What the person had when they last started the tour. This is none if it began by itself.
var before_tour: Desk? = none

pub fn start() {
  if lab.is_paused { lab.toggle_pause() }
  @before_tour = sketch.put_away()
  sketch.load_for_tour(chapters.all[0].design)
  @is_playing = true
}

// The tour's own button gives back what it took.
pub fn leave() {
  stop()
  if @before_tour.take() is some(desk) { sketch.bring_back(desk) }
}

// A layout that was half drawn is finished at once.
pub fn stop() {
  if not @is_playing { return }
  @is_playing = false
  sketch.hover(none)
  lab.set_vessels(@chapter.design.vessels())
}

task play {
  run while @is_playing

  loop {
    for next in chapters.all {
      @chapter = next
      lab.move_to(next.place)
      await trace(next.design)
      await let_pass(F64(next.seconds))
    }
  }
}

// This goes by the world's clock, which stops while the page is hidden or paused.
fn let_pass(seconds: F64) {
  end = lab.world.time + seconds
  while lab.world.time < end { await lab.sleep_unpaused(30ms) }
}

// Draws a layout as a person would, keeping any of its lines that are there already.
fn trace(design: Design) {
  before = lab.vessels()
  var drawn = Vessels {}
  for line in design.lines() {
    if before.has_all(line.cells) {
      drawn.draw(line.cells, line.kind)
      continue
    }

    for end in 2..line.cells.size + 2 by 2 {
      part = line.cells[..min(end, line.cells.size)]
      drawn.draw(part, line.kind)
      lab.set_vessels(drawn)
      sketch.hover(part.last())
      await lab.sleep_unpaused(40ms)
    }

    sketch.hover(none)
  }

  lab.set_vessels(drawn)
}
