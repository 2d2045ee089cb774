// When the browser is given a tab's work to keep, and what a reload then shows.
import random
import test_tabs { BrowserTab, becomes_true, css, open_blank_tab, open_tab, wait }
import ./browsing {
  all_five, draw_line, earn_all_five, expect_five_marks_in_the_polar_night, fresh_duck, headline,
  is_touring, kept_in, open_page, open_with, place_in, plant, press_keys, reload, shown_marks,
  work_text,
}
import ./rules/designs { Design }
import ./rules/grid
import ./rules/place { Place }
import ./rules/samples { winner }
import ./rules/vessels { Vessels }
import ./work { Work }

with test_tabs

test "a leg, its place and its marks outlast a reload, and so they do if the tour is playing" {
  set_time_limit(720s)
  tab = open_page()
  earn_all_five(tab)
  tab.click("Polar night")
  reload(tab)
  expect_five_marks_in_the_polar_night(tab)

  tab.click("Tour")
  wait(40s)
  expect place_in(tab) == "Chilly water"
  reload(tab)
  expect_five_marks_in_the_polar_night(tab)
}

test "a mark is kept as soon as it's earned, though nothing is pressed" {
  set_time_limit(720s)
  tab = open_page()
  for label in ["Faster", "Chilly water"] { tab.click(label) }
  expect becomes_true(30s, () => shown_marks(tab).has("Chilly water"))
  expect kept_in(tab).leg.marks == [:ice, :water]
}

test "a stroke is kept while the pen is still down" {
  tab = open_tab("/")
  press_keys(tab, "e down space")
  tab.reload()
  expect headline(tab) == "No blood is flowing." and shown_marks(tab).is_empty()
}

test "the page works, and says nothing, when the browser refuses to keep anything" {
  tab = open_blank_tab()
  tab.set_storage_full(true)
  tab.visit("/")
  tab.click("No vessels")
  wait(200ms)
  expect headline(tab) == "No blood is flowing." and tab.stored_keys(:local).is_empty()
  tab.click("Undo")
  expect shown_marks(tab) == ["Ice"]
    and tab.texts(css("[role=alert]")) == ["This page needs WebGPU."]
}

test "a change that the browser refused is kept with the next one that it takes" {
  tab = open_with(work_text(Design.far_apart.vessels(), [], :polar))
  tab.set_storage_full(true)
  tab.click("Two pairs")
  expect kept_in(tab).leg.vessels == Design.far_apart.vessels()

  tab.set_storage_full(false)
  tab.click("Ice")
  tab.reload()
  expect place_in(tab) == "Ice" and kept_in(tab).leg.vessels == Design.two_pairs.vessels()
}

// ## Two tabs

test "two tabs leave each other alone, and the one that changed last is kept whole" {
  first = open_with(work_text(winner(), Place.all, :ice))
  second = open_tab("/")
  second.click("No vessels")
  wait(1s)
  expect shown_marks(first) == all_five and headline(first) == "One leg for all seasons!"

  first.click("Hot sand")
  wait(1s)
  expect place_in(second) == "Ice" and headline(second) == "No blood is flowing."

  // None of this changes the second tab's vessels, place or marks.
  for label in ["Faster", "Erase", "Ice", "No vessels"] { second.click(label) }
  second.close()
  expect Work.read(work_text(winner(), Place.all, :sand)) == kept_in(first)
}

test "a tab that's left running doesn't write over another's work" {
  set_time_limit(720s)
  running = open_page()
  running.click("Ice")
  open_tab("/").click("Far apart")
  wait(5s)
  expect kept_in(running).leg.vessels == Design.far_apart.vessels()
}

test "a mark that a paused tab earns later doesn't replace the leg that another made meanwhile" {
  set_time_limit(720s)
  first = open_page()
  for label in ["Pause", "Faster", "No vessels", "Side by side"] { first.click(label) }
  second = open_tab("/")
  for label in ["Two pairs", "Hot sand"] { second.click(label) }
  first.click("Pause")
  expect becomes_true(30s, () => shown_marks(first) == ["Ice"])
  second.reload()
  expect place_in(second) == "Hot sand"
  expect kept_in(second).leg.vessels == Design.two_pairs.vessels()

  first.click("Chilly water")
  expect becomes_true(30s, () => shown_marks(first) == ["Ice", "Chilly water"])
  reload(first)
  expect place_in(first) == "Chilly water" and shown_marks(first) == ["Ice", "Chilly water"]
  expect kept_in(first).leg.vessels == Design.side_by_side.vessels()
}

// ## Against a plain model

data Plain { drawn: Vessels, marks: List<Place> = [] }

// `legs[at]` is the one that shows.
data Model { legs: List<Plain>, at: Int = 0, place: Place = :ice }

fn Model.change(edit self, make: fn(edit Vessels)) {
  var drawn = copy @legs[@at].drawn
  make(edit drawn)
  if drawn == @legs[@at].drawn { return }
  @legs.truncate(@at + 1)
  @legs.push(Plain { drawn })
  @at += 1
}

type Deed = choose | draw | erase | undo | redo | visit | reload

// Undo is the likeliest, so that the leg with the marks keeps coming back.
const deeds: List<Deed> = [
  :choose, :draw, :erase, :undo, :undo, :undo, :undo, :undo, :redo, :visit, :reload,
]

// The pointer stays high in the leg, above the notice that there's no GPU.
fn Model.do(edit self, deed: Deed, tab: BrowserTab, pick: Int) {
  match deed {
    :choose => {
      tab.click(Design.all[pick].title)
      @change(drawn => drawn = Design.all[pick].vessels())
    }
    :draw => {
      corners = [(3, 2 + pick % 3), (3, 3 + pick % 3)]
      tab.click(if pick < 2 { "Bypass" } else { "Vessel" })
      draw_line(tab, corners)
      @change(
        drawn => drawn.draw(grid.line_through(corners), if pick < 2 { :bypass } else { :vessel })
      )
    }
    :erase => {
      tab.click("Erase")
      draw_line(tab, [(pick - 2, 4)])
      @change(drawn => drawn.erase(samples.cell(pick - 2, 4)))
    }
    :undo => {
      press_keys(tab, "ctrl+z")
      @at = max(@at - 1, 0)
    }
    :redo => {
      press_keys(tab, "ctrl+shift+z")
      @at = min(@at + 1, @legs.size - 1)
    }
    :visit => {
      tab.click(Place.all[pick].title)
      @place = Place.all[pick]
    }
    :reload => {
      tab.reload()
      (@legs, @at) = ([@legs[@at]], 0)
    }
  }
}

test "whatever is done, the page has and keeps just the vessels, place and marks that it should" {
  set_time_limit(720s)
  var rng = random.new(each(1, 2, 3))
  marks: List<Place> = [:ice, :bath, :polar]
  var model = Model { legs: [Plain { drawn: winner(), marks }] }
  tab = open_with(work_text(winner(), marks, :ice))
  for _ in 0..60 {
    model.do(deeds[rng.below(deeds.size)], tab, rng.below(5))
    (shown, kept) = (model.legs[model.at], kept_in(tab))
    expect kept.leg.vessels == shown.drawn and kept.leg.marks == shown.marks
    expect kept.place == model.place and place_in(tab) == model.place.title
    expect shown_marks(tab) == shown.marks.map(place => Text(place.title))
    expect tab.is_enabled("Undo") == (model.at > 0)
    expect tab.is_enabled("Redo") == (model.at < model.legs.size - 1)
  }
}

// ## With the tour

// `kept` has the student's own leg and place, as they last were. `before_tour` is set while the
// tour plays, and has what its button brings back.
data Touring {
  shown: Model,
  kept: (Plain, Place),
  is_own: Bool = true,
  before_tour: (Model, Bool)? = none,
}

// Time stands still, so the tour stays at its first chapter.
fn Touring.press_tour(edit self, tab: BrowserTab) {
  tab.click("Tour")
  if @before_tour.take() is some(before) {
    (@shown, @is_own) = before
    return
  }

  @before_tour = (@shown, @is_own)
  (@is_own, @shown.place) = (false, :ice)
  @shown.change(drawn => drawn = Design.side_by_side.vessels())
}

fn Touring.do(edit self, deed: Deed, tab: BrowserTab, pick: Int) {
  before = copy @shown.legs[@shown.at].drawn
  @shown.do(deed, tab, pick)
  @before_tour = none
  if deed == :reload { @shown = Model { legs: [@kept.0], place: @kept.1 } }
  if deed == :reload or @shown.legs[@shown.at].drawn != before { @is_own = true }
  if @is_own { @kept = (@shown.legs[@shown.at], @shown.place) }
}

const deeds_on_tour: List<Deed> = [
  :choose, :draw, :erase, :undo, :undo, :redo, :visit, :visit, :reload,
]

test "however tours start and stop, what's kept is the last leg that was the student's own" {
  set_time_limit(720s)
  var rng = random.new(each(1, 2, 3))
  first = Plain { drawn: winner(), marks: [:ice, :bath] }
  var model = Touring { shown: Model { legs: [first], place: :sand }, kept: (first, :sand) }
  tab = open_with(work_text(first.drawn, first.marks, :sand))
  for _ in 0..60 {
    if rng.below(5) < 2 {
      model.press_tour(tab)
    } else {
      model.do(deeds_on_tour[rng.below(deeds_on_tour.size)], tab, rng.below(5))
    }

    (own, place) = model.kept
    expect Work.read(work_text(own.drawn, own.marks, place)) == kept_in(tab)
    expect place_in(tab) == model.shown.place.title
    expect is_touring(tab) == (model.before_tour is not none)
  }
}

// ## With two tabs, as time passes

// `last` is what the tab last kept, or opened with.
data Seat { tab: BrowserTab, drawn: Vessels, place: Place, last: Work }

fn Seat.open(tab: BrowserTab) -> Seat {
  last = kept_in(tab)
  Seat { tab, drawn: last.leg.vessels, place: last.place, last }
}

fn Seat.expect_kept(edit self) {
  @last = kept_in(@tab)
  expect @last.leg.vessels == @drawn and @last.place == @place
  expect shown_marks(@tab).all(title => @last.leg.marks.any(place => place.title == title))
}

// Marks come quickly to these legs in these places.
fn Seat.change(edit self, pick: Int) {
  if pick < 2 {
    design = if @drawn == Design.two_pairs.vessels() { Design.side_by_side } else { :two_pairs }
    @tab.click(design.title)
    @drawn = design.vessels()
  } else {
    @place = if @place == :ice { :water } else { :ice }
    @tab.click(@place.title)
  }

  @expect_kept()
}

test "time only changes what's kept if it's the work of the tab whose mark came or went" {
  set_time_limit(1500s)
  var rng = random.new(1)
  running = fresh_duck(Design.two_pairs.vessels(), :ice)
  running.click("Faster")
  var first = Seat.open(running), second = Seat.open(open_tab("/"))
  var marks_kept = 0, marks_not_kept = 0
  for _ in 0..10 {
    if rng.below(4) > 0 { first.change(rng.below(3)) }
    for _ in 0..rng.below(3) {
      if rng.below(3) > 0 {
        second.change(rng.below(3))
      } else {
        second.tab.reload()
        second = Seat.open(second.tab)
      }
    }

    (held, had) = (kept_in(running), shown_marks(running))
    wait(3s)
    news = if shown_marks(running) == had { 0 } else { 1 }
    if held == first.last {
      first.expect_kept()
      marks_kept += news
    } else {
      expect kept_in(running) == held
      marks_not_kept += news
    }
  }

  expect marks_kept > 0 and marks_not_kept > 0
}

// This leg could never have earned the sand's mark, so it soon loses it.
test "a mark that goes by itself is only kept if the browser still has what the tab opened with" {
  set_time_limit(720s)
  tab = fresh_duck(Design.side_by_side.vessels(), :sand, marks: [:sand])
  tab.click("Faster")
  newer = each(none, some(work_text(winner(), [:ice], :polar)))
  if newer is some(text) { plant(tab, text) }
  expect becomes_true(30s, () => headline(tab) == "The duck is panting.")
  wait(3s)
  expect Work.read(newer else work_text(Design.side_by_side.vessels(), [], :sand)) == kept_in(tab)
}
