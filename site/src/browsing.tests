// Helpers for the tests that open the page. One from `open_page` or `fresh_duck` has a GPU, so its
// duck lives. One from `open_tab` or `open_with` has none, so time stands still in it.
//
// Stet gives a test 30 seconds, and the page's work counts. A test whose duck lives, whose notebook
// tests a leg, or that takes many steps can need two minutes on four cores. So it begins with
// `set_time_limit(720s)`, or more, which leaves room for a much slower machine. Stet only takes
// that line in the test itself, with a literal, so no helper or constant can stand in for it.
import json
import page
import shading { Vec2, vec2 }
import test_tabs { BrowserTab, TestColor, becomes_true, css, open_blank_tab, wait }
import ./picture/landscape
import ./picture/lens
import ./rules/grid
import ./rules/place { Place }
import ./rules/samples { winner }
import ./rules/vessels { Vessels }
import ./work { Work }

pub const close_up = css(".lens canvas")

// Drawing is slow without a real GPU, so it's off until a test looks.
pub fn open_page(width: Int = 860, height: Int = 520) -> BrowserTab {
  tab = open_blank_tab()
  tab.add_gpu()
  tab.resize(width, height)
  tab.set_frame_rate(10)
  tab.visit("/")
  tab.set_gpu_drawing(false)
  wait(200ms)
  tab
}

pub fn reload(tab: BrowserTab) {
  tab.reload()
  tab.set_gpu_drawing(false)
}

// Draws a fresh picture.
pub fn look(tab: BrowserTab) {
  tab.set_gpu_drawing(true)
  wait(200ms)
  tab.set_gpu_drawing(false)
}

// Takes the duck somewhere, and looks after a while.
pub fn go_to(tab: BrowserTab, place: Str, time: Duration) {
  tab.click(place)
  wait(time)
  look(tab)
}

// The pixel of the close-up that shows a place in the world.
pub fn pixel_of(tab: BrowserTab, at: Vec2) -> (F64, F64) {
  (box, uv) = (tab.bounding_box(close_up), lens.to_uv(at))
  (F64(uv.x) * box.width, F64(uv.y) * box.height)
}

pub fn point_at(tab: BrowserTab, at: Vec2) {
  (x, y) = pixel_of(tab, at)
  tab.point_at(close_up, x, y)
}

// Drags the pointer through places in the world.
pub fn drag_through(tab: BrowserTab, places: [Vec2]) {
  point_at(tab, places[0])
  tab.pointer_down()
  for at in places[1..] { point_at(tab, at) }
  tab.pointer_up()
}

// Drags it through every cell of a line, whose corners are as in the ready-made layouts.
pub fn draw_line(tab: BrowserTab, corners: [(Int, Int)]) {
  drag_through(tab, grid.line_through(corners).map(grid.center))
}

pub fn shown_marks(tab: BrowserTab) -> List<Text> { tab.texts(css("button:has(.passed)")) }

pub fn headline(tab: BrowserTab) -> Text {
  [title] = tab.texts(css(".advice strong")) else panic("there isn't just one headline")
  title
}

pub fn advice_in(tab: BrowserTab) -> Text { tab.texts(css(".advice"))[0] }

pub fn figures(tab: BrowserTab) -> List<Text> { tab.texts(css(".label, .ledger")) }

pub fn heat_made(tab: BrowserTab) -> Int {
  tab.texts(css(".books b"))[0].replace(" J", "").to_int() else panic("that isn't a number")
}

pub fn place_in(tab: BrowserTab) -> Text { tab.texts(css(".places [aria-pressed=true]"))[0] }

pub fn is_touring(tab: BrowserTab) -> Bool { tab.attribute("Tour", "aria-pressed") == "true" }

pub const all_five: List<Text> = ["Ice", "Hot sand", "Chilly water", "Bath time", "Polar night"]

// Takes the duck to each place in turn, until it has its mark there.
pub fn earn(tab: BrowserTab, places: [Text]) {
  tab.click("Faster")
  for place in places {
    tab.click(place)
    expect becomes_true(30s, () => shown_marks(tab).has(place))
  }

  tab.click("Faster")
}

// The duck ends up on the ice.
pub fn earn_all_five(tab: BrowserTab) {
  for label in ["Two pairs", "Bypass"] { tab.click(label) }
  draw_line(tab, [(-1, 16), (-4, 15), (-4, 0)])
  tab.click("Vessel")
  earn(tab, all_five.reversed())
  expect shown_marks(tab) == all_five
}

pub fn press_keys(tab: BrowserTab, keys: Str) {
  for key in keys.split(' ') { tab.press_in(close_up, key) }
}

pub fn hold(tab: BrowserTab, key: Str, repeats: Int) {
  tab.key_down(key)
  for _ in 0..repeats { tab.key_repeat(key) }
  tab.key_up(key)
}

// ## The picture

pub fn color_in_lens(tab: BrowserTab, at: Vec2) -> TestColor {
  (x, y) = pixel_of(tab, at)
  tab.color_at(close_up, x, y)
}

// A spark may cover any one place in a vessel, so this looks at three, going down from `at`.
pub fn colors_in_vessel(tab: BrowserTab, at: Vec2) -> List<TestColor> {
  List.filled_by(3, k => color_in_lens(tab, at + vec2(0, F32(k) * 0.6)))
}

pub fn has_warm_blood_at(tab: BrowserTab, at: Vec2) -> Bool {
  colors_in_vessel(tab, at).any(blood => is_red(blood) and blood.r > 230)
}

pub fn is_gray_at(tab: BrowserTab, at: Vec2) -> Bool { colors_in_vessel(tab, at).any(is_gray) }

fn rect_of(tab: BrowserTab, selector: Str) -> page.Rect {
  box = tab.bounding_box(css(selector))
  page.Rect { x: box.x, y: box.y, width: box.width, height: box.height }
}

pub fn color_in_landscape(tab: BrowserTab, at: Vec2) -> TestColor {
  layout = landscape.Layout {
    canvas: rect_of(tab, ".landscape"),
    perch: rect_of(tab, ".perch"),
    close_up: rect_of(tab, ".lens"),
  }

  uv = (at - layout.camera().top_left) / layout.camera().size
  tab.color_at(css(".landscape"), F64(uv.x) * layout.canvas.width, F64(uv.y) * layout.canvas.height)
}

pub fn is_red(color: TestColor) -> Bool { color.r > color.b + 50 and color.r > color.g + 50 }

pub fn is_blue(color: TestColor) -> Bool { color.b > color.r + 50 and color.b > color.g }

pub fn is_green(color: TestColor) -> Bool { color.g > color.r + 50 and color.g > color.b + 20 }

pub fn is_gold(color: TestColor) -> Bool { color.r > 200 and color.g > 160 and color.b < 110 }

pub fn is_white(color: TestColor) -> Bool { min(color.r, min(color.g, color.b)) > 170 }

// A vessel with no blood flowing in it is gray.
pub fn is_gray(color: TestColor) -> Bool {
  brightness(color) > 110 and brightness(color) - min(color.r, min(color.g, color.b)) < 25
}

pub fn brightness(color: TestColor) -> Int { max(color.r, max(color.g, color.b)) }

// ## A pause

// The button and the close-up have to agree.
pub fn is_paused(tab: BrowserTab) -> Bool {
  is_pressed = tab.attribute("Pause", "aria-pressed") == "true"
  expect tab.is_visible("Paused") == is_pressed
  is_pressed
}

pub const vessels_have_changed = "The vessels have changed. End the pause to see what they do."

// Each of these is in a vessel of "Side by side": below the heart, in the shank and in the foot.
pub const along_the_loop = [vec2(-1.73, -1.5), vec2(-0.87, 3), vec2(0, 12), vec2(6.06, 21.5)]

// `budget` has the body, the watts and the totals.
pub fn expect_no_blood_in_changed_leg(tab: BrowserTab, budget: [Text]) {
  look(tab)
  expect tab.texts(css(".gauge .down")) == ["↓ none", "↓ none", "↓ none"]
  expect tab.texts(css(".gauge .up")) == ["↑ none", "↑ none", "↑ none"]
  expect tab.texts(css(".toe")) == ["No blood", "No blood", "No blood"]
  expect is_gray_at(tab, along_the_loop[0]) and is_gray_at(tab, along_the_loop[3])
  expect advice_in(tab) == vessels_have_changed and shown_marks(tab).is_empty()
  expect tab.texts(css(".label.body, .ledger")) == budget
}

// ## What the browser keeps
// The key and the text are spelled out, since they're what browsers already hold.

const work_key = "warm-bird-cold-feet"

pub fn work_text(drawn: Vessels, marks: [Place], place: Place) -> Text {
  json.fill(`{"leg": {"vessels": ?, "marks": ?}, "place": ?}`, drawn, marks, place)
}

pub fn plant(tab: BrowserTab, text: Str) { tab.store(:local, work_key, text) }

pub fn kept_in(tab: BrowserTab) -> Work {
  Work.read(tab.stored(:local, work_key) else panic("nothing is kept"))
    else panic("what's kept can't be read")
}

pub fn open_with(text: Str) -> BrowserTab {
  tab = open_blank_tab()
  plant(tab, text)
  tab.visit("/")
  tab
}

// A duck just after a reload.
pub fn fresh_duck(drawn: Vessels, place: Place, marks: [Place] = []) -> BrowserTab {
  tab = open_page()
  plant(tab, work_text(drawn, marks, place))
  reload(tab)
  tab
}

// The page has just opened with the leg that `earn_all_five` draws.
pub fn expect_five_marks_in_the_polar_night(tab: BrowserTab) {
  expect place_in(tab) == "Polar night" and not is_touring(tab) and tab.is_disabled("Undo")
  expect shown_marks(tab)[..4] == all_five[..4]
  expect tab.texts(css(".books")) == ["Heat made 0 J = stored 0 J + lost 0 J"]

  tab.click("Faster")
  wait(90s / 4)
  expect shown_marks(tab) == all_five and headline(tab) == "One leg for all seasons!"

  // A change of place makes the page write down the leg that it opened with.
  for label in ["Ice", "Polar night"] { tab.click(label) }
  expect kept_in(tab).leg.vessels == winner()
}

// ## The notebook

pub fn names(tab: BrowserTab) -> List<Text> { tab.texts(css(".entry h3")) }

pub fn record_leg(tab: BrowserTab) { tab.click("Record this leg") }

pub fn record_layout(tab: BrowserTab, layout: Str) {
  tab.click(layout)
  record_leg(tab)
}

// The page is reloaded with these vessels, which is quicker than drawing them.
pub fn record_vessels(tab: BrowserTab, drawn: Vessels) {
  plant(tab, work_text(drawn, [], :ice))
  tab.reload()
  record_leg(tab)
}

// Waits for an entry's test, and reads its table.
pub fn results_of(tab: BrowserTab, name: Str) -> List<Text> {
  rows = css(`.entry[aria-label="` + name + `"] tbody tr`)
  expect becomes_true(10s, () => tab.count(rows) == 5)
  tab.texts(rows)
}

pub fn rename_entry(tab: BrowserTab, name: Str, typed: Str) {
  tab.click("Rename {name}")
  tab.type("Name", typed)
  tab.press("enter")
}

pub fn delete_entry(tab: BrowserTab, name: Str) {
  tab.click("Delete {name}")
  tab.click(css("dialog button", text: "Delete"))
}
