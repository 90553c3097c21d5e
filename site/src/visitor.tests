// What the tests of the page share: opening a known fair, and looking at its picture.
import random
import test_tabs {
  BoundingBox, BrowserTab, TestColor, becomes_true, css, open_blank_tab, role, wait,
}
import ./helpers
import ./layout { Layout }
import ./village { Stall }
import ./words

// Drawing is slow without a real GPU, so it's off except when a test looks.
pub fn open_fair(width: Int = 1100, height: Int = 700, number: Int = 7) -> BrowserTab {
  open_address("/#{number}", width: width, height: height)
}

pub fn open_address(address: Str, width: Int = 1100, height: Int = 700) -> BrowserTab {
  visit_in(open_blank_tab(), address, width, height)
}

pub type Pointer = mouse | finger

// Opens fair 7 and pauses it at once. A finger comes with a touch screen, which has larger
// controls.
pub fn open_paused(pointer: Pointer, width: Int, height: Int) -> BrowserTab {
  tab = open_blank_tab(browser: pointer.name)
  if pointer == :finger { tab.add_touch_screen() }
  pointer.press(visit_in(tab, "/#7", width, height), "Pause")
  tab
}

pub fn Pointer.press(self, tab: BrowserTab, target: Str) {
  if self == :finger { tab.tap(target) } else { tab.click(target) }
}

// Presses whatever is at this place in the window. A step scrolls its target into view, so this
// one's target is the whole page, which must stay where it is.
pub fn Pointer.press_at(self, tab: BrowserTab, x: F64, y: F64) {
  page = tab.bounding_box(css("main"))
  if self == :finger {
    tab.finger_down(css("main"), x - page.x, y - page.y)
  } else {
    tab.point_at(css("main"), x - page.x, y - page.y)
    tab.pointer_down()
  }

  expect tab.bounding_box(css("main")) == page
  if self == :finger { tab.finger_up() } else { tab.pointer_up() }
}

fn visit_in(tab: BrowserTab, address: Str, width: Int, height: Int) -> BrowserTab {
  tab.add_gpu()
  tab.resize(width, height)
  tab.set_frame_rate(4)
  tab.visit(address)
  tab.set_gpu_drawing(false)
  wait(250ms)
  tab
}

// The smallest window, some common screens, and others of any shape, most of them small.
pub fn windows() -> List<(Int, Int)> {
  var rng = random.new(1)
  var sizes: List<(Int, Int)> = [
    (320, 256), (320, 568), (320, 900), (360, 640), (390, 844), (568, 320), (640, 360), (844, 390),
    (768, 1024), (1024, 768), (1280, 256), (1280, 800),
  ]

  for _ in 0..24 { sizes.push((320 + rng.below(440), 256 + rng.below(200))) }
  for _ in 0..8 { sizes.push((320 + rng.below(1000), 256 + rng.below(800))) }
  sizes
}

pub fn look(tab: BrowserTab) {
  tab.set_gpu_drawing(true)
  wait(500ms)
  tab.set_gpu_drawing(false)
}

// The green is 146 by 118, and is fitted to the canvas.
pub fn pixels_per_unit(canvas: BoundingBox) -> F64 {
  min(max(canvas.width, canvas.height) / 146.0, min(canvas.width, canvas.height) / 118.0)
}

// The pixel for a place on the green.
fn pixel_for(tab: BrowserTab, x: F64, y: F64) -> (F64, F64) {
  box = tab.bounding_box(css("canvas"))
  scale = pixels_per_unit(box)
  (box.width / 2.0 + x * scale, box.height / 2.0 + y * scale)
}

pub fn color_on_green(tab: BrowserTab, x: F64, y: F64) -> TestColor {
  (across, down) = pixel_for(tab, x, y)
  tab.color_at(css("canvas"), across, down)
}

pub fn press_on_green(tab: BrowserTab, x: F64, y: F64) {
  hover_on_green(tab, x, y)
  tab.pointer_down()
}

pub fn touch_green(tab: BrowserTab, x: F64, y: F64) {
  (across, down) = pixel_for(tab, x, y)
  tab.finger_down(css(".green"), across, down)
}

pub fn hover_on_green(tab: BrowserTab, x: F64, y: F64) {
  (across, down) = pixel_for(tab, x, y)
  tab.point_at(css(".green"), across, down)
}

pub fn is_red(color: TestColor) -> Bool { color.r > 130 and color.r > color.g * 3 / 2 }

pub fn is_blue(color: TestColor) -> Bool { color.b > 130 and color.b > color.r * 3 / 2 }

pub fn brightness(color: TestColor) -> Int { (color.r + color.g + color.b) / 3 }

pub fn is_white(color: TestColor) -> Bool { min(color.r, min(color.g, color.b)) > 180 }

pub fn is_magenta(color: TestColor) -> Bool {
  color.b > 130 and min(color.r, color.b) > color.g * 3 / 2
}

// A place near the signpost on the path between two stalls, measured along it and to one side.
pub fn color_by_post(tab: BrowserTab, from: Stall, to: Stall, along: F32, aside: F32) -> TestColor {
  lane = Layout(1.5).lane(from, to)
  at = lane.point(0.5) + lane.heading() * along + lane.heading().perpendicular() * aside
  color_on_green(tab, F64(at.x), F64(at.y))
}

// An arrow's cream border is furthest from its middle at the barbs, just ahead of the post.
pub fn shows_sign(tab: BrowserTab, from: Stall, to: Stall) -> Bool {
  barbs = [-1.35, 1.35].map(aside => color_by_post(tab, from, to, 0.9, F32(aside)))
  barbs.all(barb => barb.r > 160 and barb.g > 150)
}

// The most light along the cord that would hang from Hot Pies' tent to Fiddlers'.
pub fn light_on_cord(tab: BrowserTab) -> Int {
  [-12.0, -11.0, -10.0, -9.0, -8.0].map(x => brightness(color_on_green(tab, x, 38.0))).max() else 0
}

pub fn is_gold(color: TestColor) -> Bool {
  color.r > 170 and color.g > 130 and color.b < color.r * 2 / 3
}

pub fn point_sign(tab: BrowserTab, between: Str, choice: Str) {
  tab.click("Signpost between {between}")
  tab.click(css("[role=menuitemradio]", showing: choice))
}

// What a post's menu says that it has now.
pub fn sign_between(tab: BrowserTab, between: Str) -> Text {
  tab.click("Signpost between {between}")
  checked = tab.texts(css(".post-menu [aria-checked=true] span")).join("")
  tab.press("escape")
  checked
}

pub fn ribbons_left(tab: BrowserTab) -> Text? { tab.attribute(css(".ribbons"), "aria-label") }

// The player's stall, its place and what it's due.
pub fn standing(tab: BrowserTab) -> List<Text> { tab.texts(css(".yours h2, .place, .due")) }

pub fn is_due(tab: BrowserTab, tickets: Str) -> Bool {
  tab.texts(css(".due")) == ["Due {tickets} tickets in the long run"]
}

// Every sign, by what its post's menu says.
pub fn signs_shown(tab: BrowserTab) -> List<Text> {
  List
    .filled_by(village.path_count, id => words.post(id).replace("Signpost between ", ""))
    .map(between => sign_between(tab, between))
    .filter(sign => sign != "No sign")
    .sorted()
}

pub fn column(tab: BrowserTab, number: Int) -> List<Text> {
  tab.texts(css(".ledger tbody td:nth-child({number})"))
}

pub fn figures(tab: BrowserTab, number: Int) -> List<Int> {
  column(tab, number).map(text => text.replace(",", "").to_int() else panic("not a number"))
}

// The clock is away while a win is celebrated.
fn seconds_on_clock(tab: BrowserTab) -> Int? {
  (minutes, seconds) = (try tab.texts(role(:timer)).first()).cut(':')
  (try minutes.to_int()) * 60 + (try (try seconds).to_int())
}

// Runs the fair until its clock next shows this many seconds. A hurried frame can skip a second, so
// it strolls the last of the way.
pub fn pause_at(tab: BrowserTab, seconds: Int) {
  tab.click("Hurry")
  expect becomes_true(
    20s,
    () => seconds_on_clock(tab) is some(left) and seconds <= left <= seconds + 2,
  )
  tab.click("Stroll")
  expect becomes_true(3s, () => seconds_on_clock(tab) == seconds)
  tab.click("Pause")
}

// Runs the fair to the next bell, and reads who has won.
pub fn next_result(tab: BrowserTab) -> List<Text> {
  pause_at(tab, 1)
  tab.click("Stroll")
  wait(1s)
  tab.texts(css(".bell b"))
}

// The farm, as helpers.tests has it, in the order that `signs_shown` gives.
pub const farm_as_shown: List<Text> = [
  "Coconut Shy → Tombola", "Fiddlers → Tombola", "Hook-a-Duck → Coconut Shy", "Hot Pies → Fiddlers",
  "Ices → Coconut Shy", "Toffee Apples → Coconut Shy", "Tombola → Hot Pies",
]

pub fn draw_farm(tab: BrowserTab) {
  tab.click("Draw")
  tab.click("Clear signs")
  tab.type("Wind", "20")
  for (from, to) in helpers.farm_signs {
    (id, way) = helpers.post_for(from, to)
    tab.click(words.post(id))
    tab.click(css("[role=menuitemradio]", showing: words.way(id, way)))
  }
}
