// How the tests work the page's controls.
import test_tabs { BrowserTab, becomes_true, css, wait }
import ../helpers
import ../words
import ./pixels { pixel_for }
import ./readings { seconds_on_clock }

pub type Device = mouse | finger | keyboard

pub const pointers: List<Device> = [:mouse, :finger]

pub fn Device.press(self, tab: BrowserTab, target: Str) {
  match self {
    :mouse => tab.click(target)
    :finger => tab.tap(target)
    :keyboard => tab.press_in(target, "enter")
  }
}

// Presses whatever is at this place in the window. A step scrolls its target into view, so this
// one's target is the whole page, which must stay where it is.
pub fn Device.press_at(self, tab: BrowserTab, x: F64, y: F64) {
  require pointers.has(self)

  page = tab.bounding_box(css("main"))
  if self == :finger {
    tab.finger_down(css("main"), x - page.x, y - page.y)
  } else {
    tab.point_at(css("main"), x - page.x, y - page.y)
    tab.pointer_down()
  }

  expect tab.bounding_box(css("main")) == page
  if self == :finger { tab.finger_up() } else { tab.pointer_up() }
}

pub fn press_on_green(tab: BrowserTab, x: F64, y: F64) {
  hover_on_green(tab, x, y)
  tab.pointer_down()
}

pub fn touch_green(tab: BrowserTab, x: F64, y: F64, finger: Int = 1) {
  (across, down) = pixel_for(tab, x, y)
  tab.finger_down(css(".green"), across, down, finger: finger)
}

pub fn hover_on_green(tab: BrowserTab, x: F64, y: F64) {
  (across, down) = pixel_for(tab, x, y)
  tab.point_at(css(".green"), across, down)
}

pub fn point_sign(tab: BrowserTab, between: Str, choice: Str) {
  tab.click("Signpost between {between}")
  tab.click(css("[role=menuitemradio]", showing: choice))
}

// Runs the fair until its clock next shows this many seconds. A hurried frame can skip a second, so
// it strolls the last of the way.
pub fn pause_at(tab: BrowserTab, seconds: Int) {
  tab.click("Hurry")
  expect becomes_true(
    20s,
    () => seconds_on_clock(tab) is some(left) and seconds <= left <= seconds + 2,
  )
  tab.click("Stroll")
  expect becomes_true(3s, () => seconds_on_clock(tab) == seconds)
  tab.click("Pause")
}

// Runs the fair to the next bell, and reads who has won.
pub fn next_result(tab: BrowserTab) -> List<Text> {
  pause_at(tab, 1)
  tab.click("Stroll")
  wait(1s)
  tab.texts(css(".bell b"))
}

pub fn draw_farm(tab: BrowserTab, wind: Int = 20) {
  tab.click("Draw")
  tab.click("Clear signs")
  tab.type("Wind", "{wind}")
  for (from, to) in helpers.farm_signs {
    (id, way) = helpers.post_for(from, to)
    tab.click(words.post(id))
    tab.click(css("[role=menuitemradio]", showing: words.way(id, way)))
  }
}

// Leaves the drawing on the board.
pub fn draw_farm_as_coconut_shy(tab: BrowserTab, wind: Int = 20) {
  draw_farm(tab, wind: wind)
  tab.click("Play as Coconut Shy")
}
