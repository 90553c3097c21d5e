// The page in windows of every size and shape.
import test_tabs { BrowserTab, css, role }
import ./stalls
import ./visitor { Pointer, open_paused, ribbons_left }
import ./words
import ./village

fn playing(tab: BrowserTab) -> List<Text> { tab.texts(css(".yours h2")) }

// A step scrolls to its target and presses the middle, and fails if something else is there.
fn press_every_post_and_name(tab: BrowserTab, pointer: Pointer) {
  for id in 0..village.path_count {
    pointer.press(tab, words.post(id))
    expect tab.is_visible(role(:menu, words.post(id))) and playing(tab) == ["Cider Press"]
    tab.press("escape")
  }

  for stall in 0..village.stall_count {
    pointer.press(tab, "Play as {stalls.name(stall)}")
    expect playing(tab) == [stalls.name(stall)]
  }
}

test "on a small phone held sideways, each post opens its menu and each name chooses its stall"
    with test_tabs {
  set_time_limit(6m)
  (width, height) = each((667, 331), (640, 304), (568, 320))
  tab = open_paused(:finger, width, height)
  press_every_post_and_name(tab, :finger)
}

test "in a small window, every post and name can be pressed, and so can the panel's controls"
    with test_tabs {
  set_time_limit(6m)
  pointer = each(Pointer.mouse, Pointer.finger)
  (width, height) = each((412, 380), (360, 340), (320, 256))
  tab = open_paused(pointer, width, height)
  expect tab.bounding_box(css(".green")).width > 300.0
  press_every_post_and_name(tab, pointer)

  pointer.press(tab, "Hint")
  pointer.press(tab, css(".tried"))
  expect ribbons_left(tab) == "4 ribbons left"
  for control in ["Wind", "Hurry", "Pause"] { pointer.press(tab, control) }
  expect tab.value("Wind") != "15" and tab.texts(css(".controls [aria-pressed=true]")) == ["Pause"]
  expect not tab.overflows_horizontally(css("html, aside"))
}
