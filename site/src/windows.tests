// The page in windows of every size and shape.
import test_tabs { BrowserTab, css, role }
import ./stalls
import ./visitor { Pointer, open_paused }
import ./words
import ./village

fn playing(tab: BrowserTab) -> List<Text> { tab.texts(css(".yours h2")) }

// A step scrolls to its target and presses the middle, and fails if something else is there.
fn press_every_post_and_name(tab: BrowserTab, pointer: Pointer) {
  for id in 0..village.path_count {
    pointer.press(tab, words.post(id))
    expect tab.is_visible(role(:menu, words.post(id))) and playing(tab) == ["Cider Press"]
    tab.press("escape")
  }

  for stall in 0..village.stall_count {
    pointer.press(tab, "Play as {stalls.name(stall)}")
    expect playing(tab) == [stalls.name(stall)]
  }
}

test "on a small phone held sideways, each post opens its menu and each name chooses its stall"
    with test_tabs {
  set_time_limit(6m)
  (width, height) = each((667, 331), (640, 304), (568, 320))
  tab = open_paused(:finger, width, height)
  press_every_post_and_name(tab, :finger)
}
