// The page in windows of every size and shape.
import test_tabs { BoundingBox, BrowserTab, css, role, wait }
import ./stalls
import ./testing/controls { Device, pointers }
import ./testing/opening { open_paused, windows }
import ./testing/pixels { pixels_per_unit }
import ./testing/readings { playing, ribbons_left }
import ./words
import ./village

// A step scrolls to its target and presses the middle, and fails if something else is there.
fn press_every_post_and_name(tab: BrowserTab, pointer: Device) {
  for id in 0..village.path_count {
    pointer.press(tab, words.post(id))
    expect tab.is_visible(role(:menu, words.post(id))) and playing(tab) == ["Cider Press"]
    tab.press("escape")
  }

  for stall in 0..village.stall_count {
    pointer.press(tab, "Play as {stalls.name(stall)}")
    expect playing(tab) == [stalls.name(stall)]
  }
}

test "on a small phone held sideways, each post opens its menu and each name chooses its stall"
    with test_tabs {
  set_time_limit(6m)
  (width, height) = each((667, 331), (640, 304), (568, 320))
  tab = open_paused(device: :finger, size: (width, height))
  press_every_post_and_name(tab, :finger)
}

test "in a small window, every post and name can be pressed, and so can the panel's controls"
    with test_tabs {
  set_time_limit(6m)
  pointer = each(pointers)
  (width, height) = each((412, 380), (360, 340), (320, 256))
  tab = open_paused(device: pointer, size: (width, height))
  expect tab.bounding_box(css(".green")).width > 300.0
  press_every_post_and_name(tab, pointer)

  for control in ["Play as Cider Press", "Hint", css(".tried")] { pointer.press(tab, control) }
  expect ribbons_left(tab) == "4 ribbons left"

  // This menu's four rows may have to be scrolled.
  for control in ["Signpost between Puppets and Tombola", "Untie the ribbon"] {
    pointer.press(tab, control)
  }

  expect ribbons_left(tab) == "5 ribbons left"
  for control in ["Wind", "Hurry", "Pause"] { pointer.press(tab, control) }
  expect tab.value("Wind") != "15" and tab.texts(css(".controls [aria-pressed=true]")) == ["Pause"]
  expect not tab.overflows_horizontally(css("html, aside"))
}

fn middle(box: BoundingBox) -> BoundingBox {
  BoundingBox {
    x: box.x + box.width / 2.0 - 1.0,
    y: box.y + box.height / 2.0 - 1.0,
    width: 2.0,
    height: 2.0,
  }
}

// Only a name can get in a post's way, so this presses just the posts that have one over their
// middles.
fn press_posts_under_names(tab: BrowserTab, pointer: Device) {
  names = tab.bounding_boxes(css(".stall-name"))
  for id, post in tab.bounding_boxes(css(".post")) {
    if not names.any(name => name.overlaps(middle(post))) { continue }
    pointer.press(tab, words.post(id))
    expect tab.is_visible(role(:menu, words.post(id)))
    tab.press("escape")
  }
}

// Any smaller, and the names hide the signs.
const least_pixels_per_unit = 2.15

test "in any window, the village is large enough to play, and nothing scrolls sideways"
    with test_tabs {
  set_time_limit(24m)
  pointer = each(pointers)
  tab = open_paused(device: pointer)
  for (width, height) in windows() {
    tab.resize(width, height)
    wait(250ms)
    green = tab.bounding_box(css(".green"))
    expect pixels_per_unit(green) >= least_pixels_per_unit
    expect not tab.overflows_horizontally(css("html, aside"))

    (names, posts) = (tab.bounding_boxes(css(".stall-name")), tab.bounding_boxes(css(".post")))
    entry = tab.bounding_box(css(".entry"))
    expect (names + posts).all(box => green.overlaps(middle(box)) and not entry.overlaps(box))
    expect names.all(name => names.count(other => other.overlaps(name)) == 1)
    press_posts_under_names(tab, pointer)
  }
}

// These windows have the smallest greens. A star makes a name wider.
test "whichever stall has the star, the middle of each post opens its menu" with test_tabs {
  set_time_limit(12m)
  pointer = each(pointers)
  tab = open_paused(device: pointer)
  for (width, height) in [(320, 568), (640, 350), (710, 256)] {
    tab.resize(width, height)
    wait(250ms)
    for stall in 0..village.stall_count {
      pointer.press(tab, "Play as {stalls.name(stall)}")
      press_posts_under_names(tab, pointer)
      expect playing(tab) == [stalls.name(stall)]
    }
  }
}

test "a window that has room keeps the panel beside the green" with test_tabs {
  set_time_limit(6m)
  tab = open_paused(device: each(pointers))
  for (width, height) in [
    (640, 360), (667, 375), (740, 340), (844, 390), (1280, 256), (1280, 800),
  ] {
    tab.resize(width, height)
    (green, panel) = (tab.bounding_box(css(".green")), tab.bounding_box(css("aside")))
    expect panel.x == green.width and panel.y == 0.0 and green.height == F64(height)
  }
}
