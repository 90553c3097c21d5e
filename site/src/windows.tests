// The page in windows of every size and shape. The other files' tests all keep to the usual one.
import test_tabs { BoundingBox, BrowserTab, css, role, wait }
import ./drawing { Drawing }
import ./helpers
import ./layout { Layout }
import ./stalls
import ./testing/controls { Device, pause_at, point_sign, pointers, press_on_green }
import ./testing/opening { open_fair, open_paused }
import ./testing/pixels { color_on_green, is_blue, look, pixels_per_unit }
import ./testing/readings {
  are_figures_in_line, column, is_due, own_cell, playing, ribbons_left, wind_is,
}
import ./testing/sizes {
  common_phone, cramped_phones, few_screens, laptop, narrowest_phone, narrowest_windows, screens,
  sideways_phone, small_phone, smallest_greens, tall_size, tiny_windows, touch_screens, wide_phone,
  wide_windows, windows,
}
import ./village
import ./words

// A step scrolls to its target and presses the middle, and fails if something else is there.
fn press_every_post_and_name(tab: BrowserTab, pointer: Device) {
  for id in 0..village.path_count {
    pointer.press(tab, words.post(id))
    expect tab.is_visible(role(:menu, words.post(id))) and playing(tab) == ["Cider Press"]
    tab.press("escape")
  }

  for stall in 0..village.stall_count {
    pointer.press(tab, "Play as {stalls.name(stall)}")
    expect playing(tab) == [stalls.name(stall)]
  }
}

fn middle(box: BoundingBox) -> BoundingBox {
  BoundingBox {
    x: box.x + box.width / 2.0 - 1.0,
    y: box.y + box.height / 2.0 - 1.0,
    width: 2.0,
    height: 2.0,
  }
}

// Only a name can get in a post's way, so this presses just the posts that have one over their
// middles.
fn press_posts_under_names(tab: BrowserTab, pointer: Device) {
  names = tab.bounding_boxes(css(".stall-name"))
  for id, post in tab.bounding_boxes(css(".post")) {
    if not names.any(name => name.overlaps(middle(post))) { continue }
    pointer.press(tab, words.post(id))
    expect tab.is_visible(role(:menu, words.post(id)))
    tab.press("escape")
  }
}

// ## The green

test "a window that has room keeps the panel beside the green" with test_tabs {
  set_time_limit(6m)
  tab = open_paused(device: each(pointers))
  for (width, height) in wide_windows {
    tab.resize(width, height)
    (green, panel) = (tab.bounding_box(css(".green")), tab.bounding_box(css("aside")))
    expect panel.x == green.width and panel.y == 0.0 and green.height == F64(height)
  }
}

test "on a phone the village is turned on its side, with its buttons still over it" with test_tabs {
  set_time_limit(6m)
  tab = open_fair(size: wide_phone)
  look(tab)
  expect is_blue(color_on_green(tab, 20.5, 0.0))
  expect not tab.overflows_horizontally(css("main"))

  post = Layout(0.7).lane(7, 8).point(0.5)
  press_on_green(tab, F64(post.x), F64(post.y))
  tab.pointer_up()
  expect tab.is_visible("Tombola → Puppets")
}

// Any smaller, and the names hide the signs.
const least_pixels_per_unit = 2.15

test "in any window, the village is large enough to play, and nothing scrolls sideways"
    with test_tabs {
  set_time_limit(24m)
  pointer = each(pointers)
  tab = open_paused(device: pointer)
  for (width, height) in windows() {
    tab.resize(width, height)
    wait(250ms)
    green = tab.bounding_box(css(".green"))
    expect pixels_per_unit(green) >= least_pixels_per_unit
    expect not tab.overflows_horizontally(css("html, aside"))

    (names, posts) = (tab.bounding_boxes(css(".stall-name")), tab.bounding_boxes(css(".post")))
    entry = tab.bounding_box(css(".entry"))
    expect (names + posts).all(box => green.overlaps(middle(box)) and not entry.overlaps(box))
    expect names.all(name => names.count(other => other.overlaps(name)) == 1)
    press_posts_under_names(tab, pointer)
  }
}

// ## Pressing the names and posts

test "on a small phone held sideways, each post opens its menu and each name chooses its stall"
    with test_tabs {
  set_time_limit(6m)
  tab = open_paused(device: :finger, size: each(cramped_phones))
  press_every_post_and_name(tab, :finger)
}

test "in a small window, every post and name can be pressed, and so can the panel's controls"
    with test_tabs {
  set_time_limit(6m)
  pointer = each(pointers)
  tab = open_paused(device: pointer, size: each(tiny_windows))
  expect tab.bounding_box(css(".green")).width > 300.0
  press_every_post_and_name(tab, pointer)

  for control in ["Play as Cider Press", "Hint", css(".tried")] { pointer.press(tab, control) }
  expect ribbons_left(tab) == "4 ribbons left"

  // This menu's four rows may have to be scrolled.
  for control in ["Signpost between Puppets and Tombola", "Untie the ribbon"] {
    pointer.press(tab, control)
  }

  expect ribbons_left(tab) == "5 ribbons left"
  for control in ["Wind", "Hurry", "Pause"] { pointer.press(tab, control) }
  expect tab.value("Wind") != "15" and tab.texts(css(".controls [aria-pressed=true]")) == ["Pause"]
  expect not tab.overflows_horizontally(css("html, aside"))
}

// A star makes a name wider.
test "whichever stall has the star, the middle of each post opens its menu" with test_tabs {
  set_time_limit(12m)
  pointer = each(pointers)
  tab = open_paused(device: pointer)
  for (width, height) in smallest_greens {
    tab.resize(width, height)
    wait(250ms)
    for stall in 0..village.stall_count {
      pointer.press(tab, "Play as {stalls.name(stall)}")
      press_posts_under_names(tab, pointer)
      expect playing(tab) == [stalls.name(stall)]
    }
  }
}

test "on a phone that's held sideways, a press on the end of a name chooses that stall"
    with test_tabs {
  set_time_limit(6m)
  tab = open_fair(size: sideways_phone)
  (green, name) = (tab.bounding_box(css(".green")), tab.bounding_box("Play as Coconut Shy"))
  tab.point_at(css(".green"), name.x - green.x + 6.0, name.y - green.y + name.height / 2.0)
  tab.pointer_down()
  tab.pointer_up()
  expect playing(tab) == ["Coconut Shy"]
}

// A step fails if the pointer finds something else where it's sent.
test "on any screen, both ends of each name and the middle of each post can be pressed"
    with test_tabs {
  set_time_limit(6m)
  tab = open_paused()
  for (width, height) in few_screens {
    tab.resize(width, height)
    wait(250ms)
    for stall, box in tab.bounding_boxes(css(".stall-name")) {
      for x in [3.0, box.width - 3.0] {
        expect tab.point_at("Play as {stalls.name(stall)}", x, box.height / 2.0) succeeds
      }
    }

    for id, box in tab.bounding_boxes(css(".post")) {
      expect tab.point_at(css("#post-{id}"), box.width / 2.0, box.height / 2.0) succeeds
    }
  }
}

// ## What else lies over the green

// This fair has posts that point each way, and bare ones.
test "the figures line up in every post's menu, with a ribbon or without, on a phone too"
    with test_tabs {
  set_time_limit(6m)
  tab = open_paused()
  point_sign(tab, "Puppets and Tombola", "No sign")
  for (width, height) in few_screens {
    tab.resize(width, height)
    wait(250ms)
    for id in 0..village.path_count {
      tab.click(words.post(id))
      expect are_figures_in_line(tab)
      tab.press("escape")
    }
  }
}

// Toffee Apples has the longest name. Fiddlers' is nearest to the entry, and a star widens it.
test "on any screen, the entry is in view and covers no name or signpost" with test_tabs {
  set_time_limit(6m)
  tab = open_fair()
  tab.click("Play as Toffee Apples")
  pause_at(tab, 30)
  tab.click("Play as Fiddlers")
  for (width, height) in screens {
    tab.resize(width, height)
    wait(250ms)
    box = tab.bounding_box(css(".entry", text: "Your entry is Toffee Apples"))
    expect box.x >= 0.0 and box.x + box.width <= F64(width)
    expect box.y >= 0.0 and box.y + box.height <= F64(height)
    expect not tab.bounding_boxes(css(".stall-name, .post, .bell"))
      .any(other => other.overlaps(box))
  }
}

test "on any screen, the badge covers no name or signpost" with test_tabs {
  set_time_limit(6m)
  tab = open_fair()
  for control in ["Pause", "Draw", "Play as Toffee Apples"] { tab.click(control) }
  for (width, height) in screens {
    tab.resize(width, height)
    wait(250ms)
    badge = tab.bounding_box(css(".drawing-badge"))
    expect not tab.bounding_boxes(css(".stall-name, .post")).any(other => other.overlaps(badge))
  }
}

// ## The panel

test "on a phone, the explanation opens at its beginning" with test_tabs {
  set_time_limit(6m)
  tab = open_fair(size: small_phone)
  tab.click("How it works")
  expect tab.bounding_box(css(".about h2")).y > tab.bounding_box(role(:dialog)).y
}

test "on a touch screen, the longest names and a heap of 100,000 are whole" with test_tabs {
  set_time_limit(6m)
  tab = open_paused(device: :finger, size: each(touch_screens))
  for control in ["Draw", "Tip all here"] { tab.tap(control) }
  expect own_cell(tab, :heap) == ["100,000"]
  for text in ["100,000", "Toffee Apples", "Hook-a-Duck", "Coconut Shy"] {
    expect not tab.overflows_horizontally(css(".ledger td", text: text))
  }
}

// A heading is widest when the table is sorted by it. A tall window has larger type, and so does a
// touch screen.
test "in any window, by mouse or by touch, all that's in the table is whole" with test_tabs {
  set_time_limit(24m)
  tab = open_paused(device: each(pointers))
  for control in ["Draw", "Tip all here"] { tab.click(control) }
  for (width, height) in windows() + [tall_size] {
    tab.resize(width, height)
    for heading in ["Stall", "Heap", "Ring", "Wins"] {
      tab.click(heading)
      expect column(tab, :heap).size == 12 and column(tab, :heap).has("100,000")
      expect not tab.overflows_horizontally(css(".ledger *:not(.sr-only), aside, html"))
    }
  }
}

test "a mouse or a finger drags the wind to either end" with test_tabs {
  set_time_limit(6m)
  tab = open_paused(size: narrowest_phone)
  slider = tab.bounding_box("Wind")
  (middle, down) = (slider.width / 2.0, slider.height / 2.0)
  for (end, percent) in [(1.0, 1), (slider.width - 1.0, 100)] {
    tab.point_at("Wind", middle, down)
    tab.pointer_down()
    tab.point_at("Wind", end, down)
    tab.pointer_up()
    expect wind_is(tab, percent)
  }

  for (end, percent) in [(1.0, 1), (slider.width - 1.0, 100)] {
    tab.finger_down("Wind", middle, down)
    tab.finger_move("Wind", end, down)
    tab.finger_up()
    expect wind_is(tab, percent)
  }
}

// Coconut Shy and Tombola have so many sources that their line wraps more than the others'. The
// table's rows change places with the wind, which could scroll a short window.
test "at 320 pixels across, the wind's words are on one line, and the slider stays where it is"
    with test_tabs {
  set_time_limit(12m)
  tab = open_paused(size: each(narrowest_windows))
  for stall in 0..village.stall_count {
    tab.click("Play as {stalls.name(stall)}")
    tab.type("Wind", "1")
    boxes = tab.bounding_boxes(css(".yours, .wind span, .wind input"))
    for wind in ["99", "100", "1", "100"] {
      tab.type("Wind", wind)
      expect tab.bounding_boxes(css(".yours, .wind span, .wind input")) == boxes
    }

    expect wind_is(tab, 100) and boxes[1].height < 25.0
    expect not tab.overflows_horizontally(css("html, .wind, .wind span"))
  }
}

// ## Drawing

test "on a phone, a fair can be drawn by touch, and the badge stays in view" with test_tabs {
  set_time_limit(6m)
  tab = open_fair(size: narrowest_phone)
  for control in ["Draw", "Clear signs", "Signpost between Fortunes and Cider Press"] {
    tab.tap(control)
  }

  tab.tap(css("[role=menuitemradio]", showing: "Fortunes → Cider Press"))
  for control in ["Tip all here", "Hurry"] { tab.tap(control) }
  expect tab.bounding_box(css(".green")).y < -100.0
  expect tab.bounding_box(css(".drawing-badge")).y == 0.0
  expect not tab.overflows_horizontally(css("html, .tools, .tools button"))

  tab.tap("Open the fair")
  expect tab.texts(css(".yours h2, .place")) == ["Cider Press", "1st"]
  expect tab.texts(role(:timer)) == ["1:07"]
}

test "two taps on Draw keep the fair, and one on Open the fair replaces it" with test_tabs {
  set_time_limit(6m)
  tab = open_paused(device: :finger, size: common_phone)
  point_sign(tab, "Puppets and Tombola", "Puppets → Tombola")
  draw = tab.bounding_box("Draw")
  for _ in 0..2 {
    Device.finger.press_at(tab, draw.x + draw.width / 2.0, draw.y + draw.height / 2.0)
    wait(500ms)
  }

  expect tab.address() == "/#7"
  if tab.is_visible("Cancel") { tab.tap("Cancel") }
  expect is_due(tab, "3,440") and ribbons_left(tab) == "4 ribbons left"

  for control in ["Draw", "Clear signs", "Open the fair"] { tab.tap(control) }
  bare = Drawing { signs: helpers.signs_of([]), wind: 15, player: 6, are_rivals_resting: false }
  expect tab.address() == "/#{bare.link()}"
  expect tab.texts(css(".place")) == ["joint 1st"] and ribbons_left(tab) == "5 ribbons left"
}

// For half a second after a press, the page drops one on another control in the same place.
test "a second press just inside any edge of Draw keeps the fair" with test_tabs {
  set_time_limit(6m)
  pointer = each(pointers)
  size = each(if pointer == :finger { touch_screens } else { [laptop] })
  tab = open_paused(device: pointer, size: size)
  point_sign(tab, "Puppets and Tombola", "Puppets → Tombola")
  for (across, down) in [(0.5, 0.5), (0.04, 0.5), (0.96, 0.5), (0.5, 0.06), (0.5, 0.94)] {
    tab.hover("Draw")
    draw = tab.bounding_box("Draw")
    (x, y) = (draw.x + draw.width * across, draw.y + draw.height * down)
    pointer.press_at(tab, x, y)
    wait(500ms)
    expect tab.is_visible("Open the fair")

    pointer.press_at(tab, x, y)
    wait(500ms)
    expect tab.address() == "/#7"
    if tab.is_visible("Cancel") { pointer.press(tab, "Cancel") }
    wait(500ms)
    expect is_due(tab, "3,440") and ribbons_left(tab) == "4 ribbons left"
  }
}

// The page can scroll up or down between two presses, and does so by itself as the focus moves. So
// only a gap from side to side keeps the second one off the button.
test "in any window, Open the fair is well to one side of where Draw was" with test_tabs {
  set_time_limit(24m)
  tab = open_paused(device: each(pointers))
  for (width, height) in windows() {
    tab.resize(width, height)
    draw = tab.bounding_box("Draw")
    tab.click("Draw")
    open = tab.bounding_box("Open the fair")
    expect max(open.x - (draw.x + draw.width), draw.x - (open.x + open.width)) > 40.0
    tab.click("Cancel")
  }
}
