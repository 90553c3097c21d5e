import test_tabs { BrowserTab, css, open_blank_tab, wait }
import ./advice { Choice }
import ./layout { Layout }
import ./stalls
import ./testing/controls { Device, point_sign, press_on_green }
import ./testing/opening { open_fair, open_paused }
import ./testing/pixels {
  brightness, cider_press, color_by_post, color_on_green, has_dashed_ring, is_blue, is_gold,
  is_magenta, is_red, is_white, look, shows_sign, tombola,
}
import ./testing/readings { is_due, playing, ribbons_left, sign_between, wind_is }
import ./village { Stall, Way }
import ./words

test "each stall has a heap of its own color" with test_tabs {
  set_time_limit(6m)
  tab = open_fair()
  look(tab)
  expect is_red(color_on_green(tab, -38.0, -31.8))
  expect is_blue(color_on_green(tab, 0.0, 19.2))
}

test "tents stand on a green, with a pond" with test_tabs {
  set_time_limit(6m)
  tab = open_fair()
  look(tab)

  // The middle stripe of a roof is the stall's color, and the counter under it is lit.
  expect is_blue(color_on_green(tab, 0.0, 12.0))
  expect color_on_green(tab, 0.0, 15.0).r > color_on_green(tab, 0.0, 15.0).b

  grass = color_on_green(tab, 57.0, 22.0)
  expect grass.g > grass.r and 15 < brightness(grass) < 80
  water = color_on_green(tab, -55.0, 46.0)
  expect water.b > water.g > water.r
}

// Puppets, at (-39, 17), is due 27,135 tickets. That's a radius of 12.2, which its heap is still
// far short of.
test "a ring shows the share that a heap hasn't yet reached" with test_tabs {
  set_time_limit(6m)
  tab = open_fair()
  look(tab)
  expect is_magenta(color_on_green(tab, -46.0, 17.0))
  expect is_magenta(color_on_green(tab, -47.7, 17.0))
  expect brightness(color_on_green(tab, -50.2, 17.0)) < 110
  expect is_white(color_on_green(tab, -51.2, 17.0))
}

// After six seconds, Tombola moves its sign from Puppets to Pickles, and so closes a circle.
test "a rival's move changes the signposts, and a circle gets bunting" with test_tabs {
  set_time_limit(6m)
  tab = open_fair()
  look(tab)
  expect shows_sign(tab, 8, 7) and not shows_sign(tab, 7, 8) and not shows_sign(tab, 8, 9)
  expect brightness(color_on_green(tab, 19.0, 10.6)) < 110

  wait(7s)
  look(tab)
  expect shows_sign(tab, 8, 9) and not shows_sign(tab, 8, 7)
  expect is_white(color_on_green(tab, 19.0, 10.6))

  // Pickles, at (38, 17), is now due 24,016 tickets, so its ring has grown to a radius of 11.6.
  expect is_white(color_on_green(tab, 49.6, 17.0))
}

test "the player turns a sign, gets what its menu promised, and can untie it" with test_tabs {
  set_time_limit(6m)
  tab = open_fair()
  expect tab.texts(css(".yours h2, .place")) == ["Cider Press", "12th"]
  expect is_due(tab, "1,438")

  tab.click("Signpost between Puppets and Tombola")
  expect tab.texts(css(".post-menu b")) == ["+2,002", "keep", "+1,847"]
  tab.click(css("[role=menuitemradio]", showing: "Puppets → Tombola"))
  expect is_due(tab, "3,440")
  expect ribbons_left(tab) == "4 ribbons left"

  wait(1s)
  look(tab)
  expect shows_sign(tab, 7, 8) and not shows_sign(tab, 8, 7)
  post = Layout(1.5).lane(7, 8).point(0.5)
  expect is_gold(color_on_green(tab, F64(post.x) + 1.1, F64(post.y) + 2.0))

  tab.click("Signpost between Puppets and Tombola")
  tab.click("Untie the ribbon")
  expect is_due(tab, "1,438")
}

// Whether the open menu's three figures end at the same place, to within half a pixel.
fn are_figures_in_line(tab: BrowserTab) -> Bool {
  ends = tab.bounding_boxes(css(".post-menu b")).map(box => box.x + box.width)
  ends.size == 3 and ends.all(end => (end - ends[0]).abs() < 0.5)
}

test "in a signpost's menu, keep lines up with the figures" with test_tabs {
  set_time_limit(6m)
  tab = open_fair()
  tab.click("Signpost between Puppets and Tombola")
  expect are_figures_in_line(tab)
}

// This fair has posts that point each way, and bare ones.
test "the figures line up in every post's menu, with a ribbon or without, on a phone too"
    with test_tabs {
  set_time_limit(6m)
  tab = open_paused()
  point_sign(tab, "Puppets and Tombola", "No sign")
  for (width, height) in [(1100, 700), (360, 640)] {
    tab.resize(width, height)
    wait(250ms)
    for id in 0..village.path_count {
      tab.click(words.post(id))
      expect are_figures_in_line(tab)
      tab.press("escape")
    }
  }
}

test "ribbons last through every other control, the rivals and the warden" with test_tabs {
  set_time_limit(6m)
  tab = open_fair()
  point_sign(tab, "Puppets and Tombola", "Puppets → Tombola")
  point_sign(tab, "Tombola and Pickles", "Pickles → Tombola")

  tab.type("Wind", "30")
  tab.click("Play as Ices")
  tab.click("Hint")
  tab.press("escape")
  press_on_green(tab, tombola.x, tombola.y)
  tab.pointer_up()
  for control in ["Rivals rest", "Rivals rest", "Pause", "Stroll", "Hurry"] { tab.click(control) }
  wait(14500ms)
  tab.click("Pause")
  expect tab.is_visible("The warden repaints the signs for a new raffle.")
  expect wind_is(tab, 30) and playing(tab) == ["Ices"]
  expect ribbons_left(tab) == "3 ribbons left"
  expect sign_between(tab, "Puppets and Tombola") == "Puppets → Tombola"

  // Untying one leaves the other.
  tab.click("Signpost between Puppets and Tombola")
  tab.click("Untie the ribbon")
  expect sign_between(tab, "Puppets and Tombola") == "Tombola → Puppets"
  expect sign_between(tab, "Tombola and Pickles") == "Pickles → Tombola"

  tab.click("Untie all")
  expect sign_between(tab, "Tombola and Pickles") == "No sign"
}

test "a sixth sign is refused until the ribbons are untied" with test_tabs {
  set_time_limit(6m)
  tab = open_fair()
  for other in ["Toffee Apples", "Hook-a-Duck", "Ices"] {
    point_sign(tab, "{other} and Coconut Shy", "No sign")
  }

  for other in ["Candyfloss", "Puppets"] { point_sign(tab, "Coconut Shy and {other}", "No sign") }

  tab.click("Signpost between Puppets and Tombola")
  expect tab.is_visible("You have no ribbons left. Untie one first.")
  expect tab.is_disabled(css("[role=menuitemradio]", showing: "No sign"))
  tab.press("escape")
  tab.click("Untie all")
  expect ribbons_left(tab) == "5 ribbons left"
  expect is_due(tab, "1,438")
}

// With the hinted sign, Cider Press would have 3,440 tickets.
test "a hint opens the best post, and dashed rings show what it would do" with test_tabs {
  set_time_limit(6m)
  tab = open_fair()
  tab.click("Hint")
  expect tab.texts(css(".tried span")) == ["Puppets → Tombola"]

  look(tab)
  expect has_dashed_ring(tab, cider_press, 3440)
}

test "a hint can be asked for and taken with the Enter key" with test_tabs {
  set_time_limit(6m)
  tab = open_fair()
  tab.click("Play as Ices")
  tab.press_in("Hint", "enter")
  expect tab.texts(css(".tried span")) == ["Tombola → Coconut Shy"]

  tab.press("enter")
  expect is_due(tab, "18,188")
}

// In this fair, each of a menu's three choices is the hint for some stall.
test "whichever choice is best, and however it's asked for, that's the one that a hint marks"
    with test_tabs {
  set_time_limit(6m)
  tab = open_fair(number: 6)
  tab.click("Pause")
  opening = Fair(6).board
  for way in Way.all {
    (stall, choice) = stall_whose_hint_is(way, opening)
    tab.click("Play as {stalls.name(stall)}")
    for device in Device.all {
      device.press(tab, "Hint")
      expect tab.texts(css(".tried span")) == [words.way(choice.id, way)]
      expect tab.texts(css(".tried b")) == [words.signed(choice.gain)]
      if device == :keyboard { expect tab.is_focused(css(".tried")) }
      tab.press("escape")
      if device == :keyboard { expect tab.is_focused("Hint") }
    }
  }
}

fn stall_whose_hint_is(way: Way, take board: Board) -> (Stall, Choice) {
  for stall in 0..village.stall_count {
    board.choose(stall)
    if advice.hint(board) is some(choice) and choice.way == way { return (stall, choice) }
  }

  panic("no stall has that hint")
}

test "the player can take over another stall" with test_tabs {
  set_time_limit(6m)
  tab = open_fair()
  tab.click("Play as Puppets")
  expect tab.texts(css(".yours h2, .place")) == ["Puppets", "1st"]
  expect tab.texts(css(".stall-name[aria-pressed=true]")) == ["★ Puppets"]
}

// Tombola's tickets are blue. These places are on a path, just past its signpost.
fn has_blue_stream(tab: BrowserTab, from: Stall, to: Stall) -> Bool {
  [4.0, 5.0, 6.0, 7.0].count(along => is_blue(color_by_post(tab, from, to, F32(along), 0))) >= 2
}

test "a stream follows its sign, and leaves a bare path when the sign moves" with test_tabs {
  set_time_limit(6m)
  tab = open_fair()
  look(tab)
  expect has_blue_stream(tab, 8, 7) and not has_blue_stream(tab, 8, 9)

  wait(9s)
  look(tab)
  expect has_blue_stream(tab, 8, 9) and not has_blue_stream(tab, 8, 7)
  earth = color_by_post(tab, 8, 7, 3, 0)
  expect earth.r > earth.g
}

// Counts the pixels that have a ticket in them, out of sixty on the dark grass between Coconut Shy,
// Candyfloss and Tombola.
fn specks_over_grass(tab: BrowserTab) -> Int {
  colors = List.filled_by(60, k => color_on_green(tab, F64(k % 10) - 5.0, F64(k / 10) - 8.0))
  colors.count(color => brightness(color) > 90)
}

test "a strong wind fills the air with tickets" with test_tabs {
  set_time_limit(6m)
  tab = open_fair()
  look(tab)
  calm = specks_over_grass(tab)

  tab.type("Wind", "60")
  wait(3s)
  look(tab)
  expect specks_over_grass(tab) > calm + 5
}

test "on a phone the village is turned on its side, with its buttons still over it" with test_tabs {
  set_time_limit(6m)
  tab = open_fair(size: (420, 800))
  look(tab)
  expect is_blue(color_on_green(tab, 20.5, 0.0))
  expect not tab.overflows_horizontally(css("main"))

  post = Layout(0.7).lane(7, 8).point(0.5)
  press_on_green(tab, F64(post.x), F64(post.y))
  tab.pointer_up()
  expect tab.is_visible("Tombola → Puppets")
}

test "on a phone that's held sideways, a press on the end of a name chooses that stall"
    with test_tabs {
  set_time_limit(6m)
  tab = open_fair(size: (740, 340))
  (green, name) = (tab.bounding_box(css(".green")), tab.bounding_box("Play as Coconut Shy"))
  tab.point_at(css(".green"), name.x - green.x + 6.0, name.y - green.y + name.height / 2.0)
  tab.pointer_down()
  tab.pointer_up()
  expect playing(tab) == ["Coconut Shy"]
}

// A step fails if the pointer finds something else where it's sent.
test "on any screen, both ends of each name and the middle of each post can be pressed"
    with test_tabs {
  set_time_limit(6m)
  tab = open_paused()
  for (width, height) in [(360, 640), (740, 340), (1100, 700)] {
    tab.resize(width, height)
    wait(250ms)
    for stall, box in tab.bounding_boxes(css(".stall-name")) {
      for x in [3.0, box.width - 3.0] {
        expect tab.point_at("Play as {stalls.name(stall)}", x, box.height / 2.0) succeeds
      }
    }

    for id, box in tab.bounding_boxes(css(".post")) {
      expect tab.point_at(css("#post-{id}"), box.width / 2.0, box.height / 2.0) succeeds
    }
  }
}

test "the fair goes on as it was after the browser takes its GPU away" with test_tabs {
  set_time_limit(6m)
  tab = open_fair()
  point_sign(tab, "Puppets and Tombola", "Puppets → Tombola")
  tab.lose_gpu(missing_for: 1s)
  wait(4s)
  look(tab)
  expect is_red(color_on_green(tab, -38.0, -31.8)) and shows_sign(tab, 7, 8)
  expect ribbons_left(tab) == "4 ribbons left"
}

test "without WebGPU, the page says so" with test_tabs {
  tab = open_blank_tab()
  tab.visit("/")
  wait(1s)
  expect tab.is_visible("This page needs WebGPU.")
}

test "Hint is disabled without WebGPU, and enabled with it" with test_tabs {
  set_time_limit(6m)
  tab = open_blank_tab(browser: "no GPU")
  tab.visit("/#7")
  wait(1s)
  expect tab.is_visible("This page needs WebGPU.") and tab.is_disabled("Hint")
  expect open_fair().is_enabled("Hint")
}

// While the page waits to hear whether it has a GPU, it shows neither the green nor the notice.
test "at every moment as the GPU comes and goes, Hint is enabled just when the green is shown"
    with test_tabs {
  set_time_limit(6m)
  tab = open_fair()
  always(
    () => tab.is_enabled("Hint") == tab.is_visible(css("#post-0")),
    () => {
      for gap in [1s, 5s] {
        tab.lose_gpu(missing_for: gap)
        wait(500ms)
        expect not tab.is_visible(css("#post-0"))
        wait(gap + 2s)
        tab.click("Hint")
        expect tab.is_visible(css(".post-menu .tried"))
        tab.press("escape")
      }
    },
  )
}
