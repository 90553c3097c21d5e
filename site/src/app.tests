import test_tabs { BrowserTab, css, open_blank_tab, wait }
import ./layout { Layout }
import ./stalls
import ./testing/controls { point_sign, press_on_green }
import ./testing/opening { open_fair, open_paused }
import ./testing/pixels {
  brightness, color_by_post, color_on_green, is_blue, is_magenta, is_red, is_white, look,
  shows_sign,
}
import ./testing/readings { are_figures_in_line, playing, ribbons_left }
import ./village { Stall }
import ./words

test "each stall has a heap of its own color" with test_tabs {
  set_time_limit(6m)
  tab = open_fair()
  look(tab)
  expect is_red(color_on_green(tab, -38.0, -31.8))
  expect is_blue(color_on_green(tab, 0.0, 19.2))
}

test "tents stand on a green, with a pond" with test_tabs {
  set_time_limit(6m)
  tab = open_fair()
  look(tab)

  // The middle stripe of a roof is the stall's color, and the counter under it is lit.
  expect is_blue(color_on_green(tab, 0.0, 12.0))
  expect color_on_green(tab, 0.0, 15.0).r > color_on_green(tab, 0.0, 15.0).b

  grass = color_on_green(tab, 57.0, 22.0)
  expect grass.g > grass.r and 15 < brightness(grass) < 80
  water = color_on_green(tab, -55.0, 46.0)
  expect water.b > water.g > water.r
}

// Puppets, at (-39, 17), is due 27,135 tickets. That's a radius of 12.2, which its heap is still
// far short of.
test "a ring shows the share that a heap hasn't yet reached" with test_tabs {
  set_time_limit(6m)
  tab = open_fair()
  look(tab)
  expect is_magenta(color_on_green(tab, -46.0, 17.0))
  expect is_magenta(color_on_green(tab, -47.7, 17.0))
  expect brightness(color_on_green(tab, -50.2, 17.0)) < 110
  expect is_white(color_on_green(tab, -51.2, 17.0))
}

// After six seconds, Tombola moves its sign from Puppets to Pickles, and so closes a circle.
test "a rival's move changes the signposts, and a circle gets bunting" with test_tabs {
  set_time_limit(6m)
  tab = open_fair()
  look(tab)
  expect shows_sign(tab, 8, 7) and not shows_sign(tab, 7, 8) and not shows_sign(tab, 8, 9)
  expect brightness(color_on_green(tab, 19.0, 10.6)) < 110

  wait(7s)
  look(tab)
  expect shows_sign(tab, 8, 9) and not shows_sign(tab, 8, 7)
  expect is_white(color_on_green(tab, 19.0, 10.6))

  // Pickles, at (38, 17), is now due 24,016 tickets, so its ring has grown to a radius of 11.6.
  expect is_white(color_on_green(tab, 49.6, 17.0))
}

// This fair has posts that point each way, and bare ones.
test "the figures line up in every post's menu, with a ribbon or without, on a phone too"
    with test_tabs {
  set_time_limit(6m)
  tab = open_paused()
  point_sign(tab, "Puppets and Tombola", "No sign")
  for (width, height) in [(1100, 700), (360, 640)] {
    tab.resize(width, height)
    wait(250ms)
    for id in 0..village.path_count {
      tab.click(words.post(id))
      expect are_figures_in_line(tab)
      tab.press("escape")
    }
  }
}

// Tombola's tickets are blue. These places are on a path, just past its signpost.
fn has_blue_stream(tab: BrowserTab, from: Stall, to: Stall) -> Bool {
  [4.0, 5.0, 6.0, 7.0].count(along => is_blue(color_by_post(tab, from, to, F32(along), 0))) >= 2
}

test "a stream follows its sign, and leaves a bare path when the sign moves" with test_tabs {
  set_time_limit(6m)
  tab = open_fair()
  look(tab)
  expect has_blue_stream(tab, 8, 7) and not has_blue_stream(tab, 8, 9)

  wait(9s)
  look(tab)
  expect has_blue_stream(tab, 8, 9) and not has_blue_stream(tab, 8, 7)
  earth = color_by_post(tab, 8, 7, 3, 0)
  expect earth.r > earth.g
}

// Counts the pixels that have a ticket in them, out of sixty on the dark grass between Coconut Shy,
// Candyfloss and Tombola.
fn specks_over_grass(tab: BrowserTab) -> Int {
  colors = List.filled_by(60, k => color_on_green(tab, F64(k % 10) - 5.0, F64(k / 10) - 8.0))
  colors.count(color => brightness(color) > 90)
}

test "a strong wind fills the air with tickets" with test_tabs {
  set_time_limit(6m)
  tab = open_fair()
  look(tab)
  calm = specks_over_grass(tab)

  tab.type("Wind", "60")
  wait(3s)
  look(tab)
  expect specks_over_grass(tab) > calm + 5
}

test "on a phone the village is turned on its side, with its buttons still over it" with test_tabs {
  set_time_limit(6m)
  tab = open_fair(size: (420, 800))
  look(tab)
  expect is_blue(color_on_green(tab, 20.5, 0.0))
  expect not tab.overflows_horizontally(css("main"))

  post = Layout(0.7).lane(7, 8).point(0.5)
  press_on_green(tab, F64(post.x), F64(post.y))
  tab.pointer_up()
  expect tab.is_visible("Tombola → Puppets")
}

test "on a phone that's held sideways, a press on the end of a name chooses that stall"
    with test_tabs {
  set_time_limit(6m)
  tab = open_fair(size: (740, 340))
  (green, name) = (tab.bounding_box(css(".green")), tab.bounding_box("Play as Coconut Shy"))
  tab.point_at(css(".green"), name.x - green.x + 6.0, name.y - green.y + name.height / 2.0)
  tab.pointer_down()
  tab.pointer_up()
  expect playing(tab) == ["Coconut Shy"]
}

// A step fails if the pointer finds something else where it's sent.
test "on any screen, both ends of each name and the middle of each post can be pressed"
    with test_tabs {
  set_time_limit(6m)
  tab = open_paused()
  for (width, height) in [(360, 640), (740, 340), (1100, 700)] {
    tab.resize(width, height)
    wait(250ms)
    for stall, box in tab.bounding_boxes(css(".stall-name")) {
      for x in [3.0, box.width - 3.0] {
        expect tab.point_at("Play as {stalls.name(stall)}", x, box.height / 2.0) succeeds
      }
    }

    for id, box in tab.bounding_boxes(css(".post")) {
      expect tab.point_at(css("#post-{id}"), box.width / 2.0, box.height / 2.0) succeeds
    }
  }
}

test "the fair goes on as it was after the browser takes its GPU away" with test_tabs {
  set_time_limit(6m)
  tab = open_fair()
  point_sign(tab, "Puppets and Tombola", "Puppets → Tombola")
  tab.lose_gpu(missing_for: 1s)
  wait(4s)
  look(tab)
  expect is_red(color_on_green(tab, -38.0, -31.8)) and shows_sign(tab, 7, 8)
  expect ribbons_left(tab) == "4 ribbons left"
}

test "without WebGPU, the page says so" with test_tabs {
  tab = open_blank_tab()
  tab.visit("/")
  wait(1s)
  expect tab.is_visible("This page needs WebGPU.")
}

test "Hint is disabled without WebGPU, and enabled with it" with test_tabs {
  set_time_limit(6m)
  tab = open_blank_tab(browser: "no GPU")
  tab.visit("/#7")
  wait(1s)
  expect tab.is_visible("This page needs WebGPU.") and tab.is_disabled("Hint")
  expect open_fair().is_enabled("Hint")
}

// While the page waits to hear whether it has a GPU, it shows neither the green nor the notice.
test "at every moment as the GPU comes and goes, Hint is enabled just when the green is shown"
    with test_tabs {
  set_time_limit(6m)
  tab = open_fair()
  always(
    () => tab.is_enabled("Hint") == tab.is_visible(css("#post-0")),
    () => {
      for gap in [1s, 5s] {
        tab.lose_gpu(missing_for: gap)
        wait(500ms)
        expect not tab.is_visible(css("#post-0"))
        wait(gap + 2s)
        tab.click("Hint")
        expect tab.is_visible(css(".post-menu .tried"))
        tab.press("escape")
      }
    },
  )
}
