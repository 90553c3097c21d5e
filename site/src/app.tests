import test_tabs { css, wait }
import ./layout { Layout }
import ./stalls
import ./testing/controls { point_sign, press_on_green }
import ./testing/opening { open_fair, open_paused }
import ./testing/pixels { color_on_green, is_blue, look }
import ./testing/readings { are_figures_in_line, playing }
import ./words
import ./village

// This fair has posts that point each way, and bare ones.
test "the figures line up in every post's menu, with a ribbon or without, on a phone too"
    with test_tabs {
  set_time_limit(6m)
  tab = open_paused()
  point_sign(tab, "Puppets and Tombola", "No sign")
  for (width, height) in [(1100, 700), (360, 640)] {
    tab.resize(width, height)
    wait(250ms)
    for id in 0..village.path_count {
      tab.click(words.post(id))
      expect are_figures_in_line(tab)
      tab.press("escape")
    }
  }
}

test "on a phone the village is turned on its side, with its buttons still over it" with test_tabs {
  set_time_limit(6m)
  tab = open_fair(size: (420, 800))
  look(tab)
  expect is_blue(color_on_green(tab, 20.5, 0.0))
  expect not tab.overflows_horizontally(css("main"))

  post = Layout(0.7).lane(7, 8).point(0.5)
  press_on_green(tab, F64(post.x), F64(post.y))
  tab.pointer_up()
  expect tab.is_visible("Tombola → Puppets")
}

test "on a phone that's held sideways, a press on the end of a name chooses that stall"
    with test_tabs {
  set_time_limit(6m)
  tab = open_fair(size: (740, 340))
  (green, name) = (tab.bounding_box(css(".green")), tab.bounding_box("Play as Coconut Shy"))
  tab.point_at(css(".green"), name.x - green.x + 6.0, name.y - green.y + name.height / 2.0)
  tab.pointer_down()
  tab.pointer_up()
  expect playing(tab) == ["Coconut Shy"]
}

// A step fails if the pointer finds something else where it's sent.
test "on any screen, both ends of each name and the middle of each post can be pressed"
    with test_tabs {
  set_time_limit(6m)
  tab = open_paused()
  for (width, height) in [(360, 640), (740, 340), (1100, 700)] {
    tab.resize(width, height)
    wait(250ms)
    for stall, box in tab.bounding_boxes(css(".stall-name")) {
      for x in [3.0, box.width - 3.0] {
        expect tab.point_at("Play as {stalls.name(stall)}", x, box.height / 2.0) succeeds
      }
    }

    for id, box in tab.bounding_boxes(css(".post")) {
      expect tab.point_at(css("#post-{id}"), box.width / 2.0, box.height / 2.0) succeeds
    }
  }
}
