import test_tabs { BrowserTab, wait }
import ./testing/opening { open_fair }
import ./testing/pixels {
  brightness, color_by_post, color_on_green, is_blue, is_magenta, is_red, is_white, look,
  shows_sign,
}
import ./village { Stall }

test "each stall has a heap of its own color" with test_tabs {
  set_time_limit(6m)
  tab = open_fair()
  look(tab)
  expect is_red(color_on_green(tab, -38.0, -31.8))
  expect is_blue(color_on_green(tab, 0.0, 19.2))
}

test "tents stand on a green, with a pond" with test_tabs {
  set_time_limit(6m)
  tab = open_fair()
  look(tab)

  // The middle stripe of a roof is the stall's color, and the counter under it is lit.
  expect is_blue(color_on_green(tab, 0.0, 12.0))
  expect color_on_green(tab, 0.0, 15.0).r > color_on_green(tab, 0.0, 15.0).b

  grass = color_on_green(tab, 57.0, 22.0)
  expect grass.g > grass.r and 15 < brightness(grass) < 80
  water = color_on_green(tab, -55.0, 46.0)
  expect water.b > water.g > water.r
}

// Puppets, at (-39, 17), is due 27,135 tickets. That's a radius of 12.2, which its heap is still
// far short of.
test "a ring shows the share that a heap hasn't yet reached" with test_tabs {
  set_time_limit(6m)
  tab = open_fair()
  look(tab)
  expect is_magenta(color_on_green(tab, -46.0, 17.0))
  expect is_magenta(color_on_green(tab, -47.7, 17.0))
  expect brightness(color_on_green(tab, -50.2, 17.0)) < 110
  expect is_white(color_on_green(tab, -51.2, 17.0))
}

// After six seconds, Tombola moves its sign from Puppets to Pickles, and so closes a circle.
test "a rival's move changes the signposts, and a circle gets bunting" with test_tabs {
  set_time_limit(6m)
  tab = open_fair()
  look(tab)
  expect shows_sign(tab, 8, 7) and not shows_sign(tab, 7, 8) and not shows_sign(tab, 8, 9)
  expect brightness(color_on_green(tab, 19.0, 10.6)) < 110

  wait(7s)
  look(tab)
  expect shows_sign(tab, 8, 9) and not shows_sign(tab, 8, 7)
  expect is_white(color_on_green(tab, 19.0, 10.6))

  // Pickles, at (38, 17), is now due 24,016 tickets, so its ring has grown to a radius of 11.6.
  expect is_white(color_on_green(tab, 49.6, 17.0))
}

// Tombola's tickets are blue. These places are on a path, just past its signpost.
fn has_blue_stream(tab: BrowserTab, from: Stall, to: Stall) -> Bool {
  [4.0, 5.0, 6.0, 7.0].count(along => is_blue(color_by_post(tab, from, to, F32(along), 0))) >= 2
}

test "a stream follows its sign, and leaves a bare path when the sign moves" with test_tabs {
  set_time_limit(6m)
  tab = open_fair()
  look(tab)
  expect has_blue_stream(tab, 8, 7) and not has_blue_stream(tab, 8, 9)

  wait(9s)
  look(tab)
  expect has_blue_stream(tab, 8, 9) and not has_blue_stream(tab, 8, 7)
  earth = color_by_post(tab, 8, 7, 3, 0)
  expect earth.r > earth.g
}
