import test_tabs { BrowserTab, css, wait }
import ./testing/controls { hover_on_green, press_on_green, touch_green }
import ./testing/opening { open_fair }
import ./testing/pixels { color_on_green, fortunes, is_blue, look, tombola }
import ./testing/readings { figure_of, playing }

// With the rivals resting, only a gust keeps a heap from its ring.
fn open_fair_for_gusts() -> BrowserTab {
  tab = open_fair()
  tab.click("Rivals rest")
  tab.click("Hurry")
  tab
}

// Puppets is due 27,135 tickets, and most of them come by Tombola's only sign. So its heap shows
// whether there's a gust at Tombola.
fn is_puppets_starved(tab: BrowserTab) -> Bool { figure_of(tab, "Puppets", :heap) < 15_000 }

fn is_puppets_fed(tab: BrowserTab) -> Bool { figure_of(tab, "Puppets", :heap) > 22_000 }

test "a gust at one stall starves the next, which recovers when it's let go" with test_tabs {
  set_time_limit(6m)
  tab = open_fair_for_gusts()
  press_on_green(tab, tombola.x, tombola.y)
  wait(4s)
  expect is_puppets_starved(tab) and figure_of(tab, "Puppets", :ring) == 27_135

  tab.pointer_up()
  wait(8s)
  expect figure_of(tab, "Puppets", :heap) > 25_000
}

// A browser sends several of these events together, so each is also sent by itself. In another tab,
// the page can't hear the button being released.
type Ending = dragged_off | touch_interrupted | only_cancel | only_leave | context_menu | other_tab

test "a gust ends however the hold does, and a pointer that hovers raises none" with test_tabs {
  set_time_limit(6m)
  tab = open_fair_for_gusts()
  for ending in Ending.all {
    if ending == :touch_interrupted {
      touch_green(tab, tombola.x, tombola.y)
    } else {
      press_on_green(tab, tombola.x, tombola.y)
    }

    wait(3s)
    expect is_puppets_starved(tab)

    match ending {
      :dragged_off => hover_on_green(tab, 90.0, 14.0)
      :touch_interrupted => tab.cancel_touch()
      :only_cancel => tab.fire_event(css("canvas"), "pointercancel")
      :only_leave => tab.fire_event(css("canvas"), "pointerleave")
      :context_menu => tab.fire_event(css("canvas"), "contextmenu")
      :other_tab => {
        tab.hide()
        tab.show()
      }
    }

    if ending != :dragged_off { hover_on_green(tab, tombola.x + 1.0, tombola.y) }
    wait(5s)
    expect is_puppets_fed(tab)
    if ending != :touch_interrupted { tab.pointer_up() }
  }
}

// No step blurs the window, but tabbing back from the page's first control does, and sends nothing
// else that would end a gust. The button is never released.
test "a gust ends when the window loses the focus, though its tab is still showing" with test_tabs {
  set_time_limit(6m)
  tab = open_fair_for_gusts()
  press_on_green(tab, tombola.x, tombola.y)
  tab.focus("Play as Hook-a-Duck")
  tab.press("shift+tab")
  wait(3s)
  expect tab.is_focused("Play as Toffee Apples") and is_puppets_starved(tab)

  tab.press("shift+tab")
  wait(5s)
  expect is_puppets_fed(tab)
}

test "a gust goes on while its finger is down, though another taps the grass" with test_tabs {
  set_time_limit(6m)
  tab = open_fair_for_gusts()
  touch_green(tab, tombola.x, tombola.y)
  tab.finger_down(css(".green"), 20.0, 20.0, finger: 2)
  tab.finger_up(finger: 2)
  wait(3s)
  expect is_puppets_starved(tab)
}

test "a second finger takes the gust to its heap, and gives it back when it's lifted"
    with test_tabs {
  set_time_limit(6m)
  tab = open_fair_for_gusts()
  touch_green(tab, tombola.x, tombola.y)
  wait(4s)
  expect is_puppets_starved(tab)

  touch_green(tab, fortunes.x, fortunes.y, finger: 2)
  wait(6s)
  expect is_puppets_fed(tab)

  tab.finger_up(finger: 2)
  wait(4s)
  expect is_puppets_starved(tab)
}

test "a mouse that hovers raises no gust, though a finger is on the grass" with test_tabs {
  set_time_limit(6m)
  tab = open_fair_for_gusts()
  tab.finger_down(css(".green"), 20.0, 20.0)
  hover_on_green(tab, tombola.x, tombola.y)
  wait(3s)
  expect is_puppets_fed(tab)
}

test "holding G on a stall's name raises a gust there, until it's let go or the focus moves"
    with test_tabs {
  set_time_limit(6m)
  tab = open_fair_for_gusts()
  for is_let_go in [true, false] {
    tab.focus("Play as Tombola")
    tab.key_down("g")
    wait(3s)
    expect is_puppets_starved(tab) and playing(tab) == ["Cider Press"]

    if is_let_go { tab.key_up("g") } else { tab.focus("Hint") }
    wait(5s)
    expect is_puppets_fed(tab)
  }
}

test "a key that's let go while the GPU is away doesn't leave a gust blowing" with test_tabs {
  set_time_limit(6m)
  tab = open_fair_for_gusts()
  tab.focus("Play as Tombola")
  tab.key_down("g")
  tab.lose_gpu(missing_for: 1s)
  wait(500ms)
  tab.key_up("g")
  wait(6s)
  expect is_puppets_fed(tab)
}

test "on the drawing board, a held heap raises a gust" with test_tabs {
  set_time_limit(6m)
  tab = open_fair()
  tab.click("Draw")
  tab.click("Hurry")
  touch_green(tab, tombola.x, tombola.y)
  wait(4s)
  expect is_puppets_starved(tab) and figure_of(tab, "Puppets", :ring) == 27_135
}

test "a heap that's held as Draw is pressed has no gust when the fair comes back" with test_tabs {
  set_time_limit(6m)
  tab = open_fair_for_gusts()
  touch_green(tab, tombola.x, tombola.y)
  tab.press_in("Draw", "enter")
  tab.finger_up()
  tab.press_in("Cancel", "enter")
  wait(5s)
  expect is_puppets_fed(tab)
}

test "Draw and Cancel each let go of a heap, though the finger stays down" with test_tabs {
  set_time_limit(6m)
  tab = open_fair_for_gusts()
  for control in ["Draw", "Cancel"] {
    touch_green(tab, tombola.x, tombola.y)
    wait(3s)
    expect is_puppets_starved(tab)

    tab.press_in(control, "enter")
    wait(5s)
    expect is_puppets_fed(tab)
    tab.finger_up()
  }
}

test "a press sweeps the tickets from under it" with test_tabs {
  set_time_limit(6m)
  tab = open_fair()
  look(tab)
  expect is_blue(color_on_green(tab, 6.5, 14.0))

  press_on_green(tab, 6.5, 14.0)
  wait(500ms)
  look(tab)
  expect not is_blue(color_on_green(tab, 6.5, 14.0))
}
