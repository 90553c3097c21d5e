import test_tabs { BrowserTab, css }
import ./testing/controls { point_sign }
import ./testing/opening { open_paused }
import ./testing/pixels { cider_press, has_any_dashed_ring, has_dashed_ring, look, puppets }
import ./testing/readings { figure_of, is_due }

const no_sign_row = "[role=menuitemradio]:nth-of-type(3)"

test "on Untie the ribbon, the dashed rings show what untying would do" with test_tabs {
  set_time_limit(6m)
  is_by_key = each(false, true)
  tab = open_paused()
  point_sign(tab, "Puppets and Tombola", "Puppets → Tombola")
  tab.click("Signpost between Puppets and Tombola")
  tab.hover(css(no_sign_row))
  if is_by_key { tab.press("down") } else { tab.hover("Untie the ribbon") }
  look(tab)
  expect has_dashed_ring(tab, puppets, 27_135) and has_dashed_ring(tab, cider_press, 1438)
  expect tab.texts(css(".tried")) == ["Untie the ribbon"]

  if is_by_key { tab.press("up") } else { tab.hover(css(no_sign_row)) }
  look(tab)
  expect has_dashed_ring(tab, puppets, 12_060) and has_dashed_ring(tab, cider_press, 3285)
  expect tab.texts(css(".tried span")) == ["No sign"]

  tab.click("Untie the ribbon")
  expect is_due(tab, "1,438")
}

test "untying is forecast by the sign from before the ribbon, and not at all if that still stands"
    with test_tabs {
  set_time_limit(6m)
  tab = open_paused()
  for choice in ["Puppets → Tombola", "No sign"] { point_sign(tab, "Puppets and Tombola", choice) }
  expect is_due(tab, "3,285")
  tab.click("Signpost between Puppets and Tombola")
  tab.hover("Untie the ribbon")
  look(tab)
  expect has_dashed_ring(tab, puppets, 27_135) and has_dashed_ring(tab, cider_press, 1438)

  tab.click("Untie the ribbon")
  point_sign(tab, "Puppets and Tombola", "Tombola → Puppets")
  tab.click("Signpost between Puppets and Tombola")
  tab.hover(css(no_sign_row))
  look(tab)
  expect has_any_dashed_ring(tab)
  tab.hover("Untie the ribbon")
  look(tab)
  expect not has_any_dashed_ring(tab)
}

// Sets the post between Ices and Puppets by these choices, from how it began, and opens its menu.
fn open_menu_after(tab: BrowserTab, choices: [Text]) {
  if tab.is_enabled("Untie all") { tab.click("Untie all") }
  for choice in choices { point_sign(tab, "Ices and Puppets", choice) }
  tab.click("Signpost between Ices and Puppets")
}

// The rows are read from the page, and the right answer is whatever picking one turns out to do.
// Each row is reached from the one before it, which would show if its rings were left up.
test "whichever row of a menu the mouse or the keys are on, the dashed rings show what it does"
    with test_tabs {
  set_time_limit(12m)
  choices: List<Text> = each([], ["Ices → Puppets"], ["Puppets → Ices", "No sign"])
  tab = open_paused()
  open_menu_after(tab, choices)
  now = figure_of(tab, "Puppets", :ring)
  rows = List.filled_by(tab.count(css(".post-menu button")), k => {
    css(".post-menu button:nth-of-type({k + 1})")
  })

  for k, row in rows {
    tab.click(row)
    outcome = figure_of(tab, "Puppets", :ring)
    open_menu_after(tab, choices)
    for is_by_key in [false, true] {
      tab.hover(rows[(k - 1).floor_mod(rows.size)])
      if not is_by_key {
        tab.hover(row)
      } else {
        tab.press(if k == 0 { "home" } else { "down" })
      }

      expect tab.texts(css(".tried")) == tab.texts(row)
      look(tab)
      if outcome == now {
        expect not has_any_dashed_ring(tab)
      } else {
        expect has_dashed_ring(tab, puppets, outcome)
      }
    }
  }
}

test "a menu that opens under a resting mouse shows the row that the keys are on" with test_tabs {
  set_time_limit(6m)
  tab = open_paused()
  tab.click("Hint")
  tab.hover(css(no_sign_row))
  tab.press("escape")
  tab.press_in("Hint", "enter")
  look(tab)
  expect tab.is_focused(css(".tried")) and tab.texts(css(".tried span")) == ["Puppets → Tombola"]
  expect has_dashed_ring(tab, puppets, 11_909)
}

test "a finger that's held on a row marks it, and so does a mouse on a refused one" with test_tabs {
  set_time_limit(6m)
  tab = open_paused()
  for id in 0..5 {
    tab.click(words.post(id))
    tab.click(css(no_sign_row))
  }

  tab.click(words.post(4))
  tab.finger_down("Untie the ribbon", 20.0, 10.0)
  expect tab.texts(css(".tried")) == ["Untie the ribbon"]
  tab.cancel_touch()
  tab.press("escape")

  tab.click(words.post(5))
  tab.hover(css(no_sign_row))
  expect tab.is_disabled(css(no_sign_row)) and tab.texts(css(".tried span")) == ["No sign"]
}
