import test_tabs { BrowserTab, css, wait }
import ./layout { Layout }
import ./testing/controls { point_sign, press_on_green }
import ./testing/opening { open_fair, open_paused }
import ./testing/pixels {
  cider_press, color_on_green, has_any_dashed_ring, has_dashed_ring, is_gold, look, puppets,
  shows_sign, tombola,
}
import ./testing/readings {
  are_figures_in_line, figure_of, is_due, playing, ribbons_left, sign_between, wind_is,
}
import ./words

const no_sign_row = "[role=menuitemradio]:nth-of-type(3)"

test "the player turns a sign, gets what its menu promised, and can untie it" with test_tabs {
  set_time_limit(6m)
  tab = open_fair()
  expect tab.texts(css(".yours h2, .place")) == ["Cider Press", "12th"]
  expect is_due(tab, "1,438")

  tab.click("Signpost between Puppets and Tombola")
  expect tab.texts(css(".post-menu b")) == ["+2,002", "keep", "+1,847"]
  tab.click(css("[role=menuitemradio]", showing: "Puppets → Tombola"))
  expect is_due(tab, "3,440")
  expect ribbons_left(tab) == "4 ribbons left"

  wait(1s)
  look(tab)
  expect shows_sign(tab, 7, 8) and not shows_sign(tab, 8, 7)
  post = Layout(1.5).lane(7, 8).point(0.5)
  expect is_gold(color_on_green(tab, F64(post.x) + 1.1, F64(post.y) + 2.0))

  tab.click("Signpost between Puppets and Tombola")
  tab.click("Untie the ribbon")
  expect is_due(tab, "1,438")
}

test "in a signpost's menu, keep lines up with the figures" with test_tabs {
  set_time_limit(6m)
  tab = open_fair()
  tab.click("Signpost between Puppets and Tombola")
  expect are_figures_in_line(tab)
}

test "an open menu follows the sign when a rival moves it" with test_tabs {
  set_time_limit(6m)
  tab = open_fair()
  tab.click("Signpost between Puppets and Tombola")
  expect tab.texts(css(".post-menu b")) == ["+2,002", "keep", "+1,847"]

  wait(7s)
  expect tab.texts(css(".post-menu b")) == ["+0", "+0", "keep"]
}

// ## Ribbons

test "ribbons last through every other control, the rivals and the warden" with test_tabs {
  set_time_limit(6m)
  tab = open_fair()
  point_sign(tab, "Puppets and Tombola", "Puppets → Tombola")
  point_sign(tab, "Tombola and Pickles", "Pickles → Tombola")

  tab.type("Wind", "30")
  tab.click("Play as Ices")
  tab.click("Hint")
  tab.press("escape")
  press_on_green(tab, tombola.x, tombola.y)
  tab.pointer_up()
  for control in ["Rivals rest", "Rivals rest", "Pause", "Stroll", "Hurry"] { tab.click(control) }
  wait(14500ms)
  tab.click("Pause")
  expect tab.is_visible("The warden repaints the signs for a new raffle.")
  expect wind_is(tab, 30) and playing(tab) == ["Ices"]
  expect ribbons_left(tab) == "3 ribbons left"
  expect sign_between(tab, "Puppets and Tombola") == "Puppets → Tombola"

  // Untying one leaves the other.
  tab.click("Signpost between Puppets and Tombola")
  tab.click("Untie the ribbon")
  expect sign_between(tab, "Puppets and Tombola") == "Tombola → Puppets"
  expect sign_between(tab, "Tombola and Pickles") == "Pickles → Tombola"

  tab.click("Untie all")
  expect sign_between(tab, "Tombola and Pickles") == "No sign"
}

test "a sixth sign is refused until the ribbons are untied" with test_tabs {
  set_time_limit(6m)
  tab = open_fair()
  for other in ["Toffee Apples", "Hook-a-Duck", "Ices"] {
    point_sign(tab, "{other} and Coconut Shy", "No sign")
  }

  for other in ["Candyfloss", "Puppets"] { point_sign(tab, "Coconut Shy and {other}", "No sign") }

  tab.click("Signpost between Puppets and Tombola")
  expect tab.is_visible("You have no ribbons left. Untie one first.")
  expect tab.is_disabled(css("[role=menuitemradio]", showing: "No sign"))
  tab.press("escape")
  tab.click("Untie all")
  expect ribbons_left(tab) == "5 ribbons left"
  expect is_due(tab, "1,438")
}

// ## The row that's marked, and its dashed rings

test "on Untie the ribbon, the dashed rings show what untying would do" with test_tabs {
  set_time_limit(6m)
  is_by_key = each(false, true)
  tab = open_paused()
  point_sign(tab, "Puppets and Tombola", "Puppets → Tombola")
  tab.click("Signpost between Puppets and Tombola")
  tab.hover(css(no_sign_row))
  if is_by_key { tab.press("down") } else { tab.hover("Untie the ribbon") }
  look(tab)
  expect has_dashed_ring(tab, puppets, 27_135) and has_dashed_ring(tab, cider_press, 1438)
  expect tab.texts(css(".tried")) == ["Untie the ribbon"]

  if is_by_key { tab.press("up") } else { tab.hover(css(no_sign_row)) }
  look(tab)
  expect has_dashed_ring(tab, puppets, 12_060) and has_dashed_ring(tab, cider_press, 3285)
  expect tab.texts(css(".tried span")) == ["No sign"]

  tab.click("Untie the ribbon")
  expect is_due(tab, "1,438")
}

test "untying is forecast by the sign from before the ribbon, and not at all if that still stands"
    with test_tabs {
  set_time_limit(6m)
  tab = open_paused()
  for choice in ["Puppets → Tombola", "No sign"] { point_sign(tab, "Puppets and Tombola", choice) }
  expect is_due(tab, "3,285")
  tab.click("Signpost between Puppets and Tombola")
  tab.hover("Untie the ribbon")
  look(tab)
  expect has_dashed_ring(tab, puppets, 27_135) and has_dashed_ring(tab, cider_press, 1438)

  tab.click("Untie the ribbon")
  point_sign(tab, "Puppets and Tombola", "Tombola → Puppets")
  tab.click("Signpost between Puppets and Tombola")
  tab.hover(css(no_sign_row))
  look(tab)
  expect has_any_dashed_ring(tab)
  tab.hover("Untie the ribbon")
  look(tab)
  expect not has_any_dashed_ring(tab)
}

// Sets the post between Ices and Puppets by these choices, from how it began, and opens its menu.
fn open_menu_after(tab: BrowserTab, choices: [Text]) {
  if tab.is_enabled("Untie all") { tab.click("Untie all") }
  for choice in choices { point_sign(tab, "Ices and Puppets", choice) }
  tab.click("Signpost between Ices and Puppets")
}

// The rows are read from the page, and the right answer is whatever picking one turns out to do.
// Each row is reached from the one before it, which would show if its rings were left up.
test "whichever row of a menu the mouse or the keys are on, the dashed rings show what it does"
    with test_tabs {
  set_time_limit(12m)
  choices: List<Text> = each([], ["Ices → Puppets"], ["Puppets → Ices", "No sign"])
  tab = open_paused()
  open_menu_after(tab, choices)
  now = figure_of(tab, "Puppets", :ring)
  rows = List.filled_by(tab.count(css(".post-menu button")), k => {
    css(".post-menu button:nth-of-type({k + 1})")
  })

  for k, row in rows {
    tab.click(row)
    outcome = figure_of(tab, "Puppets", :ring)
    open_menu_after(tab, choices)
    for is_by_key in [false, true] {
      tab.hover(rows[(k - 1).floor_mod(rows.size)])
      if not is_by_key {
        tab.hover(row)
      } else {
        tab.press(if k == 0 { "home" } else { "down" })
      }

      expect tab.texts(css(".tried")) == tab.texts(row)
      look(tab)
      if outcome == now {
        expect not has_any_dashed_ring(tab)
      } else {
        expect has_dashed_ring(tab, puppets, outcome)
      }
    }
  }
}

test "a menu that opens under a resting mouse shows the row that the keys are on" with test_tabs {
  set_time_limit(6m)
  tab = open_paused()
  tab.click("Hint")
  tab.hover(css(no_sign_row))
  tab.press("escape")
  tab.press_in("Hint", "enter")
  look(tab)
  expect tab.is_focused(css(".tried")) and tab.texts(css(".tried span")) == ["Puppets → Tombola"]
  expect has_dashed_ring(tab, puppets, 11_909)
}

test "a finger that's held on a row marks it, and so does a mouse on a refused one" with test_tabs {
  set_time_limit(6m)
  tab = open_paused()
  for id in 0..5 {
    tab.click(words.post(id))
    tab.click(css(no_sign_row))
  }

  tab.click(words.post(4))
  tab.finger_down("Untie the ribbon", 20.0, 10.0)
  expect tab.texts(css(".tried")) == ["Untie the ribbon"]
  tab.cancel_touch()
  tab.press("escape")

  tab.click(words.post(5))
  tab.hover(css(no_sign_row))
  expect tab.is_disabled(css(no_sign_row)) and tab.texts(css(".tried span")) == ["No sign"]
}
