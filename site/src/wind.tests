// The wind's slider, and the page at both of its ends.
import test_tabs { BrowserTab, css, wait }
import ./fair { Fair }
import ./stalls
import ./testing/controls { draw_farm_as_coconut_shy, next_result, pause_at, point_sign }
import ./testing/opening { open_fair, open_paused }
import ./testing/pixels { brightness, color_by_post, color_on_green, light_on_cord, look }
import ./testing/readings {
  column, entry, figures, is_due, out_of_place, ribbons_left, sign_between, signs_shown, standing,
  wind_is,
}
import ./village { Sign }

test "the keys take the wind down to 1% and up to 100%, a percent at a press, and no further"
    with test_tabs {
  set_time_limit(6m)
  tab = open_paused()
  expect wind_is(tab, 15) and is_due(tab, "1,438")

  tab.focus("Wind")
  for presses in 1..=16 {
    tab.press("left")
    expect wind_is(tab, max(15 - presses, 1))
  }

  for presses in 1..=101 {
    tab.press("right")
    expect wind_is(tab, min(1 + presses, 100))
  }
}

test "in a gale, three signs from quiet stalls beat a circle" with test_tabs {
  set_time_limit(6m)
  tab = open_fair()
  draw_farm_as_coconut_shy(tab, wind: 75)
  expect standing(tab) == ["Coconut Shy", "2nd", "Due 12,209 tickets in the long run"]
  expect column(tab, :stall)[0] == "Tombola" and figures(tab, :ring)[0] == 12_403

  tab.type("Wind", "80")
  expect standing(tab) == ["Coconut Shy", "1st", "Due 11,636 tickets in the long run"]
  expect column(tab, :stall)[1] == "Tombola" and figures(tab, :ring)[1] == 11_437
}

const no_sign_matters = "The wind takes every ticket, so no sign matters."

test "at 100% the farm's stalls all tie, only the wind feeds them, and the bunting stays"
    with test_tabs {
  set_time_limit(6m)
  tab = open_fair()
  draw_farm_as_coconut_shy(tab, wind: 99)
  expect tab.has_text(css(".sources"), "from Ices")

  tab.type("Wind", "100")
  expect figures(tab, :ring) == List.filled(4, 8334) + List.filled(8, 8333)
  expect standing(tab) == ["Coconut Shy", "joint 1st", "Due 8,333 tickets in the long run"]
  expect tab.texts(css(".sources")) == ["8,333 from the wind"]
  look(tab)
  expect light_on_cord(tab) > 150

  tab.click("Hint")
  expect tab.is_visible(no_sign_matters) and not tab.is_visible(css(".post-menu"))
}

test "in a fair at 100%, a sign can be set, and Hint says that none matters" with test_tabs {
  set_time_limit(6m)
  tab = open_fair()
  tab.type("Wind", "100")
  point_sign(tab, "Puppets and Tombola", "Puppets → Tombola")
  expect sign_between(tab, "Puppets and Tombola") == "Puppets → Tombola"
  expect ribbons_left(tab) == "4 ribbons left" and is_due(tab, "8,333")

  tab.click("Hint")
  expect tab.is_visible(no_sign_matters) and tab.count(css(".toast")) == 1
}

// Counts the pixels that have a ticket in them, out of sixty on the dark grass between Coconut Shy,
// Candyfloss and Tombola.
fn specks_over_grass(tab: BrowserTab) -> Int {
  colors = List.filled_by(60, k => color_on_green(tab, F64(k % 10) - 5.0, F64(k / 10) - 8.0))
  colors.count(color => brightness(color) > 90)
}

test "a strong wind fills the air with tickets" with test_tabs {
  set_time_limit(6m)
  tab = open_fair()
  look(tab)
  calm = specks_over_grass(tab)

  tab.type("Wind", "60")
  wait(3s)
  look(tab)
  expect specks_over_grass(tab) > calm + 5
}

// A stream has the color of the stall that it left, along half of the path by the signpost or more.
// Bunting and blown tickets cover less.
fn has_stream(tab: BrowserTab, sign: Sign) -> Bool {
  (red, green, blue) = stalls.css_channels(sign.from)
  colored = [-5.0, -4.5, -4.0, -3.5, 3.5, 4.0, 4.5, 5.0].count(along => {
    color = color_by_post(tab, sign.from, sign.to, F32(along), 0)
    (color.r - Int(red)).abs() + (color.g - Int(green)).abs() + (color.b - Int(blue)).abs() < 110
  })

  colored >= 4
}

// A few of this fair's 22 streams are too thin to count.
fn count_streams(tab: BrowserTab) -> Int {
  look(tab)
  var count = 0
  for id, way in Fair(7).board.signs {
    if village.sign_on(id, way) is some(sign) and has_stream(tab, sign) { count += 1 }
  }

  count
}

test "at 100% no rival moves and no stream runs, but the bell and the warden go on" with test_tabs {
  set_time_limit(12m)
  tab = open_fair()
  tab.type("Wind", "100")
  expect count_streams(tab) >= 15
  signs = signs_shown(tab)

  pause_at(tab, 10)
  expect signs_shown(tab) == signs and count_streams(tab) == 0
  expect tab.texts(css(".news li")) == ["The rivals are eyeing the signposts."]
  expect out_of_place(tab) < 1000

  expect next_result(tab) is [result] and result.ends_with(" wins the raffle")
  wait(6s)
  expect tab.texts(css(".news li"))[0] == "The warden repaints the signs for a new raffle."
  expect signs_shown(tab) != signs
}

test "in a near calm, each stall down a chain has more than the one before" with test_tabs {
  set_time_limit(6m)
  tab = open_fair()
  draw_farm_as_coconut_shy(tab, wind: 100)
  point_sign(tab, "Tombola and Fiddlers", "No sign")
  tab.type("Wind", "1")
  expect column(tab, :stall)[..4] == ["Fiddlers", "Hot Pies", "Tombola", "Coconut Shy"]
  expect figures(tab, :ring) == [23_045, 19_866, 16_654, 13_411] + List.filled(8, 3378)
  expect tab.texts(css(".place")) == ["4th"]
}

// The table is sorted by its rings, so its order may change.
fn heaps_by_name(tab: BrowserTab) -> List<(Text, Int)> {
  (names, heaps) = (column(tab, :stall), figures(tab, :heap))
  List.filled_by(12, row => (names[row], heaps[row])).sorted()
}

test "going to both ends and back alters no sign, ribbon, entry or heap" with test_tabs {
  set_time_limit(12m)
  tab = open_paused()
  point_sign(tab, "Puppets and Tombola", "Puppets → Tombola")
  expect is_due(tab, "3,440")
  for has_entered in [false, true] {
    if has_entered { pause_at(tab, 25) }
    wait(250ms)
    before = (signs_shown(tab), heaps_by_name(tab), standing(tab), entry(tab))
    for wind in ["100", "1", "15"] {
      tab.type("Wind", wind)
      wait(250ms)
    }

    expect (signs_shown(tab), heaps_by_name(tab), standing(tab), entry(tab)) == before
    expect ribbons_left(tab) == "4 ribbons left"
    expect (entry(tab) == ["Your entry is Cider Press"]) == has_entered
  }
}
