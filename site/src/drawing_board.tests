import test_tabs { BrowserTab, TestColor, css, role, wait }
import ./helpers { farm }
import ./testing/controls { draw_farm, draw_farm_as_coconut_shy, next_result, pause_at, point_sign }
import ./testing/opening { open_address, open_fair, open_paused }
import ./testing/pixels { brightness, color_on_green, is_magenta, light_on_cord, look, shows_sign }
import ./testing/readings {
  column, farm_as_shown, figures, is_due, out_of_place, own_cell, ribbons_left, sign_between,
  signs_shown, standing, wind_is, wins_shown,
}

// The clock, the entry, the ribbons and the news.
const raffle_parts = ".bell, .entry, .ribbons, .news"

test "a drawing starts from the fair as it stands, and Undo and Cancel go back to that"
    with test_tabs {
  set_time_limit(6m)
  tab = open_paused()
  point_sign(tab, "Puppets and Tombola", "Puppets → Tombola")
  expect is_due(tab, "3,440") and tab.count(css(raffle_parts)) == 4

  tab.click("Draw")
  expect is_due(tab, "3,440") and tab.is_disabled("Undo") and tab.is_visible(css(".drawing-badge"))
  expect tab.count(css(raffle_parts)) == 0
  expect not tab.is_visible("Untie all") and not tab.is_visible("Copy link")
  point_sign(tab, "Puppets and Tombola", "Puppets → Tombola")
  expect tab.is_disabled("Undo")

  tab.click("Clear signs")
  expect tab.texts(css(".place")) == ["joint 1st"]
  tab.click("Clear signs")
  tab.click("Undo")
  expect is_due(tab, "3,440") and tab.is_disabled("Undo")

  tab.click("Cancel")
  expect ribbons_left(tab) == "4 ribbons left" and not tab.is_visible(css(".drawing-badge"))
  tab.click("Signpost between Puppets and Tombola")
  tab.click("Untie the ribbon")
  expect is_due(tab, "1,438")
}

test "the farm can be drawn, and three minutes bring no rival, warden or bell" with test_tabs {
  set_time_limit(24m)
  tab = open_fair()
  look(tab)
  expect light_on_cord(tab) < 110

  draw_farm(tab)
  expect column(tab, :stall)[..4] == ["Tombola", "Hot Pies", "Fiddlers", "Coconut Shy"]
  expect figures(tab, :ring) == [26_434, 23_648, 21_418, 8500] + List.filled(8, 2500)
  expect not tab.is_checked("Rivals rest")

  tab.click("Hurry")
  wait(36s)
  expect signs_shown(tab) == farm_as_shown
  expect column(tab, :wins).all(wins => wins == "") and not tab.is_visible(css(".bell"))
  expect (figures(tab, :heap)[0] - 26_434).abs() < 500
  expect tab.is_visible("100,000 in the heaps, and 100,000 in the rings")
  look(tab)
  expect light_on_cord(tab) > 150
}

// Ices' tickets are this color.
fn is_cyan(color: TestColor) -> Bool { min(color.g, color.b) > max(color.r * 3 / 2, 90) }

// Ices is at (-57, -9). A heap of 100,000 reaches 22 from there, and its usual one less than 9.
fn is_all_at_ices(tab: BrowserTab) -> Bool {
  [-20.0, -16.0, -12.0, 13.0, 16.0].count(down => is_cyan(color_on_green(tab, -64.0, down - 9.0)))
    >= 4
}

test "tipping puts every ticket at the player's stall, even while paused, and then they settle"
    with test_tabs {
  set_time_limit(6m)
  tab = open_paused()
  expect not tab.is_visible("Tip all here")
  draw_farm(tab)
  tab.click("Play as Ices")
  tab.click("Tip all here")
  expect own_cell(tab, :heap) == ["100,000"]
  expect figures(tab, :heap).count(heap => heap == 0) == 11
    and tab.is_visible("97,500 out of place")

  look(tab)
  expect is_all_at_ices(tab) and not is_magenta(color_on_green(tab, -33.0, 17.0))
  expect shows_sign(tab, 3, 4) and sign_between(tab, "Ices and Coconut Shy") == "Ices → Coconut Shy"
  expect sign_between(tab, "Toffee Apples and Ices") == "No sign"
  expect sign_between(tab, "Ices and Puppets") == "No sign"

  tab.click("Hurry")
  wait(24s)
  expect out_of_place(tab) < 1000
}

test "after Cancel the fair is as it was left, in the picture too, and has the same winner"
    with test_tabs {
  set_time_limit(24m)
  tab = open_fair()
  pause_at(tab, 10)
  look(tab)
  (screen, signs) = (tab.screen(), signs_shown(tab))
  heaps_seen = [(44.0, 17.0), (6.0, 14.0), (26.0, 42.0), (-64.0, -25.0)]
  colors = heaps_seen.map(((x, y)) => color_on_green(tab, x, y))
  expect tab.texts(css(".entry, .wind span")) == ["Your entry is Cider Press", "The wind takes 15%"]

  for control in ["Draw", "Clear signs", "Play as Ices", "Tip all here"] { tab.click(control) }
  tab.type("Wind", "60")
  tab.click("Hurry")
  wait(20s)
  for control in ["Rivals rest", "Tip all here", "Cancel"] { tab.click(control) }
  expect tab.screen() == screen and signs_shown(tab) == signs

  wait(2s)
  look(tab)
  expect tab.screen() == screen
  for k, (x, y) in heaps_seen {
    expect (brightness(color_on_green(tab, x, y)) - brightness(colors[k])).abs() < 10
  }

  expect next_result(tab) == ["Pickles wins the raffle"]
}

test "nothing is left of a drawing that was canceled" with test_tabs {
  set_time_limit(6m)
  tab = open_paused()
  for control in ["Draw", "Clear signs", "Hurry", "Rivals rest"] { tab.click(control) }
  tab.type("Wind", "60")
  for control in ["Cancel", "Draw"] { tab.click(control) }
  expect tab.is_visible(css(".drawing-badge")) and is_due(tab, "1,438") and wind_is(tab, 15)
  expect tab.texts(css(".controls [aria-pressed=true]")) == ["Pause"]
  expect not tab.is_checked("Rivals rest") and tab.is_disabled("Undo")
}

// Its signs, all that it shows in the first seconds, and the winners of its first two raffles.
fn course_of_fair(tab: BrowserTab) -> List<Text> {
  wait(5s)
  tab.click("Pause")
  wait(250ms)
  seen = [tab.screen()] + signs_shown(tab)
  first = next_result(tab)
  seen + first + next_result(tab)
}

test "a drawn fair opens afresh, and runs for its author just as for anyone who visits its link"
    with test_tabs {
  set_time_limit(24m)
  author = open_fair()
  point_sign(author, "Puppets and Tombola", "Puppets → Tombola")
  _ = next_result(author)
  expect wins_shown(author) == ["1"]

  draw_farm_as_coconut_shy(author)
  expect wins_shown(author) == []
  for control in ["Rivals rest", "Tip all here", "Hurry", "Open the fair"] { author.click(control) }

  expect standing(author) == ["Coconut Shy", "4th", "Due 8,500 tickets in the long run"]
  expect ribbons_left(author) == "5 ribbons left" and wins_shown(author) == []
  expect author.texts(role(:timer)) == ["1:07"] and author.is_checked("Rivals rest")
  expect figures(author, :heap).all(heap => 0 < heap < 30_000)
  link = author.address()
  expect link == "/#{farm(4, are_rivals_resting: true).link()}"

  wait(250ms)
  course = course_of_fair(author)
  expect course[1..8] == farm_as_shown
  author.close()
  expect course_of_fair(open_address(link)) == course
}

// Once the ribbon is tied, no rival has a move that pays. So it's also tied after they have moved.
test "the warden puts the drawing back around a ribbon, and play doesn't alter the link"
    with test_tabs {
  set_time_limit(24m)
  is_tied_at_once = each(true, false)
  tab = open_fair()
  draw_farm_as_coconut_shy(tab)
  tab.click("Open the fair")
  link = tab.address()
  if not is_tied_at_once { pause_at(tab, 40) }
  point_sign(tab, "Coconut Shy and Tombola", "Tombola → Coconut Shy")
  if is_tied_at_once {
    expect standing(tab) == ["Coconut Shy", "1st", "Due 22,275 tickets in the long run"]
  } else {
    expect sign_between(tab, "Ices and Coconut Shy") == "No sign" and not is_due(tab, "22,275")
  }

  _ = next_result(tab)
  wait(3500ms)
  expect not tab.is_visible("The warden puts the drawing back.")
  wait(1500ms)
  tab.click("Pause")
  expect tab.texts(css(".news li"))[0] == "The warden puts the drawing back."
  expect signs_shown(tab) == (farm_as_shown[1..] + ["Tombola → Coconut Shy"]).sorted()
  expect is_due(tab, "22,275")

  tab.click("Untie all")
  expect is_due(tab, "8,500") and tab.address() == link

  point_sign(tab, "Ices and Coconut Shy", "No sign")
  tab.reload()
  tab.set_gpu_drawing(false)
  wait(250ms)
  expect signs_shown(tab) == farm_as_shown and ribbons_left(tab) == "5 ribbons left"
}

test "a fair can be drawn, canceled and opened with the keys alone" with test_tabs {
  set_time_limit(6m)
  tab = open_fair()
  tab.press_in("Draw", "enter")
  expect tab.is_focused(css(".tools"))
  for control in ["Clear signs", "Undo", "Tip all here", "Cancel"] {
    tab.press("tab")
    expect tab.is_focused(control)
    tab.press("enter")
  }

  expect tab.is_focused("Draw")
  tab.press("enter")
  tab.press_in("Clear signs", "enter")
  tab.press_in("Signpost between Fortunes and Cider Press", "enter")
  for key in ["home", "enter"] { tab.press(key) }
  tab.press_in("Open the fair", "enter")
  expect tab.is_focused("Draw") and signs_shown(tab) == ["Fortunes → Cider Press"]
}
