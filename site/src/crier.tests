import test_tabs { BrowserTab, css, role, wait }
import ./testing/controls { next_result, pause_at }
import ./testing/opening { open_fair }
import ./testing/pixels { brightness, color_on_green, is_gold, look }
import ./testing/readings { entry, own_cell, wins_shown }

test "the crier reports each move and circle, latest first" with test_tabs {
  set_time_limit(6m)
  tab = open_fair()
  expect tab.texts(role(:timer)) == ["1:07"]
  expect tab.texts(css(".news li")) == ["The rivals are eyeing the signposts."]

  wait(12s)
  expect tab.texts(css(".news li")) == [
    "Coconut Shy takes down its sign to Tombola (+1,177).",
    "Tombola, Pickles and Fiddlers close a circle. Only the wind gets out.",
    "Tombola points to Pickles instead of Puppets (+3,947).",
  ]
  expect tab.texts(css(".gain")) == ["+1,177", "+3,947"]
}

// One pixel could fall between the sparks, so this is the average of several.
fn light_over_pickles(tab: BrowserTab) -> Int {
  [35.0, 36.5, 38.0, 39.5, 41.0].sum(x => brightness(color_on_green(tab, x, 5.0))) / 5
}

test "the wheel counts down to the bell, and the golden ticket's stall gets fireworks"
    with test_tabs {
  set_time_limit(6m)
  tab = open_fair()
  tab.click("Hurry")
  wait(13250ms)
  tab.click("Pause")
  look(tab)

  // The ticket has just landed. Nearly all of the wheel's lamps are lit, such as the one at its
  // left.
  expect tab.is_visible("The golden ticket is at Pickles")
  expect is_gold(color_on_green(tab, 42.0, 14.0))
  expect brightness(color_on_green(tab, 48.0, 40.0)) > 200
  sky = light_over_pickles(tab)

  tab.click("Stroll")
  look(tab)
  expect tab.is_visible("Pickles wins the raffle")
  expect wins_shown(tab) == ["1"]
  expect brightness(color_on_green(tab, 48.0, 40.0)) < 170
  expect light_over_pickles(tab) > sky + 30
}

// In this fair, Cider Press has the golden ticket at both of the first two bells.
test "a stall wins twice, the second time as the player's" with test_tabs {
  set_time_limit(6m)
  tab = open_fair(number: 6)
  tab.click("Hurry")
  wait(13750ms)
  expect tab.texts(css(".bell b")) == ["Cider Press wins the raffle"]
  expect tab.texts(css(".news li")).has("The bell! Cider Press holds the golden ticket.")
  expect own_cell(tab, :wins) == [""]

  wait(1s)
  expect tab.texts(css(".news li"))[0] == "The warden repaints the signs for a new raffle."

  // Playing Cider Press for any longer would change the rivals' moves, and so the ticket's way.
  pause_at(tab, 31)
  tab.click("Play as Cider Press")
  pause_at(tab, 30)
  tab.click("Play as Tombola")
  pause_at(tab, 2)
  tab.click("Play as Cider Press")
  expect own_cell(tab, :wins) == ["1"]

  expect next_result(tab) == ["You win the raffle!"]
  expect own_cell(tab, :wins) == ["2"]

  tab.click("Play as Ices")
  expect tab.texts(css(".bell b")) == ["You win the raffle!"]
}

test "taking over the winning stall after the bell doesn't make its win the player's"
    with test_tabs {
  set_time_limit(6m)
  tab = open_fair(number: 6)
  tab.click("Hurry")
  wait(13750ms)
  tab.click("Play as Cider Press")
  expect tab.texts(css(".bell b")) == ["Cider Press wins the raffle"]
}

test "taking over the golden ticket's stall just before the bell doesn't win the raffle"
    with test_tabs {
  set_time_limit(6m)
  tab = open_fair()
  expect entry(tab) == ["Entries close at 0:30"]
  pause_at(tab, 31)
  expect entry(tab) == ["Entries close at 0:30"]
  pause_at(tab, 30)
  expect entry(tab) == ["Your entry is Cider Press"]

  pause_at(tab, 1)
  tab.click("Play as Pickles")
  expect entry(tab) == ["Your entry is Cider Press"]
  expect next_result(tab) == ["Pickles wins the raffle"] and own_cell(tab, :wins) == ["1"]
  expect entry(tab) == ["Entries close at 0:30"]
}

test "the stall that's being played at 0:31 wins for the player, who has since left it"
    with test_tabs {
  set_time_limit(6m)
  tab = open_fair()
  tab.click("Rivals rest")
  pause_at(tab, 31)
  tab.click("Play as Puppets")
  pause_at(tab, 10)
  tab.click("Play as Ices")
  expect entry(tab) == ["Your entry is Puppets"]
  expect next_result(tab) == ["You win the raffle!"] and own_cell(tab, :wins) == [""]
}

test "a stall that's chosen while paused at 0:30 is too late" with test_tabs {
  set_time_limit(6m)
  tab = open_fair()
  tab.click("Rivals rest")
  pause_at(tab, 30)
  tab.click("Play as Puppets")
  expect entry(tab) == ["Your entry is Cider Press"]
  expect next_result(tab) == ["Puppets wins the raffle"]
}

test "a stall that's too late for one raffle is the entry for the next" with test_tabs {
  set_time_limit(6m)
  tab = open_fair(number: 8)
  tab.click("Rivals rest")
  pause_at(tab, 20)
  tab.click("Play as Pickles")
  expect next_result(tab) == ["Pickles wins the raffle"]
  expect next_result(tab) == ["You win the raffle!"] and own_cell(tab, :wins) == ["2"]
}

test "the drawing board shows none of the wheel's time, the fireworks or the rivals' gains"
    with test_tabs {
  set_time_limit(6m)
  tab = open_fair()
  pause_at(tab, 1)
  look(tab)
  expect brightness(color_on_green(tab, 48.0, 40.0)) > 200 and tab.is_visible(css(".gain"))

  tab.click("Draw")
  look(tab)
  expect brightness(color_on_green(tab, 48.0, 40.0)) < 170 and not tab.is_visible(css(".gain"))

  tab.click("Cancel")
  expect next_result(tab) == ["Pickles wins the raffle"]
  for control in ["Pause", "Draw"] { tab.click(control) }
  look(tab)
  while_drawing = light_over_pickles(tab)

  // The fair is paused, so only the fireworks differ.
  tab.click("Cancel")
  look(tab)
  expect light_over_pickles(tab) > while_drawing + 30
}
