import test_tabs { css, role, wait }
import ./visitor { brightness, color_on_green, is_gold, look, open_fair }

test "the crier reports each move and circle, latest first" with test_tabs {
  set_time_limit(3m)
  tab = open_fair()
  expect tab.texts(role(:timer)) == ["1:24"]
  expect tab.texts(css(".news li")) == ["The rivals are eyeing the signposts."]

  wait(12s)
  expect tab.texts(css(".news li")) == [
    "Tombola, Pickles and Fiddlers close a circle. Only the wind gets out.",
    "Tombola points to Pickles instead of Puppets (+3,811).",
    "Ices takes down its sign to Puppets (+756).",
  ]
  expect tab.count(css(".gain")) == 2
}

test "the wheel counts down to the bell, and the golden ticket's stall gets fireworks"
    with test_tabs {
  set_time_limit(5m)
  tab = open_fair()
  tab.click("Hurry")
  wait(16500ms)
  tab.click("Pause")
  look(tab)

  // The ticket has just landed. Nearly all of the wheel's lamps are lit, such as the one at its
  // left.
  expect tab.is_visible("The golden ticket is at Coconut Shy")
  expect is_gold(color_on_green(tab, -14.0, -13.6))
  expect brightness(color_on_green(tab, 48.0, 40.0)) > 200
  sky = brightness(color_on_green(tab, -19.0, -25.0))

  tab.click("Stroll")
  wait(500ms)
  look(tab)
  expect tab.is_visible("Coconut Shy wins the raffle")
  expect tab.texts(css(".ledger tbody td:nth-child(4)")).filter(wins => wins != "") == ["1"]
  expect brightness(color_on_green(tab, 48.0, 40.0)) < 170
  expect brightness(color_on_green(tab, -19.0, -25.0)) > sky + 30
}
