import test_tabs { css }
import ./advice { Choice }
import ./board { Board }
import ./fair { Fair }
import ./stalls
import ./testing/controls { Device }
import ./testing/opening { open_fair, open_paused }
import ./testing/pixels { cider_press, has_dashed_ring, look }
import ./testing/readings { is_due, playing, ribbons_left, standing }
import ./village { Stall, Way }
import ./words

// With the hinted sign, Cider Press would have 3,440 tickets.
test "a hint opens the best post, and dashed rings show what it would do" with test_tabs {
  set_time_limit(6m)
  tab = open_fair()
  tab.click("Hint")
  expect tab.texts(css(".tried span")) == ["Puppets → Tombola"]

  look(tab)
  expect has_dashed_ring(tab, cider_press, 3440)
}

test "a hint can be asked for and taken with the Enter key" with test_tabs {
  set_time_limit(6m)
  tab = open_fair()
  tab.click("Play as Ices")
  tab.press_in("Hint", "enter")
  expect tab.texts(css(".tried span")) == ["Tombola → Coconut Shy"]

  tab.press("enter")
  expect is_due(tab, "18,188")
}

// In this fair, each of a menu's three choices is the hint for some stall.
test "whichever choice is best, and however it's asked for, that's the one that a hint marks"
    with test_tabs {
  set_time_limit(6m)
  tab = open_fair(number: 6)
  tab.click("Pause")
  opening = Fair(6).board
  for way in Way.all {
    (stall, choice) = stall_whose_hint_is(way, opening)
    tab.click("Play as {stalls.name(stall)}")
    for device in Device.all {
      device.press(tab, "Hint")
      expect tab.texts(css(".tried span")) == [words.way(choice.id, way)]
      expect tab.texts(css(".tried b")) == [words.signed(choice.gain)]
      if device == :keyboard { expect tab.is_focused(css(".tried")) }
      tab.press("escape")
      if device == :keyboard { expect tab.is_focused("Hint") }
    }
  }
}

fn stall_whose_hint_is(way: Way, take board: Board) -> (Stall, Choice) {
  for stall in 0..village.stall_count {
    board.choose(stall)
    if advice.hint(board) is some(choice) and choice.way == way { return (stall, choice) }
  }

  panic("no stall has that hint")
}

test "five hints take the last stall to first place, and a sixth suggests untying a ribbon"
    with test_tabs {
  set_time_limit(6m)
  tab = open_paused()
  expect playing(tab) == ["Cider Press"] and is_due(tab, "1,438")
  for (sign, place, due) in [
    ("Puppets → Tombola", "12th", "3,440"),
    ("Fortunes → Cider Press", "6th", "7,193"),
    ("Pickles → Cider Press", "5th", "9,632"),
    ("Tombola → Pickles", "3rd", "12,698"),
    ("Fiddlers → Pickles", "1st", "18,806"),
  ] {
    tab.click("Hint")
    expect tab.texts(css(".tried span")) == [sign]
    tab.click(css(".tried"))
    expect standing(tab) == ["Cider Press", place, "Due {due} tickets in the long run"]
  }

  expect ribbons_left(tab) == "0 ribbons left"
  tab.click("Hint")
  expect tab.is_visible("No single change would help. Try untying a ribbon.")
}

test "a hint's mark goes with its menu, and isn't there when the post is opened again"
    with test_tabs {
  set_time_limit(6m)
  tab = open_paused()
  for control in ["Play as Ices", "Hint"] { tab.click(control) }
  expect tab.texts(css(".tried span, .tried b")) == ["Tombola → Coconut Shy", "+9,722"]
  tab.press("escape")

  tab.click("Signpost between Coconut Shy and Tombola")
  expect tab.is_visible(css(".post-menu")) and tab.count(css(".tried")) == 0
  tab.press("escape")

  tab.press_in("Signpost between Coconut Shy and Tombola", "enter")
  expect tab.texts(css(".tried span")) == ["Coconut Shy → Tombola"]
}

test "on the drawing board, a hint can be taken" with test_tabs {
  set_time_limit(6m)
  tab = open_fair()
  tab.click("Draw")
  tab.click("Hurry")
  tab.click("Hint")
  expect tab.texts(css(".tried span, .tried b")) == ["Puppets → Tombola", "+2,002"]
  tab.click(css(".tried"))
  expect standing(tab)[0] == "Cider Press" and is_due(tab, "3,440") and tab.is_enabled("Undo")

  // When the hints run out, there's no ribbon to suggest untying.
  tab.click("Pause")
  tab.click("Hint")
  while tab.is_visible(css(".tried")) {
    tab.click(css(".tried"))
    tab.click("Hint")
  }

  expect tab.is_visible("No single change would help.")
}
