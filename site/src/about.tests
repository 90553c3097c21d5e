import test_tabs { css, role }
import ./testing/opening { open_fair }

test "How it works explains the ribbons and entries, and leads back to the fair" with test_tabs {
  set_time_limit(6m)
  tab = open_fair()
  tab.click("How it works")
  expect tab.is_visible("You have 5 ribbons.")
  expect tab.has_text(role(:dialog), "Entries close at 0:30. The stall that you're playing then is")
  tab.click("Back to the fair")
  expect not tab.is_visible("You have 5 ribbons.")
}

test "How it works says what the two ends show" with test_tabs {
  set_time_limit(6m)
  tab = open_fair()
  tab.click("How it works")
  expect tab.has_text(role(:dialog), "In a near calm the signs are almost everything")
  expect tab.has_text(role(:dialog), "at 100% the signs count for nothing")
}

test "How it works explains drawing and links, and leads back to the drawing board" with test_tabs {
  set_time_limit(6m)
  tab = open_fair()
  tab.click("Draw")
  tab.click("How it works")
  for subject in [
    "Draw sets the fair aside", "Clear signs", "Undo", "Cancel", "Tip all here", "out of place",
    "Open the fair", "Copy link",
  ] {
    expect tab.has_text(role(:dialog), subject)
  }

  tab.click("Back to the drawing board")
  expect not tab.is_visible(role(:dialog)) and tab.is_visible(css(".drawing-badge"))
}
