import test_tabs { BrowserTab, css, wait }
import ./testing/opening { open_fair, open_paused }
import ./testing/readings { figures, is_due, own_cell }

test "the player can take over another stall" with test_tabs {
  set_time_limit(6m)
  tab = open_fair()
  tab.click("Play as Puppets")
  expect tab.texts(css(".yours h2, .place")) == ["Puppets", "1st"]
  expect tab.texts(css(".stall-name[aria-pressed=true]")) == ["★ Puppets"]
}

// Plays as a stall, and reads its place and its ring.
fn standing_of(tab: BrowserTab, name: Str) -> List<Text> {
  tab.click("Play as {name}")
  tab.texts(css(".place")) + own_cell(tab, :ring)
}

// Only the wind feeds these three, and each is due 4,684.57 tickets.
test "equal stalls share a place, though rounding parts their rings" with test_tabs {
  set_time_limit(6m)
  tab = open_fair(number: 32)
  expect tab.texts(css(".yours h2, .place")) == ["Tombola", "joint 10th"]
  expect standing_of(tab, "Ices") == ["joint 10th", "4,685"]
  expect standing_of(tab, "Hook-a-Duck") == ["joint 10th", "4,685"]
  expect standing_of(tab, "Tombola") == ["joint 10th", "4,684"]
  expect standing_of(tab, "Pickles") == ["9th", "5,481"]
  expect figures(tab, :ring).sum() == 100_000
}

test "all who tie for most get first place's look, and the next stall counts them" with test_tabs {
  set_time_limit(6m)
  tab = open_fair(number: 11)
  tab.click("Hurry")
  wait(10s)
  tab.click("Pause")
  for (name, ring) in [("Hot Pies", "16,820"), ("Tombola", "16,820"), ("Fiddlers", "16,819")] {
    expect standing_of(tab, name) == ["joint 1st", ring] and tab.is_visible(css(".yours.first"))
  }

  expect standing_of(tab, "Fortunes") == ["4th", "13,303"]
  expect not tab.is_visible(css(".yours.first"))
}

test "the panel says where the player's share comes from" with test_tabs {
  set_time_limit(6m)
  tab = open_fair()
  expect tab.is_visible("1,438 from the wind")
  tab.click("Play as Puppets")
  expect tab.is_visible("18,501 from Tombola, 7,196 from Ices, 1,438 from the wind")
}

test "above 60% the sources read as they should, and their line keeps the slider in its place"
    with test_tabs {
  set_time_limit(6m)
  tab = open_paused()
  tab.click("Play as Puppets")
  tab.type("Wind", "60")
  slider = tab.bounding_box("Wind")
  expect is_due(tab, "14,333")
  expect tab.texts(css(".sources")) == ["5,674 from Tombola, 5,240 from the wind, 3,419 from Ices"]

  tab.type("Wind", "61")
  expect is_due(tab, "14,126")
  expect tab.texts(css(".sources")) == ["5,474 from Tombola, 5,320 from the wind, 3,332 from Ices"]

  for wind in ["61", "99", "100"] {
    tab.type("Wind", wind)
    expect tab.bounding_box("Wind") == slider
  }
}
