import test_tabs { BrowserTab, css, role, wait }
import ./testing/controls { pointers }
import ./testing/opening { open_fair, open_paused, windows }
import ./testing/readings { column, figures, own_cell, wind_is }

test "the ledger ranks the stalls by their rings, and both of its columns add up" with test_tabs {
  set_time_limit(6m)
  tab = open_fair()
  expect column(tab, :stall)[..3] == ["Puppets", "Tombola", "Coconut Shy"]
  expect figures(tab, :ring)[..3] == [27_135, 21_766, 14_603]
  expect figures(tab, :heap) != figures(tab, :ring)
  expect figures(tab, :heap).sum() == 100_000 and figures(tab, :ring).sum() == 100_000
  expect tab.is_visible("100,000 in the heaps, and 100,000 in the rings")
}

test "the line under the table counts the tickets that are over their rings" with test_tabs {
  set_time_limit(6m)
  tab = open_paused()
  wait(250ms)
  for wind in ["15", "60"] {
    tab.type("Wind", wind)
    (heaps, rings) = (figures(tab, :heap), figures(tab, :ring))
    gaps = List.filled_by(12, row => (heaps[row] - rings[row]).abs())
    expect tab.texts(css(".out-of-place")) == ["{(gaps.sum() / 2).with_commas()} out of place"]
  }
}

// Plays as a stall, and reads its place and its ring.
fn standing_of(tab: BrowserTab, name: Str) -> List<Text> {
  tab.click("Play as {name}")
  tab.texts(css(".place")) + own_cell(tab, :ring)
}

// Only the wind feeds these three, and each is due 4,684.57 tickets.
test "equal stalls share a place, though rounding parts their rings" with test_tabs {
  set_time_limit(6m)
  tab = open_fair(number: 32)
  expect tab.texts(css(".yours h2, .place")) == ["Tombola", "joint 10th"]
  expect standing_of(tab, "Ices") == ["joint 10th", "4,685"]
  expect standing_of(tab, "Hook-a-Duck") == ["joint 10th", "4,685"]
  expect standing_of(tab, "Tombola") == ["joint 10th", "4,684"]
  expect standing_of(tab, "Pickles") == ["9th", "5,481"]
  expect figures(tab, :ring).sum() == 100_000
}

test "all who tie for most get first place's look, and the next stall counts them" with test_tabs {
  set_time_limit(6m)
  tab = open_fair(number: 11)
  tab.click("Hurry")
  wait(10s)
  tab.click("Pause")
  for (name, ring) in [("Hot Pies", "16,820"), ("Tombola", "16,820"), ("Fiddlers", "16,819")] {
    expect standing_of(tab, name) == ["joint 1st", ring] and tab.is_visible(css(".yours.first"))
  }

  expect standing_of(tab, "Fortunes") == ["4th", "13,303"]
  expect not tab.is_visible(css(".yours.first"))
}

test "while the rivals rest, the heaps catch up with their rings" with test_tabs {
  set_time_limit(6m)
  tab = open_fair()
  rings = figures(tab, :ring)
  tab.click("Rivals rest")
  tab.click("Hurry")
  wait(15s)
  expect figures(tab, :ring) == rings
  for row, heap in figures(tab, :heap) { expect (heap - rings[row]).abs() < 500 }
}

test "a pause stops the tickets, and a stronger wind evens out the rings" with test_tabs {
  set_time_limit(6m)
  tab = open_paused()
  wait(500ms)
  heaps = figures(tab, :heap)
  wait(2s)
  expect figures(tab, :heap) == heaps

  tab.type("Wind", "60")
  expect wind_is(tab, 60)
  expect figures(tab, :ring).all(ring => 5000 < ring < 16_000)
}

test "the panel says where the player's share comes from, and how the fair works" with test_tabs {
  set_time_limit(6m)
  tab = open_fair()
  expect tab.is_visible("1,438 from the wind")
  tab.click("Play as Puppets")
  expect tab.is_visible("18,501 from Tombola, 7,196 from Ices, 1,438 from the wind")

  tab.click("How it works")
  expect tab.is_visible("You have 5 ribbons.")
  expect tab.has_text(role(:dialog), "Entries close at 0:30. The stall that you're playing then is")
  tab.click("Back to the fair")
  expect not tab.is_visible("You have 5 ribbons.")
}

test "on a phone, the explanation opens at its beginning" with test_tabs {
  set_time_limit(6m)
  tab = open_fair(size: (360, 640))
  tab.click("How it works")
  expect tab.bounding_box(css(".about h2")).y > tab.bounding_box(role(:dialog)).y
}

test "on a touch screen, the longest names and a heap of 100,000 are whole" with test_tabs {
  set_time_limit(6m)
  (width, height) = each((320, 568), (390, 844), (1024, 768))
  tab = open_paused(device: :finger, size: (width, height))
  for control in ["Draw", "Tip all here"] { tab.tap(control) }
  expect own_cell(tab, :heap) == ["100,000"]
  for text in ["100,000", "Toffee Apples", "Hook-a-Duck", "Coconut Shy"] {
    expect not tab.overflows_horizontally(css(".ledger td", text: text))
  }
}

// A heading is widest when the table is sorted by it. A tall window has larger type, and so does a
// touch screen.
test "in any window, by mouse or by touch, all that's in the table is whole" with test_tabs {
  set_time_limit(24m)
  tab = open_paused(device: each(pointers))
  for control in ["Draw", "Tip all here"] { tab.click(control) }
  for (width, height) in windows() + [(1100, 900)] {
    tab.resize(width, height)
    for heading in ["Stall", "Heap", "Ring", "Wins"] {
      tab.click(heading)
      expect column(tab, :heap).size == 12 and column(tab, :heap).has("100,000")
      expect not tab.overflows_horizontally(css(".ledger *:not(.sr-only), aside, html"))
    }
  }
}
