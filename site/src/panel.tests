import test_tabs { css, role, wait }
import ./testing/controls { pointers }
import ./testing/opening { open_fair, open_paused, windows }
import ./testing/readings { column, figures, own_cell, wind_is }

test "while the rivals rest, the heaps catch up with their rings" with test_tabs {
  set_time_limit(6m)
  tab = open_fair()
  rings = figures(tab, :ring)
  tab.click("Rivals rest")
  tab.click("Hurry")
  wait(15s)
  expect figures(tab, :ring) == rings
  for row, heap in figures(tab, :heap) { expect (heap - rings[row]).abs() < 500 }
}

test "a pause stops the tickets, and a stronger wind evens out the rings" with test_tabs {
  set_time_limit(6m)
  tab = open_paused()
  wait(500ms)
  heaps = figures(tab, :heap)
  wait(2s)
  expect figures(tab, :heap) == heaps

  tab.type("Wind", "60")
  expect wind_is(tab, 60)
  expect figures(tab, :ring).all(ring => 5000 < ring < 16_000)
}

test "on a phone, the explanation opens at its beginning" with test_tabs {
  set_time_limit(6m)
  tab = open_fair(size: (360, 640))
  tab.click("How it works")
  expect tab.bounding_box(css(".about h2")).y > tab.bounding_box(role(:dialog)).y
}

test "on a touch screen, the longest names and a heap of 100,000 are whole" with test_tabs {
  set_time_limit(6m)
  (width, height) = each((320, 568), (390, 844), (1024, 768))
  tab = open_paused(device: :finger, size: (width, height))
  for control in ["Draw", "Tip all here"] { tab.tap(control) }
  expect own_cell(tab, :heap) == ["100,000"]
  for text in ["100,000", "Toffee Apples", "Hook-a-Duck", "Coconut Shy"] {
    expect not tab.overflows_horizontally(css(".ledger td", text: text))
  }
}

// A heading is widest when the table is sorted by it. A tall window has larger type, and so does a
// touch screen.
test "in any window, by mouse or by touch, all that's in the table is whole" with test_tabs {
  set_time_limit(24m)
  tab = open_paused(device: each(pointers))
  for control in ["Draw", "Tip all here"] { tab.click(control) }
  for (width, height) in windows() + [(1100, 900)] {
    tab.resize(width, height)
    for heading in ["Stall", "Heap", "Ring", "Wins"] {
      tab.click(heading)
      expect column(tab, :heap).size == 12 and column(tab, :heap).has("100,000")
      expect not tab.overflows_horizontally(css(".ledger *:not(.sr-only), aside, html"))
    }
  }
}
