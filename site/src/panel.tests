import test_tabs { wait }
import ./testing/opening { open_fair, open_paused }
import ./testing/readings { figures, wind_is }

test "while the rivals rest, the heaps catch up with their rings" with test_tabs {
  set_time_limit(6m)
  tab = open_fair()
  rings = figures(tab, :ring)
  tab.click("Rivals rest")
  tab.click("Hurry")
  wait(15s)
  expect figures(tab, :ring) == rings
  for row, heap in figures(tab, :heap) { expect (heap - rings[row]).abs() < 500 }
}

test "a pause stops the tickets, and a stronger wind evens out the rings" with test_tabs {
  set_time_limit(6m)
  tab = open_paused()
  wait(500ms)
  heaps = figures(tab, :heap)
  wait(2s)
  expect figures(tab, :heap) == heaps

  tab.type("Wind", "60")
  expect wind_is(tab, 60)
  expect figures(tab, :ring).all(ring => 5000 < ring < 16_000)
}
