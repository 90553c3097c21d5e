import test_tabs { css, wait }
import ./testing/opening { open_fair, open_paused }
import ./testing/readings { column, figures }

test "the ledger ranks the stalls by their rings, and both of its columns add up" with test_tabs {
  set_time_limit(6m)
  tab = open_fair()
  expect column(tab, :stall)[..3] == ["Puppets", "Tombola", "Coconut Shy"]
  expect figures(tab, :ring)[..3] == [27_135, 21_766, 14_603]
  expect figures(tab, :heap) != figures(tab, :ring)
  expect figures(tab, :heap).sum() == 100_000 and figures(tab, :ring).sum() == 100_000
  expect tab.is_visible("100,000 in the heaps, and 100,000 in the rings")
}

test "the line under the table counts the tickets that are over their rings" with test_tabs {
  set_time_limit(6m)
  tab = open_paused()
  wait(250ms)
  for wind in ["15", "60"] {
    tab.type("Wind", wind)
    (heaps, rings) = (figures(tab, :heap), figures(tab, :ring))
    gaps = List.filled_by(12, row => (heaps[row] - rings[row]).abs())
    expect tab.texts(css(".out-of-place")) == ["{(gaps.sum() / 2).with_commas()} out of place"]
  }
}

test "the table keeps the order that was chosen for it as the wind changes" with test_tabs {
  set_time_limit(6m)
  tab = open_fair()
  tab.click("Stall")
  for wind in ["100", "1"] {
    tab.type("Wind", wind)
    expect column(tab, :stall)[..3] == ["Candyfloss", "Cider Press", "Coconut Shy"]
  }
}
