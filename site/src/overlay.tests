import test_tabs { BrowserTab, css }
import ./layout { Layout }
import ./village { Stall }
import ./visitor { color_on_green, is_due, is_gold, look, open_paused, point_sign }

// These two stand at the village's edges, with only grass beyond them.
const cider_press: Stall = 6
const puppets: Stall = 7

// How far the dashed ring is from a stall's tent, on the side that faces out of the village. The
// angles span one dash and one gap.
fn dashed_radius(tab: BrowserTab, stall: Stall) -> F64? {
  tent = Layout(1.5).place(stall)
  outward = if tent.x < 0 { -1.0 } else { 1.0 }
  List.filled_by(45, k => 5.0 + F64(k) * 0.2).first_where(radius => {
    [-0.12, -0.06, 0.0, 0.06].any(angle => {
      (across, down) = (radius * angle.cos() * outward, radius * angle.sin())
      color = color_on_green(tab, F64(tent.x) + across, F64(tent.y) + down)
      is_gold(color) and color.g > 200
    })
  })
}

fn has_dashed_ring(tab: BrowserTab, stall: Stall, tickets: Int) -> Bool {
  dashed_radius(tab, stall) is some(radius)
    and (radius - F64(layout.radius_for(tickets))).abs() < 0.3
}

const no_sign_row = "[role=menuitemradio]:nth-of-type(3)"

test "on Untie the ribbon, the dashed rings show what untying would do" with test_tabs {
  set_time_limit(6m)
  is_by_key = each(false, true)
  tab = open_paused(:mouse, 1100, 700)
  point_sign(tab, "Puppets and Tombola", "Puppets → Tombola")
  tab.click("Signpost between Puppets and Tombola")
  tab.hover(css(no_sign_row))
  if is_by_key { tab.press("down") } else { tab.hover("Untie the ribbon") }
  look(tab)
  expect has_dashed_ring(tab, puppets, 27_135) and has_dashed_ring(tab, cider_press, 1438)
  expect tab.texts(css(".tried")) == ["Untie the ribbon"]

  if is_by_key { tab.press("up") } else { tab.hover(css(no_sign_row)) }
  look(tab)
  expect has_dashed_ring(tab, puppets, 12_060) and has_dashed_ring(tab, cider_press, 3285)
  expect tab.texts(css(".tried span")) == ["No sign"]

  tab.click("Untie the ribbon")
  expect is_due(tab, "1,438")
}

test "untying is forecast by the sign from before the ribbon, and not at all if that still stands"
    with test_tabs {
  set_time_limit(6m)
  tab = open_paused(:mouse, 1100, 700)
  for choice in ["Puppets → Tombola", "No sign"] { point_sign(tab, "Puppets and Tombola", choice) }
  expect is_due(tab, "3,285")
  tab.click("Signpost between Puppets and Tombola")
  tab.hover("Untie the ribbon")
  look(tab)
  expect has_dashed_ring(tab, puppets, 27_135) and has_dashed_ring(tab, cider_press, 1438)

  tab.click("Untie the ribbon")
  point_sign(tab, "Puppets and Tombola", "Tombola → Puppets")
  tab.click("Signpost between Puppets and Tombola")
  for row in [css(no_sign_row), "Untie the ribbon"] { tab.hover(row) }
  look(tab)
  expect dashed_radius(tab, puppets) is none and dashed_radius(tab, cider_press) is none
}
