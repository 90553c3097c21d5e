import test_tabs { BrowserTab, css, role, wait }
import ./helpers { farm }
import ./visitor { open_address, open_fair, point_sign, ribbons_left, standing }

const refusal = "That link doesn't open a fair."

fn is_the_farm_at_its_start(tab: BrowserTab) -> Bool {
  standing(tab) == ["Coconut Shy", "4th", "Due 8,500 tickets in the long run"]
    and tab.is_visible("The wind takes 20%")
    and ribbons_left(tab) == "5 ribbons left"
    and tab.texts(role(:timer)) == ["1:07"]
}

test "a drawing's link opens its fair from the start, whether it's typed, typed again or reloaded"
    with test_tabs {
  set_time_limit(6m)
  link = "/#{farm(4).link()}"
  tab = open_fair()
  for is_typed in [true, true, false] {
    point_sign(tab, "Coconut Shy and Tombola", "Tombola → Coconut Shy")
    wait(1s)
    if is_typed { tab.visit(link) } else { tab.reload() }
    tab.set_gpu_drawing(false)
    wait(250ms)
    expect is_the_farm_at_its_start(tab) and not tab.is_visible(refusal)
  }
}

// address.tests tries every miscopy.
test "an unsound link is refused, and an open fair keeps its ribbon and its clock" with test_tabs {
  set_time_limit(6m)
  link = farm(4).link()
  tab = open_fair()
  wait(2s)
  tab.click("Pause")
  point_sign(tab, "Puppets and Tombola", "Puppets → Tombola")
  for text in ["hello", link[..1], link[..13], "7{link[1..]}", "{link[..13]}b"] {
    expect not tab.is_visible(refusal)
    tab.visit("/#{text}")
    wait(250ms)
    expect tab.texts(css(".toast")).size == 1 and tab.is_visible(refusal)
    expect ribbons_left(tab) == "4 ribbons left" and tab.texts(role(:timer)) == ["1:05"]
    tab.click("Dismiss")
  }
}

test "a fresh page refuses an unsound link, and opens an ordinary fair" with test_tabs {
  set_time_limit(6m)
  tab = open_address("/#{farm(4).link()[..13]}")
  expect tab.is_visible(refusal) and tab.is_visible("The wind takes 15%")
  expect tab.texts(role(:timer)) == ["1:07"] and ribbons_left(tab) == "5 ribbons left"
}
