import test_tabs { BrowserTab, css, open_tab, role, wait }
import ./helpers { farm }
import ./testing/controls { point_sign }
import ./testing/opening { open_address, open_fair }
import ./testing/readings { ribbons_left, signs_shown, standing, wind_is }

const refusal = "That link doesn't open a fair."

fn is_the_farm_at_its_start(tab: BrowserTab) -> Bool {
  standing(tab) == ["Coconut Shy", "4th", "Due 8,500 tickets in the long run"]
    and wind_is(tab, 20)
    and ribbons_left(tab) == "5 ribbons left"
    and tab.texts(role(:timer)) == ["1:07"]
}

test "a drawing's link opens its fair from the start, whether it's typed, typed again or reloaded"
    with test_tabs {
  set_time_limit(6m)
  link = "/#{farm(4).link()}"
  tab = open_fair()
  for is_typed in [true, true, false] {
    point_sign(tab, "Coconut Shy and Tombola", "Tombola → Coconut Shy")
    wait(1s)
    if is_typed { tab.visit(link) } else { tab.reload() }
    tab.set_gpu_drawing(false)
    wait(250ms)
    expect is_the_farm_at_its_start(tab) and not tab.is_visible(refusal)
  }
}

// address.tests tries every miscopy.
test "an unsound link is refused, and an open fair keeps its ribbon and its clock" with test_tabs {
  set_time_limit(6m)
  link = farm(4).link()
  tab = open_fair()
  wait(2s)
  tab.click("Pause")
  point_sign(tab, "Puppets and Tombola", "Puppets → Tombola")
  for text in ["hello", link[..1], link[..13], "7{link[1..]}", "{link[..13]}b"] {
    expect not tab.is_visible(refusal)
    tab.visit("/#{text}")
    wait(250ms)
    expect tab.texts(css(".toast")).size == 1 and tab.is_visible(refusal)
    expect ribbons_left(tab) == "4 ribbons left" and tab.texts(role(:timer)) == ["1:05"]
    tab.click("Dismiss")
  }
}

test "a fresh page refuses an unsound link, and opens an ordinary fair" with test_tabs {
  set_time_limit(6m)
  tab = open_address("/#{farm(4).link()[..13]}")
  expect tab.is_visible(refusal) and wind_is(tab, 15)
  expect tab.texts(role(:timer)) == ["1:07"] and ribbons_left(tab) == "5 ribbons left"
}

// Copies the link, and gives its path and what follows.
fn copied_link(tab: BrowserTab) -> Text {
  tab.click("Copy link")
  wait(250ms)
  expect tab.is_visible("The link is copied.")
  whole = tab.copied() else panic("nothing was copied")
  (scheme, some(rest)) = whole.cut_text("://") else panic("it isn't a whole address")
  (host, some(path)) = rest.cut('/') else panic("it has no path")
  expect scheme.starts_with("http") and not host.is_empty()
  "/{path}"
}

test "Copy link gives the fair's own address, even after play or a refused link" with test_tabs {
  set_time_limit(6m)
  for address in ["/#7", "/#{farm(4).link()}"] {
    tab = open_address(address)
    expect copied_link(tab) == address

    tab.click("Play as Ices")
    tab.type("Wind", "60")
    tab.visit("/#hello")
    tab.set_clipboard("")
    expect copied_link(tab) == address
    tab.close()
  }
}

test "in a fair that has no address, Copy link gives a number that opens it as it began"
    with test_tabs {
  set_time_limit(6m)
  tab = open_address("/")
  began = (signs_shown(tab), standing(tab))
  tab.click("Play as Ices")
  point_sign(tab, "Puppets and Tombola", "No sign")
  link = copied_link(tab)
  expect link.strip_prefix("/#")?.to_int() is not none

  other = open_address(link)
  expect (signs_shown(other), standing(other)) == began
}

type RefusingCopier {}

RefusingCopier is Copier {
  fn write(self, _text: Str) -> Copier.write { :refused }
}

test "the page says so if the browser won't copy the link"
    with test_tabs, Copier = RefusingCopier {} {
  tab = open_tab("/#7")
  tab.click("Copy link")
  expect tab.is_visible("The link couldn't be copied.")
    and not tab.is_visible("The link is copied.")
}
