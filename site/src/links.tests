import test_tabs { BrowserTab, css, open_blank_tab, open_tab, role, wait }
import ./copier { Copier }
import ./helpers { farm }
import ./testing/controls { draw_farm_as_coconut_shy, point_sign }
import ./testing/opening { open_address, open_fair }
import ./testing/readings {
  column, farm_as_shown, is_due, playing, ribbons_left, signs_shown, standing, wind_is,
}

const refusal = "That link doesn't open a fair."

// ## Opening a fair by its address

// Changing only the end of an address doesn't load a page again.
test "a number that's typed into the address of an open fair opens that fair" with test_tabs {
  set_time_limit(6m)
  tab = open_fair(number: 6)
  expect playing(tab) == ["Tombola"]

  tab.visit("/#7")
  wait(250ms)
  expect tab.texts(css(".yours h2, .due")) == ["Cider Press", "Due 1,438 tickets in the long run"]
}

test "a number that's too long for an Int always opens the same fair" with test_tabs {
  tab = open_blank_tab()
  tab.visit("/#12345678901234567890")
  rings = column(tab, :ring)
  tab.reload()
  expect rings.size == 12 and column(tab, :ring) == rings
}

fn is_the_farm_at_its_start(tab: BrowserTab) -> Bool {
  standing(tab) == ["Coconut Shy", "4th", "Due 8,500 tickets in the long run"]
    and wind_is(tab, 20)
    and ribbons_left(tab) == "5 ribbons left"
    and tab.texts(role(:timer)) == ["1:07"]
}

test "a drawing's link opens its fair from the start, whether it's typed, typed again or reloaded"
    with test_tabs {
  set_time_limit(6m)
  link = "/#{farm(4).link()}"
  tab = open_fair()
  for is_typed in [true, true, false] {
    point_sign(tab, "Coconut Shy and Tombola", "Tombola → Coconut Shy")
    wait(1s)
    if is_typed { tab.visit(link) } else { tab.reload() }
    tab.set_gpu_drawing(false)
    wait(250ms)
    expect is_the_farm_at_its_start(tab) and not tab.is_visible(refusal)
  }
}

test "a fair that's drawn at either end opens from its link" with test_tabs {
  set_time_limit(12m)
  for wind in [1, 100] {
    author = open_fair()
    draw_farm_as_coconut_shy(author, wind: wind)
    drawn = standing(author)
    author.click("Open the fair")
    visitor = open_address(author.address())
    expect wind_is(visitor, wind) and standing(visitor) == drawn
    expect signs_shown(visitor) == signs_shown(author)
    author.close()
    visitor.close()
  }
}

// The wind once went only from 5% to 60%, so the last of these is spelled in the newer way.
test "the farm has the same link as ever, at each end of the old winds and just past them"
    with test_tabs {
  set_time_limit(6m)
  (link, wind, place, due) = each(
    ("/#mzdznwrvqqbgdb", 5, "4th", "2,655"),
    ("/#hgrggfnfrwntsz", 60, "2nd", "13,200"),
    ("/#pbfznwrvqqbgdb", 61, "2nd", "13,171"),
  )
  visitor = open_address(link)
  expect standing(visitor) == ["Coconut Shy", place, "Due {due} tickets in the long run"]
  expect wind_is(visitor, wind) and signs_shown(visitor) == farm_as_shown
  visitor.close()

  author = open_fair()
  draw_farm_as_coconut_shy(author, wind: wind)
  author.click("Open the fair")
  expect author.address() == link
}

// ## Links that are refused

// address.tests tries every miscopy.
test "an unsound link is refused, and an open fair keeps its ribbon and its clock" with test_tabs {
  set_time_limit(6m)
  link = farm(4).link()
  tab = open_fair()
  wait(2s)
  tab.click("Pause")
  point_sign(tab, "Puppets and Tombola", "Puppets → Tombola")
  for text in ["hello", link[..1], link[..13], "7{link[1..]}", "{link[..13]}b"] {
    expect not tab.is_visible(refusal)
    tab.visit("/#{text}")
    wait(250ms)
    expect tab.texts(css(".toast")).size == 1 and tab.is_visible(refusal)
    expect ribbons_left(tab) == "4 ribbons left" and tab.texts(role(:timer)) == ["1:05"]
    tab.click("Dismiss")
  }
}

test "a fresh page refuses an unsound link, and opens an ordinary fair" with test_tabs {
  set_time_limit(6m)
  tab = open_address("/#{farm(4).link()[..13]}")
  expect tab.is_visible(refusal) and wind_is(tab, 15)
  expect tab.texts(role(:timer)) == ["1:07"] and ribbons_left(tab) == "5 ribbons left"
}

test "a link in capitals is refused, and zeros before a number make no difference" with test_tabs {
  set_time_limit(6m)
  tab = open_address("/#007")
  expect playing(tab) == ["Cider Press"] and is_due(tab, "1,438")
  expect copied_link(tab) == "/#7"

  tab.visit("/#DQXXGGFKVKCRFH")
  wait(250ms)
  expect tab.is_visible(refusal) and playing(tab) == ["Cider Press"]
}

// ## Copy link

// Copies the link, and gives its path and what follows.
fn copied_link(tab: BrowserTab) -> Text {
  tab.click("Copy link")
  wait(250ms)
  expect tab.is_visible("The link is copied.")
  whole = tab.copied() else panic("nothing was copied")
  (scheme, some(rest)) = whole.cut_text("://") else panic("it isn't a whole address")
  (host, some(path)) = rest.cut('/') else panic("it has no path")
  expect scheme.starts_with("http") and not host.is_empty()
  "/{path}"
}

test "Copy link gives the fair's own address, even after play or a refused link" with test_tabs {
  set_time_limit(6m)
  for address in ["/#7", "/#{farm(4).link()}"] {
    tab = open_address(address)
    expect copied_link(tab) == address

    tab.click("Play as Ices")
    tab.type("Wind", "60")
    tab.visit("/#hello")
    tab.set_clipboard("")
    expect copied_link(tab) == address
    tab.close()
  }
}

test "in a fair that has no address, Copy link gives a number that opens it as it began"
    with test_tabs {
  set_time_limit(6m)
  tab = open_address("/")
  began = (signs_shown(tab), standing(tab))
  tab.click("Play as Ices")
  point_sign(tab, "Puppets and Tombola", "No sign")
  link = copied_link(tab)
  expect link.strip_prefix("/#")?.to_int() is not none

  other = open_address(link)
  expect (signs_shown(other), standing(other)) == began
}

test "Copy link gives a drawn fair's link, and Back opens the fair that it replaced"
    with test_tabs {
  set_time_limit(6m)
  tab = open_fair()
  draw_farm_as_coconut_shy(tab)
  tab.click("Open the fair")
  tab.click("Copy link")
  expect tab.copied() is some(link) and link.ends_with("/#{farm(4).link()}")

  tab.back()
  tab.set_gpu_drawing(false)
  wait(250ms)
  expect tab.address() == "/#7" and is_due(tab, "1,438")
}

type RefusingCopier {}

RefusingCopier is Copier {
  fn write(self, _text: Str) -> Copier.write { :refused }
}

test "the page says so if the browser won't copy the link"
    with test_tabs, Copier = RefusingCopier {} {
  tab = open_tab("/#7")
  tab.click("Copy link")
  expect tab.is_visible("The link couldn't be copied.")
    and not tab.is_visible("The link is copied.")
}
