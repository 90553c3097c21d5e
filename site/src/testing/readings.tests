// How the tests read the page's words and figures.
import test_tabs { BrowserTab, css, role }
import ../village
import ../words

// The player's stall, its place and what it's due.
pub fn standing(tab: BrowserTab) -> List<Text> { tab.texts(css(".yours h2, .place, .due")) }

pub fn is_due(tab: BrowserTab, tickets: Str) -> Bool {
  tab.texts(css(".due")) == ["Due {tickets} tickets in the long run"]
}

pub fn ribbons_left(tab: BrowserTab) -> Text? { tab.attribute(css(".ribbons"), "aria-label") }

// The clock is away while a win is celebrated.
pub fn seconds_on_clock(tab: BrowserTab) -> Int? {
  (minutes, seconds) = (try tab.texts(role(:timer)).first()).cut(':')
  (try minutes.to_int()) * 60 + (try (try seconds).to_int())
}

// What a post's menu says that it has now.
pub fn sign_between(tab: BrowserTab, between: Str) -> Text {
  tab.click("Signpost between {between}")
  checked = tab.texts(css(".post-menu [aria-checked=true] span")).join("")
  tab.press("escape")
  checked
}

// Every sign, by what its post's menu says.
pub fn signs_shown(tab: BrowserTab) -> List<Text> {
  List
    .filled_by(village.path_count, id => words.post(id).replace("Signpost between ", ""))
    .map(between => sign_between(tab, between))
    .filter(sign => sign != "No sign")
    .sorted()
}

// The farm, as helpers.tests has it, in the order that `signs_shown` gives.
pub const farm_as_shown: List<Text> = [
  "Coconut Shy → Tombola", "Fiddlers → Tombola", "Hook-a-Duck → Coconut Shy", "Hot Pies → Fiddlers",
  "Ices → Coconut Shy", "Toffee Apples → Coconut Shy", "Tombola → Hot Pies",
]

pub fn column(tab: BrowserTab, number: Int) -> List<Text> {
  tab.texts(css(".ledger tbody td:nth-child({number})"))
}

pub fn figures(tab: BrowserTab, number: Int) -> List<Int> {
  column(tab, number).map(text => text.replace(",", "").to_int() else panic("not a number"))
}
