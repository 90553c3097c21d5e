// How the tests read the page's words and figures.
import test_tabs { BrowserTab, css, role }
import ../village
import ../words

pub fn playing(tab: BrowserTab) -> List<Text> { tab.texts(css(".yours h2")) }

// The player's stall, its place and what it's due.
pub fn standing(tab: BrowserTab) -> List<Text> { tab.texts(css(".yours h2, .place, .due")) }

pub fn is_due(tab: BrowserTab, tickets: Str) -> Bool {
  tab.texts(css(".due")) == ["Due {tickets} tickets in the long run"]
}

pub fn ribbons_left(tab: BrowserTab) -> Text? { tab.attribute(css(".ribbons"), "aria-label") }

pub fn wind_is(tab: BrowserTab, percent: Int) -> Bool {
  tab.texts(css(".wind span")) == ["The wind takes {percent}%"]
}

pub fn entry(tab: BrowserTab) -> List<Text> { tab.texts(css(".entry")) }

// The clock is away while a win is celebrated.
pub fn seconds_on_clock(tab: BrowserTab) -> Int? {
  (minutes, seconds) = (try tab.texts(role(:timer)).first()).cut(':')
  (try minutes.to_int()) * 60 + (try (try seconds).to_int())
}

// What a post's menu says that it has now.
pub fn sign_between(tab: BrowserTab, between: Str) -> Text {
  tab.click("Signpost between {between}")
  checked = tab.texts(css(".post-menu [aria-checked=true] span")).join("")
  tab.press("escape")
  checked
}

// Every sign, by what its post's menu says.
pub fn signs_shown(tab: BrowserTab) -> List<Text> {
  List
    .filled_by(village.path_count, id => words.post(id).replace("Signpost between ", ""))
    .map(between => sign_between(tab, between))
    .filter(sign => sign != "No sign")
    .sorted()
}

// The farm, as helpers.tests has it, in the order that `signs_shown` gives.
pub const farm_as_shown: List<Text> = [
  "Coconut Shy → Tombola", "Fiddlers → Tombola", "Hook-a-Duck → Coconut Shy", "Hot Pies → Fiddlers",
  "Ices → Coconut Shy", "Toffee Apples → Coconut Shy", "Tombola → Hot Pies",
]

// The table's columns, from left to right.
pub type Column = stall | heap | ring | wins

fn cells(tab: BrowserTab, rows: Str, which: Column) -> List<Text> {
  tab.texts(css(".ledger tbody {rows} td:nth-child({Int(which) + 1})"))
}

pub fn column(tab: BrowserTab, which: Column) -> List<Text> { cells(tab, "tr", which) }

// What the player's row has in a column.
pub fn own_cell(tab: BrowserTab, which: Column) -> List<Text> { cells(tab, "tr:has(.mine)", which) }

fn number_in(text: Str) -> Int { text.replace(",", "").to_int() else panic("not a number") }

pub fn figures(tab: BrowserTab, which: Column) -> List<Int> {
  column(tab, which).map(text => number_in(text))
}

pub fn figure_of(tab: BrowserTab, name: Str, which: Column) -> Int {
  figures(tab, which)[column(tab, :stall).find(name) else panic("it isn't in the table")]
}

// The wins of each stall that has any.
pub fn wins_shown(tab: BrowserTab) -> List<Text> { column(tab, :wins).filter(wins => wins != "") }

pub fn out_of_place(tab: BrowserTab) -> Int {
  line = tab.texts(css(".out-of-place"))[0]
  number_in(line.strip_suffix(" out of place") else panic("the line says something else"))
}

// Whether the open menu's three figures end at the same place, to within half a pixel.
pub fn are_figures_in_line(tab: BrowserTab) -> Bool {
  ends = tab.bounding_boxes(css(".post-menu b")).map(box => box.x + box.width)
  ends.size == 3 and ends.all(end => (end - ends[0]).abs() < 0.5)
}
