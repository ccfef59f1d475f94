// Steps and questions that the page's tests share.
import json { Json }
import test_tabs { BrowserTab, css, open_tab }
import ./rules/ledger { Ledger }

pub fn cell(number: Int, figure: Str) -> Text { css("[data-cell='{number}-{figure}']") }

pub fn in_precinct(number: Int, selector: Str) -> Text {
  css("tr:has([data-cell='{number}-issued']) {selector}")
}

pub fn headline(tab: BrowserTab) -> Text { tab.texts(css("h1")).join("") }

pub fn precincts_shown(tab: BrowserTab) -> Text { tab.texts(css(".precinct-number")).join(" ") }

pub fn group_totals(tab: BrowserTab) -> List<Text> { tab.texts(css(".table-group .unexplained")) }

// The grid draws only the rows in view, and even the tallest window doesn't fit them all. So this
// reads both ends, and joins them where they overlap.
pub fn read_through(tab: BrowserTab, read_view: fn() -> List<Text>) -> List<Text> {
  top = read_view()
  tab.scroll_by(css("#returns-grid"), 0.0, 20_000.0)
  bottom = read_view()
  tab.scroll_by(css("#returns-grid"), 0.0, -20_000.0)
  seam = bottom.find(top[top.size - 1]) else panic("the two ends don't overlap")
  top + bottom[seam + 1..]
}

// Each is like "Armory: 45".
pub fn named_totals(tab: BrowserTab) -> List<Text> {
  (names, totals) = (tab.texts(css(".table-group button")), group_totals(tab))
  List.filled_by(names.size, at => "{names[at]}: {totals[at]}")
}

pub fn enter(tab: BrowserTab, number: Int, figure: Str, typed: Str) {
  tab.double_click(cell(number, figure))
  tab.type(css("[role=grid] input"), typed)
  tab.press("enter")
}

pub fn give_reason(tab: BrowserTab, reason: Str) {
  tab.type("Reason", reason)
  tab.click("Record")
}

pub fn correct(tab: BrowserTab, number: Int, figure: Str, typed: Str) {
  enter(tab, number, figure, typed)
  give_reason(tab, "Recounted")
}

pub fn open_hints(tab: BrowserTab) { tab.click(css("[role=tab]", showing: "Hints")) }

// One correction stands and another is undone, so a stray undo or redo would show.
pub fn open_mid_work() -> BrowserTab {
  tab = open_tab("/")
  correct(tab, 108, "scanned", "583")
  correct(tab, 101, "spoiled", "6")
  tab.click("Undo")
  tab
}

pub data Save { books: Ledger }
pub Save is Json { is_saved = true }

pub fn saved_books(tab: BrowserTab) -> Ledger {
  json.decode<Save>(tab.stored(:unsent, "canvass") else panic("nothing has been saved")).books
}
