// Steps and questions that the page's tests share.
import json { Json }
import test_tabs { BrowserTab, css, open_tab }
import ./rules/ledger { Ledger }

pub fn cell(number: Int, figure: Str) -> Text { css("[data-cell='{number}-{figure}']") }

pub fn in_precinct(number: Int, selector: Str) -> Text {
  css("tr:has([data-cell='{number}-issued']) {selector}")
}

pub fn headline(tab: BrowserTab) -> Text { tab.texts(css("h1")).join("") }

pub fn precincts_shown(tab: BrowserTab) -> Text { tab.texts(css(".precinct-number")).join(" ") }

pub fn group_totals(tab: BrowserTab) -> List<Text> { tab.texts(css(".table-group .unexplained")) }

pub fn enter(tab: BrowserTab, number: Int, figure: Str, typed: Str) {
  tab.double_click(cell(number, figure))
  tab.type(css("[role=grid] input"), typed)
  tab.press("enter")
}

pub fn give_reason(tab: BrowserTab, reason: Str) {
  tab.type("Reason", reason)
  tab.click("Record")
}

pub fn correct(tab: BrowserTab, number: Int, figure: Str, typed: Str) {
  enter(tab, number, figure, typed)
  give_reason(tab, "Recounted")
}

pub fn open_hints(tab: BrowserTab) { tab.click(css("[role=tab]", showing: "Hints")) }

// One correction stands and another is undone, so a stray undo or redo would show.
pub fn open_mid_work() -> BrowserTab {
  tab = open_tab("/")
  correct(tab, 108, "scanned", "583")
  correct(tab, 101, "spoiled", "6")
  tab.click("Undo")
  tab
}

pub data Save { books: Ledger }
pub Save is Json { is_saved = true }

pub fn saved_books(tab: BrowserTab) -> Ledger {
  json.decode<Save>(tab.stored(:unsent, "canvass") else panic("nothing has been saved")).books
}
