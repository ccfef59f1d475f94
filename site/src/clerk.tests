// Steps and questions that the page's tests share.
import csv
import json { Json }
import test_tabs { BrowserTab, TestFile, css, open_tab }
import ./rules/ledger { Ledger }

pub fn cell(number: Int, figure: Str) -> Text { css("[data-cell='{number}-{figure}']") }

pub fn in_precinct(number: Int, selector: Str) -> Text {
  css("tr:has([data-cell='{number}-issued']) {selector}")
}

pub fn headline(tab: BrowserTab) -> Text { tab.texts(css("h1")).join("") }

pub fn precincts_shown(tab: BrowserTab) -> Text { tab.texts(css(".precinct-number")).join(" ") }

pub fn group_totals(tab: BrowserTab) -> List<Text> { tab.texts(css(".table-group .unexplained")) }

// The grid draws only the rows in view, and even the tallest window doesn't fit them all. So this
// reads both ends, and joins them where they overlap.
pub fn read_through(tab: BrowserTab, read_view: fn() -> List<Text>) -> List<Text> {
  top = read_view()
  tab.scroll_by(css("#returns-grid"), 0.0, 20_000.0)
  bottom = read_view()
  tab.scroll_by(css("#returns-grid"), 0.0, -20_000.0)
  seam = bottom.find(top[top.size - 1]) else panic("the two ends don't overlap")
  top + bottom[seam + 1..]
}

// Each is like "Armory: 45".
pub fn named_totals(tab: BrowserTab) -> List<Text> {
  (names, totals) = (tab.texts(css(".table-group button")), group_totals(tab))
  List.filled_by(names.size, at => "{names[at]}: {totals[at]}")
}

pub fn enter(tab: BrowserTab, number: Int, figure: Str, typed: Str) {
  tab.double_click(cell(number, figure))
  tab.type(css("[role=grid] input"), typed)
  tab.press("enter")
}

pub fn give_reason(tab: BrowserTab, reason: Str) {
  tab.type("Reason", reason)
  tab.click("Record")
}

pub fn correct(tab: BrowserTab, number: Int, figure: Str, typed: Str) {
  enter(tab, number, figure, typed)
  give_reason(tab, "Recounted")
}

pub fn sort_by(tab: BrowserTab, column: Str) { tab.click(css("th button", showing: column)) }

pub fn fold(tab: BrowserTab, group: Str) { tab.click(css(".table-group button", text: group)) }

pub fn tick_filter(tab: BrowserTab, column: Str, option: Str) {
  tab.click("Filter by {column}")
  tab.click(css(".filters label", showing: option))
  tab.press("escape")
}

pub fn open_hints(tab: BrowserTab) { tab.click(css("[role=tab]", showing: "Hints")) }

pub fn open_journal(tab: BrowserTab) { tab.click(css("[role=tab]", showing: "Journal")) }

pub fn hint_button(precinct: Str, label: Str) -> Text {
  css("[data-hint='{precinct}'] button", text: label)
}

pub fn press_hint(tab: BrowserTab, precinct: Str, label: Str) {
  tab.click(hint_button(precinct, label))
}

pub fn accept_hint(tab: BrowserTab, precinct: Str) {
  press_hint(tab, precinct, "Review…")
  tab.click("Record")
}

pub fn from_menu(tab: BrowserTab, command: Str) {
  tab.click("More")
  tab.click(command)
}

pub fn confirm_start_over(tab: BrowserTab) {
  from_menu(tab, "Start over…")
  tab.click("Erase the journal")
}

pub fn download(tab: BrowserTab, command: Str) -> TestFile {
  earlier = tab.downloads().size
  from_menu(tab, command)
  tab.downloads()[earlier]
}

// The file's rows, whichever of their cells the writer chose to quote.
pub fn download_rows(tab: BrowserTab, command: Str) -> List<List<Text>> {
  csv.rows(download(tab, command).text(), ',')
}

// The rows below its headings, with each time cut to the minute.
pub fn journal_download(tab: BrowserTab) -> List<Text> {
  rows = download_rows(tab, "Download the journal")
  expect rows[0].join(",") == "Entry,Time,Kind,Precinct,Figure,From,To,Reason"
  rows[1..].map(cells => "{cells[0]},{cells[1].first_bytes(16)},{cells[2..].join(",")}")
}

pub const canvass_command = "New canvass from a file…"
pub const update_command = "Update from a file…"

pub fn choose_file(tab: BrowserTab, contents: [u8]) {
  tab.add_file("pike.csv", "text/csv", contents)
  tab.type(css("input[type=file]"), "pike.csv")
}

// Opens one of those two dialogs, and gives it a file.
pub fn offer(tab: BrowserTab, command: Str, contents: [u8]) {
  from_menu(tab, command)
  choose_file(tab, contents)
}

pub fn begin_canvass(tab: BrowserTab, name: Str, contents: [u8]) {
  offer(tab, canvass_command, contents)
  tab.type("County's name", name)
  tab.click("Erase the journal and begin")
}

// One correction stands and another is undone, so a stray undo or redo would show.
pub fn open_mid_work() -> BrowserTab {
  tab = open_tab("/")
  correct(tab, 108, "scanned", "583")
  correct(tab, 101, "spoiled", "6")
  tab.click("Undo")
  tab
}

pub data Save { books: Ledger }
pub Save is Json { is_saved = true }

pub fn saved_text(tab: BrowserTab) -> Text {
  tab.stored(:unsent, "canvass") else panic("nothing has been saved")
}

pub fn saved_books(tab: BrowserTab) -> Ledger { json.decode<Save>(saved_text(tab)).books }

// Writes the save as another tab would. A tab that doesn't hear of it has slept through the change.
pub fn put_save(tab: BrowserTab, text: Str, is_heard: Bool = true) {
  tab.store(:unsent, "canvass", text, is_heard: is_heard)
}

pub fn open_with_save(text: Str) -> BrowserTab {
  tab = open_tab("/")
  put_save(tab, text)
  tab.reload()
  tab
}

// Oldest first.
pub fn journal_lines(tab: BrowserTab) -> List<Text> {
  open_journal(tab)
  tab.texts(css(".entry")).reversed()
}
