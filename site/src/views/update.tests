import test_tabs { BrowserTab, css, open_tab }
import ../clerk {
  accept_hint, begin_canvass, cell, choose_file, confirm_start_over, correct, download,
  download_rows, from_menu, give_reason, headline, journal_download, offer, open_journal,
  precincts_shown, put_save, saved_books, saved_text, update_command,
}
import ../pike { open_pike, pike_csv }
import ../rules/figures { Figure }

with test_tabs

const amended = "precinct,UNUSED,Scanned\n007,blank,347\n10,290,"

fn news_shown(tab: BrowserTab) -> List<Text> { tab.texts(css(".news tbody tr:has(b)")) }

fn forecast(tab: BrowserTab) -> Text { tab.texts(css(".forecast h3")).join("") }

fn expect_nothing_new(tab: BrowserTab, text: Str) {
  offer(tab, update_command, text)
  expect tab.is_visible("Nothing new in this file") and tab.is_disabled("Record")
  tab.click("Cancel")
}

fn journal_news(tab: BrowserTab) -> List<Text> {
  open_journal(tab)
  tab.texts(css(".entry li"))
}

test "late returns fill in their blanks, and mistakes that are sent again stay corrected" {
  set_time_limit(120s)
  tab = open_pike()
  for precinct in ["9", "007"] { accept_hint(tab, precinct) }
  expect headline(tab) == "1 precinct incomplete"
  late = pike_csv.replace("500,,,,,", "500,300,3,2,190,302")
  offer(tab, update_command, late)
  expect news_shown(tab).size == 5 and news_shown(tab).all(it => it.ends_with(" Taken"))
  expect forecast(tab) == "5 ballots unexplained" and not tab.screen().contains("377")
  tab.click("Record")
  expect tab.is_visible("Every change needs a reason.")
  give_reason(tab, "Came in late")
  expect headline(tab) == "5 ballots unexplained"
  expect tab.texts(css("tr:has([data-cell='Ward 3-A-issued']) del")) == List.filled(5, "blank")
  tab.type("Show", "Corrected")
  expect precincts_shown(tab) == "007 9 10"
  expect tab.texts(css("[data-cell$='-scanned']")) == ["345", "600", "500"]

  rows = download_rows(tab, "Download the journal").filter(cells => cells[0] == "3")
  expect rows.size == 5
    and rows[0][2..].join(",") == "Update,Ward 3-A,Scanned,blank,300,Came in late"
  expect not saved_text(tab).contains("377")

  expect_nothing_new(tab, late)
  expect saved_books(tab).journal.size == 3
  tab.click("Undo")
  expect headline(tab) == "1 precinct incomplete"
  tab.click("Redo")
  expect headline(tab) == "5 ballots unexplained"

  confirm_start_over(tab)
  expect headline(tab) == "33 ballots unexplained" and saved_books(tab).journal.is_empty()
}

test "a conflict shows all three values, and waits for her choice" {
  set_time_limit(120s)
  tab = open_pike()
  accept_hint(tab, "007")
  offer(tab, update_command, amended)
  shown = news_shown(tab)
  expect shown
    == ["007 Scanned 354 345 347 Keep mine Take the file's", "10 Unused 296 296 290 Taken"]
  tab.type("Reason", "Amended")
  tab.press("enter")
  expect tab.count(css(".news :checked")) == 0 and tab.is_disabled("Record")
  expect headline(tab) == "24 ballots unexplained"
  tab.click("Take the file's")
  expect forecast(tab) == "32 ballots unexplained"
  tab.click("Keep mine")
  expect forecast(tab) == "30 ballots unexplained"
  tab.click("Record")
  tab.reload()
  expect headline(tab) == "30 ballots unexplained"
  expect journal_news(tab) == [
    "unused in 10 from 296 to 290",
    "scanned in 007: 354 last received, 345 mine, 347 the file's. Chose “Keep mine”",
  ]

  tab.click(cell(10, "issued"))
  expect tab.texts(css(".entry :is(b, li, .standfirst)"))
    == ["Updated from pike.csv, with news of 2 figures", "unused in 10 from 296 to 290", "Amended"]
  expect_nothing_new(tab, amended)
  tab.click("Undo")
  expect headline(tab) == "24 ballots unexplained"
  offer(tab, update_command, amended)
  expect news_shown(tab) == shown and tab.is_disabled("Record")
}

test "a file that agrees with her is recorded, and its figure is then no longer her own" {
  set_time_limit(120s)
  tab = open_pike()
  accept_hint(tab, "007")
  offer(tab, update_command, "Precinct,Scanned\n007,345")
  expect news_shown(tab) == ["007 Scanned 354 345 345 Taken"]
  give_reason(tab, "Amended")
  expect journal_news(tab) == ["scanned in 007: 354 last received, 345 both mine and the file's"]
  expect saved_books(tab).journal.size == 2 and headline(tab) == "24 ballots unexplained"
  tab.type("Show", "Corrected")
  expect tab.is_visible("Showing 0 of 4 precincts.")
  offer(tab, update_command, "Precinct,Scanned\n007,354")
  give_reason(tab, "Amended again")
  expect headline(tab) == "33 ballots unexplained"

  offer(tab, update_command, amended)
  choose_file(tab, "Precinct,Scanned\n7,354")
  expect tab.texts(css(".problem")) == ["Row 2, Precinct: This precinct isn't in the county."]
  expect tab.is_disabled("Record")
}

test "a choice lapses if another tab changes that figure, and no update outlives its canvass" {
  set_time_limit(120s)
  (first, second) = (open_pike(), open_tab("/"))
  correct(first, 10, "unused", "295")
  offer(first, update_command, amended)
  first.click("Take the file's")
  correct(second, 9, "unused", "391")
  expect first.is_enabled("Record")
  correct(second, 10, "unused", "294")
  expect news_shown(first)[0].starts_with("10 Unused 296 294 290")
  expect first.is_disabled("Record") and not first.is_checked("Take the file's")
  begin_canvass(second, "Small County", pike_csv.lines()[..2].join("\n"))
  expect first.has_text(css("dialog"), "can't be recorded") and not first.is_visible("Record")
}

test "an update doesn't overwrite a correction that its tab slept through" {
  set_time_limit(120s)
  tab = open_pike()
  correct(tab, 10, "unused", "295")
  corrected = saved_text(tab)
  tab.click("Undo")
  offer(tab, update_command, amended)
  put_save(tab, corrected, is_heard: false)
  give_reason(tab, "Amended")
  expect saved_text(tab) == corrected and tab.has_text(css("dialog"), "another tab")
  tab.click("Keep mine")
  tab.click("Record")
  expect tab.texts(cell(10, "unused")) == ["295"] and tab.is_visible("Journal (2)")
}

test "a conflict's values and choices are all in view, on a desktop, a tablet or a phone" {
  set_time_limit(120s)
  tab = open_pike()
  correct(tab, 10, "provisional", "888,888")
  offer(tab, update_command, "Precinct,Provisional\n10,999999")
  tab.click("Keep mine")
  for width in [1280, 800, 390] {
    tab.resize(width, 800)
    expect (width, tab.overflows_horizontally(css(".news, .news td"))) == (width, false)
    expect tab.is_visible("After this update")
  }
}

test "each of the three values is labeled wherever the table has no headings" {
  set_time_limit(120s)
  tab = open_tab("/")
  correct(tab, 108, "scanned", "583")
  tab.resize(390, 800)
  offer(tab, update_command, "Precinct,Scanned\n108,585")
  for width in [390, 768] {
    tab.resize(width, 800)
    expect news_shown(tab)
      == ["108 Scanned Last received 538 Mine 583 The file's 585 Keep mine Take the file's"]
  }

  tab.resize(769, 800)
  expect news_shown(tab) == ["108 Scanned 538 583 585 Keep mine Take the file's"]
  expect tab.texts(css(".news th"))[2..5] == ["Last received", "Mine", "The file's"]
}

fn columns_missed(tab: BrowserTab) -> List<Text> {
  tab.texts(css("dialog p", showing: "no column"))
}

test "an update names the figures that its file has no column for, news or no news" {
  set_time_limit(120s)
  tab = open_tab("/")
  offer(tab, update_command, "Precinct,Scanned,Check ins\n108,538,600")
  expect tab.is_visible("Nothing new in this file") and not tab.screen().contains("Check ins")
  expect columns_missed(tab)
    == ["This file has no column headed Issued, Spoiled, Provisional, Unused or Check-ins."]

  choose_file(tab, "Precinct,Scanned,Check-ins\n108,538,600")
  expect columns_missed(tab)
    == ["This file has no column headed Issued, Spoiled, Provisional or Unused."]
  expect news_shown(tab).size == 1 and forecast(tab) == "825 ballots unexplained"

  choose_file(tab, "Precinct,Scanned\n108,x")
  expect tab.count(css(".problem")) == 1 and columns_missed(tab).is_empty()

  tab.click("Cancel")
  offer(tab, update_command, download(tab, "Download the returns").text())
  expect tab.is_visible("Nothing new in this file") and columns_missed(tab).is_empty()
}

test "whichever headings are misspelled, each amended figure is either news or named as missing" {
  set_time_limit(240s)
  tab = open_pike()
  from_menu(tab, update_command)
  labels = Figure.all.map(figure => Text(figure.label))

  // Each bit says whether one figure's heading is right. The file has them in reverse order.
  for bits in 1..64 {
    right = Figure.all.filter(it => (bits >> Int(it)) % 2 == 1).map(it => Text(it.label))
    headings =
      labels.reversed().map(label => if right.has(label) { label } else { "{label} (amended)" })
    choose_file(tab, "Precinct,{headings.join(",")}\n9,7,7,7,7,7,7")
    expect news_shown(tab).map(row => Text(row.words().list()[1])) == right

    sentence = columns_missed(tab).join("").replace(" or ", ", ")
    missing = labels.filter(label => not right.has(label))
    expect sentence
      == if missing.is_empty() {
        ""
      } else {
        "This file has no column headed {missing.join(", ")}."
      }

    expect not tab.has_text(css("dialog"), "(amended)")
  }
}

test "a column isn't missing just because its cells are empty" {
  set_time_limit(120s)
  tab = open_tab("/")
  offer(tab, update_command, "Precinct,Unused\n108,")
  expect tab.is_visible("Nothing new in this file")
  expect columns_missed(tab)
    == ["This file has no column headed Issued, Scanned, Spoiled, Provisional or Check-ins."]
}

test "a figure that she made blank is her own, and she can keep it blank" {
  set_time_limit(120s)
  tab = open_tab("/")
  correct(tab, 108, "scanned", "blank")
  expect headline(tab) == "769 ballots unexplained"
  offer(tab, update_command, "Precinct,Scanned\n108,583")
  expect news_shown(tab) == ["108 Scanned 538 blank 583 Keep mine Take the file's"]
  expect tab.is_visible("1 conflict needs your choice, on which the verdict depends.")
  tab.click("Keep mine")
  give_reason(tab, "The tape is torn")
  expect headline(tab) == "769 ballots unexplained"
  expect journal_news(tab)
    == ["scanned in 108: 538 last received, blank mine, 583 the file's. Chose “Keep mine”"]
  expect journal_download(tab) == ["1,2027-03-01T09:00,Correction,108,Scanned,538,blank,Recounted"]
}
