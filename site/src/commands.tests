import test_tabs { css, open_tab, wait }
import ./clerk {
  confirm_start_over, correct, download_rows, enter, from_menu, give_reason, headline,
  journal_download, press_hint, put_save, saved_books, saved_text,
}

with test_tabs

test "the returns download has every precinct, however the table is filtered" {
  tab = open_tab("/")
  correct(tab, 108, "scanned", "580")
  tab.type("Search", "Armory")
  lines = download_rows(tab, "Download the returns").map(cells => cells.join(","))
  expect lines.size == 289 and lines[0].split(',').list().size == 18
  expect lines[5]
    == "105,Alder Creek School,A,01A,incomplete,?,700,473,blank,2,212,475,700,473,blank,2,212,475"
  expect lines[8] == "108,Armory,A,02B,3 short,3,900,580,11,6,300,589,900,538,11,6,300,589"
}

test "the journal download has both sides of a move, and no reason runs as a formula" {
  tab = open_tab("/")
  press_hint(tab, "102", "Review…")
  give_reason(tab, "Wrong bin")
  enter(tab, 102, "scanned", "800")
  give_reason(tab, "=802-2")
  lines = journal_download(tab)
  expect lines.map(line => line.cut(',').0) == ["1", "1", "2"]
  expect lines[0].ends_with("Reassignment,102,Scanned,816,802,Wrong bin")
  expect lines[1].ends_with("Reassignment,103,Scanned,666,680,Wrong bin")
  expect lines[2].ends_with("Correction,102,Scanned,802,800,'=802-2")
}

test "starting over asks first" {
  tab = open_tab("/")
  correct(tab, 108, "scanned", "583")
  from_menu(tab, "Start over…")
  tab.click("Cancel")
  expect headline(tab) == "769 ballots unexplained"
  confirm_start_over(tab)
  expect headline(tab) == "814 ballots unexplained" and tab.is_disabled("Undo")
}

test "undo and redo say just what they did, however far behind the tab is" {
  set_time_limit(120s)
  tab = open_tab("/")
  correct(tab, 108, "scanned", "583")
  correct(tab, 105, "spoiled", "13")
  changes = ["scanned in 108 from 538 to 583", "spoiled in 105 from blank to 13"]

  // The same journal, with none, one and both of its entries standing.
  var saves = List<Text>()
  for _ in 0..3 {
    saves.insert(0, saved_text(tab))
    tab.press("ctrl+z")
  }

  for shown in reverse saves {
    for standing, newest in saves {
      for (keys, verb, step) in [("ctrl+z", "Undone", -1), ("ctrl+shift+z", "Redone", 1)] {
        wait(10s)  // Earlier toasts go away.
        put_save(tab, shown)
        put_save(tab, newest, is_heard: false)
        tab.press(keys)
        left = (standing + step).clamp(0, 2)
        expect saved_books(tab).stack().standing.size == left
        expect tab.texts(css(".toasts")).join("")
          == if left == standing {
            ""
          } else {
            "{verb}: Corrected {changes[min(left, standing)]}. ×"
          }
      }
    }
  }
}
