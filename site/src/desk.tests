import test_tabs { BrowserTab, css, open_tab }
import ./clerk {
  cell, confirm_start_over, correct, enter, give_reason, headline, open_mid_work, press_hint,
}

with test_tabs

test "the page asks before a reload loses a correction that couldn't be saved" {
  tab = open_tab("/")
  tab.set_storage_full(true)
  correct(tab, 108, "scanned", "583")
  tab.reload()
  expect tab.browser_messages() == ["Leave site?"]
}

test "the page asks before a reload loses a half-written reason" {
  tab = open_tab("/")
  enter(tab, 108, "scanned", "583")
  tab.type("Reason", "Called the inspector, who")
  tab.reload()
  expect tab.browser_messages() == ["Leave site?"]
}

// Everything that the clerk can do to her work, and each point at which she can stop partway.
table Deed    | is_finished: Bool {
  type_figure | false
  paste       | false
  begin_move  | false
  finish_move | true
  correct     | true
  undo        | true
  redo        | true
  set_aside   | true
  start_over  | true
}

fn perform(tab: BrowserTab, deed: Deed) {
  tab.click(cell(102, "scanned"))
  match deed {
    :type_figure => tab.press("8")
    :paste => tab.paste(css("[role=grid]"), "802\n680")
    :begin_move | :finish_move => {
      tab.click("Reassign ballots…")
      tab.type("To precinct", "103")
      tab.press("tab")
      if deed.is_finished { give_reason(tab, "Wrong bin") }
    }
    :correct => correct(tab, 102, "scanned", "802")
    :undo => tab.click("Undo")
    :redo => tab.click("Redo")
    :set_aside => tab.click("Set aside")
    :start_over => confirm_start_over(tab)
  }
}

fn warns_of_unsaved_work(tab: BrowserTab) -> Bool {
  tab.count(css("main [role=alert]"), showing: "couldn't be saved") == 1
}

test "the page asks before it's left just when something isn't saved, and says if a save failed" {
  set_time_limit(240s)
  is_full = each(false, true)
  tab = open_mid_work()
  start = tab.stored(:unsent, "canvass") else panic("it was just saved")
  for deed in Deed.all {
    tab.store(:unsent, "canvass", start)
    tab.set_storage_full(is_full)
    perform(tab, deed)
    expect (deed, warns_of_unsaved_work(tab)) == (deed, is_full and deed.is_finished)

    is_saved = tab.stored(:unsent, "canvass") != start
    expect (deed, is_saved) == (deed, deed.is_finished and not is_full)
    asked_before = tab.browser_messages().size
    tab.reload()
    expect (deed, tab.browser_messages().size > asked_before) == (deed, not is_saved)
    tab.set_storage_full(false)
  }
}

test "once there's room, the next change saves the earlier ones too, and the warning goes" {
  tab = open_tab("/")
  tab.set_storage_full(true)
  correct(tab, 108, "scanned", "583")
  expect warns_of_unsaved_work(tab)
  tab.set_storage_full(false)
  correct(tab, 105, "spoiled", "13")
  expect not warns_of_unsaved_work(tab)
  tab.reload()
  expect tab.is_visible("Journal (2)") and tab.browser_messages().is_empty()
}

const cut_short = `{"books":`

fn open_with_save(text: Str) -> BrowserTab {
  tab = open_tab("/")
  tab.store(:unsent, "canvass", text)
  tab.reload()
  tab
}

// What the warning's download gives, or none if there's no warning.
fn unread_download(tab: BrowserTab) -> Text? {
  if tab.count(css("main [role=alert]"), showing: "couldn't be read") == 0 { return none }
  tab.click("Download the unread save")
  (try tab.downloads().last()).body.utf8()
}

fn discard(tab: BrowserTab, answer: Str = "Discard") {
  tab.click("Discard it")
  tab.click(answer)
}

test "an unread save outlasts a change and a reload, and goes only when the clerk says yes" {
  set_time_limit(120s)
  tab = open_with_save(cut_short)
  correct(tab, 108, "scanned", "583")
  tab.reload()
  work = tab.stored(:unsent, "canvass")
  expect unread_download(tab) == cut_short
  discard(tab, answer: "Cancel")
  expect unread_download(tab) == cut_short
  discard(tab)
  expect unread_download(tab) is none
  tab.reload()
  expect unread_download(tab) is none and headline(tab) == "769 ballots unexplained"
  expect tab.stored(:unsent, "canvass") == work
}

test "an unread save outlasts whatever is done first, even if storage is full" {
  set_time_limit(240s)
  is_full = each(false, true)
  tab = open_tab("/")
  for deed in [Deed.correct, :set_aside, :start_over] {
    text = " “{deed.name}”\r\n{cut_short}\n"
    tab.store(:unsent, "canvass", text)
    tab.reload()
    tab.set_storage_full(is_full)
    perform(tab, deed)
    expect unread_download(tab) == text
    tab.reload()
    expect unread_download(tab) == text
    tab.set_storage_full(false)
  }
}

test "the later of two unread saves is kept, and discarding it doesn't bring back the earlier" {
  set_time_limit(120s)
  tab = open_with_save("earlier")
  correct(tab, 108, "scanned", "583")
  tab.store(:unsent, "canvass", "later")
  other = open_tab("/")
  expect unread_download(tab) == "later" and unread_download(other) == "later"
  discard(tab)
  expect unread_download(tab) is none and unread_download(other) is none
  correct(other, 105, "spoiled", "13")
  tab.reload()
  expect unread_download(tab) is none
}

test "however many saves become unreadable, it's the latest that's offered" {
  set_time_limit(240s)
  tab = open_tab("/")
  for text in "a b c d e f g h i j k a".words() {
    tab.store(:unsent, "canvass", text)
    tab.reload()
    press_hint(tab, "102", "Set aside")
    expect unread_download(tab) == text
  }

  discard(tab)
  expect unread_download(tab) is none and tab.stored_keys(:unsent) == ["canvass"]
}

test "a yes discards no save but the one that was asked about" {
  set_time_limit(120s)
  tab = open_with_save("earlier")
  tab.click("Discard it")
  tab.store(:unsent, "canvass", "later", is_heard: each(true, false))
  tab.click("Discard")
  expect unread_download(tab) == "later"
}

test "discarding leaves new work that this tab hasn't heard of" {
  set_time_limit(120s)
  tab = open_mid_work()
  work = tab.stored(:unsent, "canvass") else panic("it was just saved")
  tab.store(:unsent, "canvass", cut_short)
  tab.store(:unsent, "canvass.unread", cut_short, is_heard: false)
  tab.store(:unsent, "canvass", work, is_heard: false)
  discard(tab)
  expect unread_download(tab) is none and tab.stored(:unsent, "canvass") == work
}

test "discarding leaves new work that there was no room to save" {
  set_time_limit(120s)
  tab = open_with_save(cut_short)
  tab.set_storage_full(true)
  correct(tab, 108, "scanned", "583")
  discard(tab)
  expect unread_download(tab) is none and headline(tab) == "769 ballots unexplained"
  expect warns_of_unsaved_work(tab)
}

test "discarding a save that was damaged under an open tab keeps the work that the tab shows" {
  set_time_limit(120s)
  tab = open_mid_work()
  tab.store(:unsent, "canvass", cut_short)
  expect headline(tab) == "769 ballots unexplained"
  discard(tab)
  tab.reload()
  expect unread_download(tab) is none and headline(tab) == "769 ballots unexplained"
}

test "a tab that slept through the damage warns of it at its next change" {
  set_time_limit(120s)
  tab = open_mid_work()
  tab.store(:unsent, "canvass", cut_short, is_heard: false)
  perform(tab, each(Deed.undo, Deed.start_over))
  expect unread_download(tab) == cut_short
}
