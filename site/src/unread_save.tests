import test_tabs { BrowserTab, css, open_tab }
import ./clerk {
  correct, headline, open_mid_work, open_with_save, press_hint, put_save, saved_text,
}
import ./desk { Deed, perform, warns_of_unsaved_work }

with test_tabs

const cut_short = `{"books":`

// What the warning's download gives, or none if there's no warning.
fn unread_download(tab: BrowserTab) -> Text? {
  if tab.count(css("main [role=alert]"), showing: "couldn't be read") == 0 { return none }
  tab.click("Download the unread save")
  (try tab.downloads().last()).body.utf8()
}

fn ask_to_discard(tab: BrowserTab, answer: Str = "Discard") {
  tab.click("Discard it")
  tab.click(answer)
}

test "an unread save outlasts a change and a reload, and goes only when the clerk says yes" {
  set_time_limit(120s)
  tab = open_with_save(cut_short)
  correct(tab, 108, "scanned", "583")
  tab.reload()
  work = saved_text(tab)
  expect unread_download(tab) == cut_short
  ask_to_discard(tab, answer: "Cancel")
  expect unread_download(tab) == cut_short
  ask_to_discard(tab)
  expect unread_download(tab) is none
  tab.reload()
  expect unread_download(tab) is none and headline(tab) == "769 ballots unexplained"
  expect saved_text(tab) == work
}

test "an unread save outlasts whatever is done first, even if storage is full" {
  set_time_limit(240s)
  is_full = each(false, true)
  tab = open_tab("/")
  for deed in [Deed.correct, :set_aside, :start_over] {
    text = " “{deed.name}”\r\n{cut_short}\n"
    put_save(tab, text)
    tab.reload()
    tab.set_storage_full(is_full)
    perform(tab, deed)
    expect unread_download(tab) == text
    tab.reload()
    expect unread_download(tab) == text
    tab.set_storage_full(false)
  }
}

test "the later of two unread saves is kept, and discarding it doesn't bring back the earlier" {
  set_time_limit(120s)
  tab = open_with_save("earlier")
  correct(tab, 108, "scanned", "583")
  put_save(tab, "later")
  other = open_tab("/")
  expect unread_download(tab) == "later" and unread_download(other) == "later"
  ask_to_discard(tab)
  expect unread_download(tab) is none and unread_download(other) is none
  correct(other, 105, "spoiled", "13")
  tab.reload()
  expect unread_download(tab) is none
}

test "however many saves become unreadable, it's the latest that's offered" {
  set_time_limit(240s)
  tab = open_tab("/")
  for text in "a b c d e f g h i j k a".words() {
    put_save(tab, text)
    tab.reload()
    press_hint(tab, "102", "Set aside")
    expect unread_download(tab) == text
  }

  ask_to_discard(tab)
  expect unread_download(tab) is none and tab.stored_keys(:unsent) == ["canvass"]
}

test "a yes discards no save but the one that was asked about" {
  set_time_limit(120s)
  tab = open_with_save("earlier")
  tab.click("Discard it")
  put_save(tab, "later", is_heard: each(true, false))
  tab.click("Discard")
  expect unread_download(tab) == "later"
}

test "discarding leaves new work that this tab hasn't heard of" {
  set_time_limit(120s)
  tab = open_mid_work()
  work = saved_text(tab)
  put_save(tab, cut_short)
  tab.store(:unsent, "canvass.unread", cut_short, is_heard: false)
  put_save(tab, work, is_heard: false)
  ask_to_discard(tab)
  expect unread_download(tab) is none and saved_text(tab) == work
}

test "discarding leaves new work that there was no room to save" {
  set_time_limit(120s)
  tab = open_with_save(cut_short)
  tab.set_storage_full(true)
  correct(tab, 108, "scanned", "583")
  ask_to_discard(tab)
  expect unread_download(tab) is none and headline(tab) == "769 ballots unexplained"
  expect warns_of_unsaved_work(tab)
}

test "discarding a save that was damaged under an open tab keeps the work that the tab shows" {
  set_time_limit(120s)
  tab = open_mid_work()
  put_save(tab, cut_short)
  expect headline(tab) == "769 ballots unexplained"
  ask_to_discard(tab)
  tab.reload()
  expect unread_download(tab) is none and headline(tab) == "769 ballots unexplained"
}

test "a tab that slept through the damage warns of it at its next change" {
  set_time_limit(120s)
  tab = open_mid_work()
  put_save(tab, cut_short, is_heard: false)
  perform(tab, each(Deed.undo, Deed.start_over))
  expect unread_download(tab) == cut_short
}
