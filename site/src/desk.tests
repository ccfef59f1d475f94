import test_tabs { BrowserTab, css, open_tab }
import ./clerk { cell, correct, enter, give_reason, open_hints, open_mid_work }

with test_tabs

test "the page asks before a reload loses a correction that couldn't be saved" {
  tab = open_tab("/")
  tab.set_storage_full(true)
  correct(tab, 108, "scanned", "583")
  tab.reload()
  expect tab.browser_messages() == ["Leave site?"]
}

test "the page asks before a reload loses a half-written reason" {
  tab = open_tab("/")
  enter(tab, 108, "scanned", "583")
  tab.type("Reason", "Called the inspector, who")
  tab.reload()
  expect tab.browser_messages() == ["Leave site?"]
}

// Everything that the clerk can do to her work, and each point at which she can stop partway.
table Deed    | is_finished: Bool {
  type_figure | false
  paste       | false
  begin_move  | false
  finish_move | true
  correct     | true
  undo        | true
  redo        | true
  set_aside   | true
  start_over  | true
}

fn perform(tab: BrowserTab, deed: Deed) {
  tab.click(cell(102, "scanned"))
  match deed {
    :type_figure => tab.press("8")
    :paste => tab.paste(css("[role=grid]"), "802\n680")
    :begin_move | :finish_move => {
      tab.click("Reassign ballots…")
      tab.type("To precinct", "103")
      tab.press("tab")
      if deed.is_finished { give_reason(tab, "Wrong bin") }
    }
    :correct => correct(tab, 102, "scanned", "802")
    :undo => tab.click("Undo")
    :redo => tab.click("Redo")
    :set_aside => tab.click("Set aside")
    :start_over => for label in ["More", "Start over…", "Erase the journal"] { tab.click(label) }
  }
}

fn warns_of_unsaved_work(tab: BrowserTab) -> Bool {
  tab.count(css("main [role=alert]"), showing: "couldn't be saved") == 1
}

test "the page asks before it's left just when something isn't saved, and says if a save failed" {
  set_time_limit(240s)
  is_full = each(false, true)
  tab = open_mid_work()
  start = tab.stored(:unsent, "canvass") else panic("it was just saved")
  for deed in Deed.all {
    tab.store(:unsent, "canvass", start)
    tab.set_storage_full(is_full)
    perform(tab, deed)
    expect (deed, warns_of_unsaved_work(tab)) == (deed, is_full and deed.is_finished)

    is_saved = tab.stored(:unsent, "canvass") != start
    expect (deed, is_saved) == (deed, deed.is_finished and not is_full)
    asked_before = tab.browser_messages().size
    tab.reload()
    expect (deed, tab.browser_messages().size > asked_before) == (deed, not is_saved)
    tab.set_storage_full(false)
  }
}

test "once there's room, the next change saves the earlier ones too, and the warning goes" {
  tab = open_tab("/")
  tab.set_storage_full(true)
  correct(tab, 108, "scanned", "583")
  expect warns_of_unsaved_work(tab)
  tab.set_storage_full(false)
  correct(tab, 105, "spoiled", "13")
  expect not warns_of_unsaved_work(tab)
  tab.reload()
  expect tab.is_visible("Journal (2)") and tab.browser_messages().is_empty()
}
