import test_tabs { open_tab }
import ./clerk { correct, enter }

with test_tabs

test "the page asks before a reload loses a correction that couldn't be saved" {
  tab = open_tab("/")
  tab.set_storage_full(true)
  correct(tab, 108, "scanned", "583")
  tab.reload()
  expect tab.browser_messages() == ["Leave site?"]
}

test "the page asks before a reload loses a half-written reason" {
  tab = open_tab("/")
  enter(tab, 108, "scanned", "583")
  tab.type("Reason", "Called the inspector, who")
  tab.reload()
  expect tab.browser_messages() == ["Leave site?"]
}
