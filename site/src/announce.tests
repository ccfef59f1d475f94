import test_tabs { css, wait }
import ./clerk { correct, open_mid_work }

with test_tabs

test "only the latest toast shows, and no earlier one comes back when it goes" {
  set_time_limit(120s)
  tab = open_mid_work()
  expect tab.texts(css(".toasts > *")) == ["Undone: Corrected spoiled in 101 from 5 to 6. ×"]
  expect tab.texts(css(".toasts button")) == ["×"] and not tab.screen().contains("F8")
  tab.click("Dismiss")
  expect tab.texts(css(".toasts > *")).is_empty()
  tab.click("Redo")
  correct(tab, 105, "spoiled", "13")
  wait(4s)
  expect tab.texts(css(".toasts > *")) == ["Corrected spoiled in 105 from blank to 13. ×"]
  wait(2s)
  expect tab.texts(css(".toasts > *")).is_empty()
}
