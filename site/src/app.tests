import test_tabs { css, open_tab }

with test_tabs

// These totals were added up by hand from county/mistakes.stet.
test "the verdict adds overs to shorts, and owns up to the blanks" {
  tab = open_tab("/")
  expect tab.texts(css("h1")) == ["814 ballots unexplained"]
  expect tab.texts(css(".deck")) == [
    "408 over and 406 short in 39 precincts, which an ordinary total would pass off as 2. "
      + "So far 244 of 288 balance, and blanks in 5 could hide more.",
  ]
}
