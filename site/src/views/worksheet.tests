import test_tabs { css, open_tab }
import ../clerk { cell, correct, in_precinct }

with test_tabs

test "a click on a precinct shows its sums and its log, and the arrows go on to the next" {
  tab = open_tab("/")
  tab.click(in_precinct(103, ".precinct-number"))
  expect tab.is_visible("Precinct 103 is 14 short")
  expect tab.texts(css(".sidebar dd"))
    == ["666", "9", "1", "510", "1,186", "1,200", "−14", "667", "681", "−14"]
  expect tab.texts(css(".sidebar h3")) == ["Wrong scanner?"]
  tab.press("down")
  tab.press("down")
  expect tab.is_visible("Precinct 105 is incomplete")
  expect tab.texts(css(".sidebar dd"))
    == ["473", "blank", "2", "212", "?", "700", "?", "475", "475", "✓"]
  expect tab.has_text(css("blockquote"), "The spoiled ballot envelope has 13 in it.")
}

test "a worksheet has its own precinct's changes, and no other's" {
  tab = open_tab("/")
  correct(tab, 108, "scanned", "583")
  correct(tab, 105, "spoiled", "13")
  tab.click(cell(108, "issued"))
  expect tab.texts(css(".sidebar dd"))[0] == "538 583"
  expect tab.texts(css(".entry b")) == ["Corrected scanned in 108 from 538 to 583"]
}

test "a blank that's been filled in is struck out beside its correction" {
  tab = open_tab("/")
  correct(tab, 105, "spoiled", "13")
  tab.click(in_precinct(105, ".precinct-number"))
  expect tab.texts(css(".sidebar dd del")) == ["blank"]
  expect tab.texts(css(".sidebar dd .corrected")) == ["13"]
}
