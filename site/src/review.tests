import test_tabs { css, open_tab }
import ./clerk { cell, correct, enter, give_reason, headline, in_precinct }
import ./typed_figure
import ./words

with test_tabs

test "a correction changes nothing until it has a reason" {
  tab = open_tab("/")
  enter(tab, 108, "scanned", "583")
  expect tab.texts(css(".preview p")) == ["Precinct 108 45 short → balanced", "Scanned 538 → 583"]
  give_reason(tab, "   ")
  expect tab.is_visible("Every change needs a reason.")
  expect tab.texts(cell(108, "scanned")) == ["538"] and headline(tab) == "814 ballots unexplained"
  tab.click("Checked the scanner tape")
  tab.press("enter")
  expect tab.texts(cell(108, "scanned")) == ["583"] and headline(tab) == "769 ballots unexplained"
  expect tab.is_focused(css("[role=grid]"))
}

test "the figure first reported outlasts a second correction and a reload" {
  tab = open_tab("/")
  correct(tab, 108, "scanned", "580")
  correct(tab, 108, "scanned", "583")
  tab.reload()
  expect tab.texts(cell(108, "scanned")) == ["583"]
  expect tab.texts(in_precinct(108, "del")) == ["538"]
}

test "a canceled correction leaves neither its figure nor its reason" {
  tab = open_tab("/")
  enter(tab, 108, "scanned", "583")
  tab.type("Reason", "Half a thou")
  tab.press("escape")
  expect tab.texts(cell(108, "scanned")) == ["538"]
  enter(tab, 101, "unused", "400")
  expect tab.value("Reason") == ""
}

test "what isn't a count, or isn't a change, isn't proposed" {
  tab = open_tab("/")
  for typed in ["-3", "5.5", "5,5", "many", "blanks", "blank5", "1000000", "538"] {
    enter(tab, 108, "scanned", typed)
    expect not tab.is_visible("Record")
    tab.press("escape")
  }

  enter(tab, 108, "scanned", "0")
  expect tab.is_visible("Record")
}

test "a count can be typed as it's shown, with a comma" {
  tab = open_tab("/")
  correct(tab, 101, "issued", "1,150")
  expect tab.texts(cell(101, "issued")) == ["1,150"]
}

test "a cleared figure is a blank, and a typed 0 is a zero" {
  tab = open_tab("/")
  tab.click(cell(101, "spoiled"))
  tab.press("delete")
  give_reason(tab, "Illegible")
  expect tab.texts(cell(101, "spoiled")) == ["blank"] and headline(tab) == "814 ballots unexplained"
  correct(tab, 101, "spoiled", "0")
  expect headline(tab) == "819 ballots unexplained"
}

test "a paste is one change, with one reason" {
  tab = open_tab("/")
  tab.click(cell(102, "scanned"))
  tab.paste(css("[role=grid]"), "802\n680")
  expect tab.texts(css(".revision")) == ["Scanned 816 → 802", "Scanned 666 → 680"]
  give_reason(tab, "Recounted")
  expect headline(tab) == "786 ballots unexplained"
}

test "two tabs keep each other's work, and can't both correct one figure" {
  set_time_limit(120s)
  (first, second) = (open_tab("/"), open_tab("/"))
  enter(first, 102, "scanned", "802")
  correct(second, 103, "scanned", "680")
  give_reason(first, "Recounted")
  expect headline(second) == "786 ballots unexplained"

  enter(first, 108, "scanned", "500")
  correct(second, 108, "scanned", "583")
  expect first.has_text(css("dialog"), "another tab") and first.is_disabled("Record")
}

test "a paste can have commas, and isn't announced as a change if it's canceled" {
  tab = open_tab("/")
  tab.click(cell(102, "issued"))
  tab.paste(css("[role=grid]"), "1,300\t866")
  expect tab.texts(css(".revision")) == ["Issued 1,250 → 1,300", "Scanned 816 → 866"]
  tab.click("Cancel")
  expect tab.texts(css(".grid-news")).join("") == ""
  tab.paste(css("[role=grid]"), "1,30")
  expect tab.has_text(css(".grid-news"), "Nothing was changed.")
}

test "an edit that's interrupted by a click elsewhere still asks for its reason" {
  tab = open_tab("/")
  tab.click(cell(102, "scanned"))
  tab.press("8")
  tab.click("Review…")
  expect tab.texts(css(".revision")) == ["Scanned 816 → 8"] and tab.value("Reason") == ""
}

test "a reason that can't be seen is no reason" {
  tab = open_tab("/")
  enter(tab, 108, "scanned", "583")
  give_reason(tab, "\u{200e}")
  expect headline(tab) == "814 ballots unexplained"
    and tab.is_visible("Every change needs a reason.")
}

test "the form says so if another tab corrected the figure while it was being typed" {
  set_time_limit(120s)
  (first, second) = (open_tab("/"), open_tab("/"))
  first.click(cell(108, "scanned"))
  first.press("5")
  correct(second, 108, "scanned", "583")
  first.press("enter")
  expect first.has_text(css("dialog"), "another tab") and first.is_disabled("Record")
}

test "typing Blank over a figure erases it, and pasting the word “blanks” is refused" {
  tab = open_tab("/")
  tab.click(cell(108, "scanned"))
  for key in ["shift+b", "l", "a", "n", "k"] { tab.press(key) }
  expect tab.value(css("[role=grid] input")) == "Blank"
  tab.press("enter")
  give_reason(tab, "Illegible")
  expect headline(tab) == "769 ballots unexplained" and tab.has_text(css(".deck"), "blanks in 6 ")
  tab.paste(css("[role=grid]"), "blanks")
  expect tab.has_text(css(".grid-news"), "Nothing was changed.") and not tab.is_visible("Record")
}

test "a blank can be typed or pasted in any letter case, however the edit ends" {
  set_time_limit(120s)
  tab = open_tab("/")
  for word in ["", "blank", "BLANK", " bLaNk "] {
    for ending in ["enter", "tab", "another cell", "outside the grid", "paste"] {
      tab.double_click(cell(108, "scanned"))
      tab.type(css("[role=grid] input"), word)
      match ending {
        "another cell" => tab.click(cell(107, "issued"))
        "outside the grid" => tab.focus("Search")
        "paste" => {
          tab.press("escape")
          tab.paste(css("[role=grid]"), "{word}\r\n")
        }
        else => tab.press(ending)
      }

      expect (word, ending, tab.texts(css(".revision"))) == (word, ending, ["Scanned 538 → blank"])
      tab.click("Cancel")
    }

    tab.click(cell(102, "issued"))
    tab.paste(css("[role=grid]"), "{word}\n1,300\n{word}\n")
    expect tab.texts(css(".revision"))
      == ["Issued 1,250 → blank", "Issued 1,200 → 1,300", "Issued 1,000 → blank"]
    tab.click("Cancel")
  }
}

test "a file's figure is read just as the grid reads a typed one" {
  set_time_limit(120s)
  tab = open_tab("/")
  for text in ["+5", "-0", "007", "5.0", "1e3", "1 000", "1,00", "999,999", "1,000,000", "Blank"] {
    enter(tab, 108, "scanned", text)
    expected = typed_figure.parse(text).map(it => "Scanned 538 → {words.count(it.count)}")
    expect (text, tab.texts(css(".revision")).join("")) == (text, expected else "")
    tab.press("escape")
  }
}
