import test_tabs { BrowserTab, css, open_tab, wait }
import ../clerk {
  accept_hint, begin_canvass, canvass_command, cell, choose_file, confirm_start_over, correct,
  download, enter, fold, from_menu, headline, hint_button, in_precinct, named_totals, offer,
  open_hints, press_hint, put_save, saved_books, saved_text, tick_filter,
}
import ../pike { heading_row, numbered_csv, open_pike, pike_csv }

with test_tabs

const yes = "Erase the journal and begin"

test "her county takes Larkin's place, after a reload and in another tab" {
  set_time_limit(120s)
  (first, second) = (open_tab("/"), open_tab("/"))
  begin_canvass(first, " Pike County ", "{each("", "\u{feff}")}{pike_csv}")
  first.reload()
  for tab in [first, second] {
    expect headline(tab) == "33 ballots unexplained"
    expect tab.has_text(css(".deck"), "21 over and 12 short")
      and tab.has_text(css(".deck"), "blanks in 1 ")
    expect named_totals(tab) == ["Mill School: ≥9", "Town Hall: 24"]
    expect tab.count(css(".log-mark abbr")) == 1 and tab.texts(in_precinct(10, "abbr")) == ["†"]
    expect tab.texts(css(".evidence")) == [
      "Precinct 9 is 12 over, and its neighbor 10 is 12 short. Perhaps 12 scanned ballots belong to 10.",
      "Precinct 007 is 9 over. It balances with 345 scanned ballots in place of 354.",
    ]

    tab.click("Guide")
    expect tab.has_text(css("dialog"), "clerk of Pike County. Account")
    expect tab.title() == "The Canvass: Pike County ballot reconciliation"
    for word in ["larkin", "made up"] { expect not tab.screen().lower_ascii().contains(word) }
  }
}

test "a precinct is found by its name in any case, and no votes are shown, saved or downloaded" {
  set_time_limit(120s)
  tab = open_pike()
  tab.click(css("[data-cell='007-issued']"))
  tab.click("Reassign ballots…")
  for (field, typed) in [
    ("To precinct", "ward 3-a"), ("How many", "1"), ("Counted as", "Issued"), ("Reason", "Lent"),
  ] {
    tab.type(field, typed)
  }

  tab.click("Record")
  expect headline(tab) == "34 ballots unexplained"
  for command in ["Download the returns", "Download the journal"] { from_menu(tab, command) }
  expect tab.downloads().map(it => it.name) == ["pike-returns.csv", "pike-journal.csv"]
  saved = tab.stored_keys(:unsent).filter_map(key => tab.stored(:unsent, key))
  for text in tab.downloads().map(it => it.text()) + saved + [tab.screen()] {
    expect text.contains("Ward 3-A")
    for votes in ["377", "281", "173", "mayor"] { expect not text.contains(votes) }
  }
}

fn expect_larkin_as_it_was(tab: BrowserTab) {
  expect headline(tab) == "769 ballots unexplained" and saved_books(tab).journal.size == 1
}

test "a file that's refused changes nothing, even after a good one was chosen" {
  set_time_limit(120s)
  tab = open_tab("/")
  correct(tab, 108, "scanned", "583")
  from_menu(tab, canvass_command)
  tab.type("County's name", "Pike County")
  refused: List<(Text, Text)> = [
    (
      pike_csv.replace("A,1,", "A,,").replace("488", "48.8").replace("007", "ward 3-a"),
      "Row 2, Scanner; Row 3, Scanned; Row 5, Precinct",
    ),
    (without_unused(), "Unused"),
    (pike_csv.cut('\n').0, "It lists no precincts."),
    (pike_csv.replace(`"1,000"`, "1,000"), "Row 2"),
  ]

  for (text, places) in refused {
    choose_file(tab, pike_csv)
    expect tab.is_enabled(yes) and tab.count(css(".problems")) == 0
    choose_file(tab, text)
    expect tab.texts(css(".problem")).map(it => Text(it.cut(':').0)).join("; ") == places
    expect tab.is_disabled(yes)
    expect_larkin_as_it_was(tab)
  }
}

fn without_unused() -> Text {
  var text = pike_csv.replace("500,,", "500,")
  for unused in [",Unused", ",392", ",296", ",252"] { text = text.replace(unused, "") }
  text
}

test "ten problems are listed and the rest are counted, and a file has to be UTF-8" {
  set_time_limit(120s)
  tab = open_tab("/")
  from_menu(tab, canvass_command)
  for count in [10, 13] {
    choose_file(tab, numbered_csv(count).replace(",390,", ",x,"))
    expect tab.count(css(".problems li")) == 10
    expect tab.texts(css(".problems ul + p")).join("")
      == if count == 13 { "And 3 more." } else { "" }
  }

  choose_file(tab, concat([heading_row, [u8(0xc9)], "cole,Hall,A,1,,,,,,"]))
  expect tab.has_text(css(".problems"), "can't be read as UTF-8")
}

test "a good file shows its verdict, offers the journal, and waits for a yes" {
  set_time_limit(120s)
  tab = open_tab("/")
  correct(tab, 108, "scanned", "583")
  offer(tab, canvass_command, pike_csv)
  expect tab.texts(css(".forecast :is(.kicker, h3)")) == ["4 precincts", "33 ballots unexplained"]
  expect tab.has_text(css("dialog"), "The journal for Larkin County will be erased.")
  tab.type("County's name", " ")
  expect tab.is_disabled(yes)
  tab.type("County's name", "Pike County")
  tab.press("enter")
  tab.click("Download the journal first")
  expect tab.downloads()[0].name == "larkin-journal.csv"
  expect tab.downloads()[0].text().contains("108,Scanned,538,583")
  tab.click("Cancel")
  expect_larkin_as_it_was(tab)

  from_menu(tab, canvass_command)
  tab.reload()
  expect tab.browser_messages() == ["Leave site?"]
}

test "Start over keeps her county, and going back to the sample asks first" {
  set_time_limit(120s)
  tab = open_pike()
  accept_hint(tab, "007")
  from_menu(tab, "Back to the sample county…")
  expect tab.texts(css(".forecast :is(.kicker, h3)"))
    == ["288 precincts", "814 ballots unexplained"]
  expect tab.has_text(css("dialog"), "The journal for Pike County will be erased.")
  tab.click("Cancel")
  expect headline(tab) == "24 ballots unexplained"

  tab.click("Set aside")
  confirm_start_over(tab)
  expect headline(tab) == "33 ballots unexplained" and saved_books(tab).journal.is_empty()
  expect tab.has_text(css(".masthead"), "Pike County") and tab.is_visible("Hints (2)")

  from_menu(tab, "Back to the sample county…")
  tab.click(yes)
  tab.reload()
  expect headline(tab) == "814 ballots unexplained" and tab.is_visible("Hints (19)")
  tab.click(cell(108, "issued"))
  expect tab.has_text(css("blockquote"), "Scanner tape reads 583.")
  tab.click("Guide")
  expect tab.has_text(css("dialog"), "Larkin County, which is made up.")
}

test "a new canvass clears the hints set aside, and every tab's filters" {
  set_time_limit(120s)
  (first, second) = (open_pike(), open_tab("/"))
  press_hint(first, "007", "Set aside")
  for tab in [first, second] {
    fold(tab, "Mill School")
    tick_filter(tab, "Ballot style", "Style A")
    tab.type("Show", "Short")
    tab.type("Search", "Town")
    expect tab.count(css(".precinct-number")) == 1
  }

  begin_canvass(second, "Pike County", pike_csv)
  wait(1s)
  for tab in [first, second] {
    expect tab.count(css(".precinct-number")) == 4 and tab.is_visible("Hints (2)")
    expect tab.value("Search") == "" and not tab.is_visible("Show all")
  }
}

test "a correction can't be recorded in a new canvass, even one with the same figures" {
  set_time_limit(120s)
  (first, second) = (open_tab("/"), open_tab("/"))
  returns = download(first, "Download the returns").body
  enter(first, 108, "scanned", "583")
  begin_canvass(second, "Copy County", returns)
  expect headline(second) == "814 ballots unexplained" and second.is_visible("Hints (19)")
  expect second.has_text(css(".deck"), " of 288 ")
  expect first.has_text(css("dialog"), "can't be recorded") and not first.is_visible("Record")
  first.click("Back to the returns")
  expect saved_books(first).journal.is_empty()
  correct(first, 108, "scanned", "583")
  expect headline(second) == "769 ballots unexplained"
}

test "nothing half entered carries over to a new canvass, whether or not it has that precinct" {
  set_time_limit(240s)
  (first, second) = (open_tab("/"), open_tab("/"))
  returns: List<u8> = if each(true, false) {
    download(first, "Download the returns").body
  } else {
    pike_csv.bytes
  }

  for stage in ["typing", "reason", "reassigning"] {
    first.click(cell(108, "scanned"))
    if stage == "reassigning" { first.click("Reassign ballots…") } else { first.press("5") }
    if stage == "reason" { first.press("enter") }
    begin_canvass(second, "Other County", returns)
    if stage != "typing" { first.click("Back to the returns") }
    expect (stage, first.count(css("dialog, [role=grid] input"))) == (stage, 0)
    expect headline(first) == headline(second) and saved_books(first).journal.is_empty()
    from_menu(second, "Back to the sample county…")
    second.click(yes)
  }
}

test "a tab that slept through a new canvass does nothing to it" {
  set_time_limit(240s)
  tab = open_tab("/")
  returns = download(tab, "Download the returns").body
  var saves = List<Text>()
  for name in ["Copy County", "Later County"] {
    correct(tab, 105, "spoiled", "13")
    correct(tab, 101, "spoiled", "6")
    tab.click("Undo")
    saves.push(saved_text(tab))
    begin_canvass(tab, name, returns)
  }

  deeds: List<List<Text>> = [
    ["Undo"],
    ["Redo"],
    [hint_button("108", "Set aside")],
    [hint_button("108", "Review…"), "Record", "Back to the returns"],
    ["More", "Start over…", "Erase the journal"],
  ]

  open_hints(tab)
  for clicks in deeds {
    put_save(tab, saves[0])
    put_save(tab, saves[1], is_heard: false)
    for target in clicks { tab.click(target) }
    expect saved_text(tab) == saves[1] and tab.has_text(css(".masthead"), "Copy County")
  }

  put_save(tab, saves[0], is_heard: false)
  begin_canvass(tab, "Pike County", pike_csv)
  expect saved_text(tab) == saves[0]
  expect tab.has_text(css(".erasure"), "Another tab")
    and tab.has_text(css(".erasure"), "Larkin County")
}

test "any characters will do for a name" {
  set_time_limit(120s)
  name = each("javascript:x", `<b>"1", 50%`, "//区 ✓", "=A1")
  quoted = `"` + name.replace(`"`, `""`) + `"`
  tab = open_tab("/")
  begin_canvass(
    tab,
    name,
    pike_csv.replace("007,Mill School,B,3", List.filled(4, quoted).join(",")),
  )
  tab.click(css(".precinct-number", text: name))
  expect tab.is_visible("Precinct {name} is 9 over")
  for label in ["Review…", "Record"] { tab.click(label) }
  expect not download(tab, "Download the journal").text().contains(",=")
  expect headline(tab) == "24 ballots unexplained"
}

test "a county may have one precinct, and a name of several words" {
  set_time_limit(120s)
  tab = open_tab("/")
  begin_canvass(tab, "Van Buren County", "{heading_row}1,Grange,A,1,1000,612,5,3,380,615")
  expect headline(tab) == "Every ballot accounted for"
  expect tab.texts(css(".deck")) == ["The paper and the poll book agree in the one precinct."]
  expect download(tab, "Download the returns").name == "van-buren-returns.csv"
}
