import test_tabs { BrowserTab, css, open_tab }
import ../clerk { canvass_command, choose_file, headline, offer, update_command }
import ../pike { pike_csv }

with test_tabs

const elm_csv = """
  Precinct,Polling place,Ballot style,Scanner,Issued,Scanned,Spoiled,Provisional,Unused,Check-ins,Log
  1,Grange,A,1,"1,000",612,5,3,380,615,
  2,grange,A,2,800,48.8,4,0,308,488,"Jam, noon to one"

  3,Library,B,,600,354,2,1,243,lots,
  """

// Each problem's place, and after it any row that's shown, with its marked cells.
fn listing(tab: BrowserTab) -> List<Text> {
  var lines = List<Text>()
  for at, sentence in tab.texts(css(".problem")) {
    lines.push(sentence.cut(':').0)
    row = ".problems li:nth-child({at + 1}) .excerpt"
    if tab.count(css(row)) == 0 { continue }
    marked = tab.texts(css("{row} > :has(mark [aria-label='At fault']:not([aria-hidden=true]))"))
    lines.push("{tab.texts(css("{row} > *")).join(" | ")} [{marked.join(" | ")}]")
  }

  lines
}

test "a row is shown once, after its last problem, and a refused file changes nothing" {
  set_time_limit(120s)
  tab = open_tab("/")
  offer(tab, canvass_command, elm_csv)
  expect listing(tab) == [
    "Row 3, Scanned",
    "Precinct 2 | Polling place grange | Ballot style A | Scanner 2 | Issued 800 | Scanned 48.8 | Spoiled 4 | Provisional 0 | Unused 308 | Check-ins 488 | Log Jam, noon to one [Scanned 48.8]",
    "Row 5, Scanner",
    "Row 5, Check-ins",
    "Precinct 3 | Polling place Library | Ballot style B | Scanner (empty) | Issued 600 | Scanned 354 | Spoiled 2 | Provisional 1 | Unused 243 | Check-ins lots | Log (empty) [Scanner (empty) | Check-ins lots]",
  ]

  tab.click("Cancel")
  expect headline(tab) == "814 ballots unexplained" and tab.stored_keys(:unsent).is_empty()
}

test "the rows go away when another file is chosen" {
  set_time_limit(120s)
  tab = open_tab("/")
  offer(tab, canvass_command, elm_csv)
  expect tab.count(css(".excerpt")) == 2
  choose_file(tab, elm_csv.replace("48.8", "488").replace("B,,", "B,3,").replace("lots", "355"))
  expect tab.count(css(".problems, .excerpt")) == 0
  expect tab.texts(css(".forecast :is(.kicker, h3)"))
    == ["3 precincts", "Every ballot accounted for"]
}

test "an update's rows are in its file's order, and nothing can be recorded" {
  set_time_limit(120s)
  tab = open_tab("/")
  offer(tab, update_command, "Scanned,Precinct\n583,108\n 666 ,1O3\n590,108")
  expect listing(tab) == [
    "Row 3, Precinct",
    "Scanned 666 | Precinct 1O3 [Precinct 1O3]",
    "Row 4, Precinct",
    "Scanned 590 | Precinct 108 [Precinct 108]",
  ]

  expect tab.is_disabled("Record") and tab.stored_keys(:unsent).is_empty()
  choose_file(tab, "Scanned,Precinct\n583,108")
  expect tab.count(css(".problems, .excerpt")) == 0 and tab.is_enabled("Record")
}

test "a short row is withheld, and a repeated heading or a broken quote shows none" {
  set_time_limit(120s)
  tab = open_tab("/")
  offer(tab, update_command, "Precinct,Scanned,Unused\n108,583")
  expect listing(tab) == ["Row 2"] and tab.count(css(".withheld")) == 1
  choose_file(tab, "Precinct,Scanned,Scanned\n108,583,583")
  expect listing(tab) == ["Row 1, Scanned"]
  choose_file(tab, "Precinct,Scanned\n108,\"583")
  expect listing(tab) == ["Row 2"]
}

test "only the ten problems that are listed have their cells marked" {
  set_time_limit(120s)
  var text = "Precinct,Scanned,Unused\n101,x,404"
  for number in 102..=107 { text.add("\n{number},x,y") }
  tab = open_tab("/")
  offer(tab, update_command, text)
  shown = listing(tab)
  expect tab.count(css(".problem")) == 10 and tab.is_visible("And 3 more.")
  expect shown.filter(line => line.starts_with("Precinct")) == [
    "Precinct 101 | Scanned x | Unused 404 [Scanned x]",
    "Precinct 102 | Scanned x | Unused y [Scanned x | Unused y]",
    "Precinct 103 | Scanned x | Unused y [Scanned x | Unused y]",
    "Precinct 104 | Scanned x | Unused y [Scanned x | Unused y]",
    "Precinct 105 | Scanned x | Unused y [Scanned x | Unused y]",
    "Precinct 106 | Scanned x | Unused y [Scanned x]",
  ]
}

const awkward = "Precinct,Scanned\n108,<b>583</b>\n109,{"9".repeat(50)}"

test "a cell is shown as text, and a long one is cut short" {
  set_time_limit(120s)
  tab = open_tab("/")
  offer(tab, update_command, awkward)
  expect tab.texts(css(".excerpt mark")) == ["<b>583</b>", "{"9".repeat(40)}…"]
}

test "the rows fit a phone, and Cancel can be reached" {
  set_time_limit(120s)
  wide = "W".repeat(50)
  tab = open_tab("/")
  tab.resize(390, 800)
  files: List<(Text, Text)> = [
    (canvass_command, elm_csv),
    (update_command, awkward),
    (update_command, "Precinct,Scanned{"\n{wide},{wide}\n{wide}".repeat(5)}"),
  ]

  for (command, text) in files {
    offer(tab, command, text)
    expect tab.count(css(".excerpt")) >= 2
    expect not tab.overflows_horizontally(css("html, dialog, .problems, .excerpt, .excerpt > *"))
    expect tab.bounding_boxes(css(".excerpt > *")).all(box => box.x + box.width <= 390.0)
    tab.click("Cancel")
    expect tab.count(css("dialog")) == 0
  }
}

test "a refused file's votes aren't shown, even from a row whose cells have slipped" {
  set_time_limit(120s)
  text = pike_csv.replace("603,", "").replace("488", "48.8").replace("354", "3,54")
  tab = open_tab("/")
  offer(tab, each(canvass_command, update_command), text)
  expect tab.count(css(".withheld")) == 2 and tab.texts(css(".excerpt mark")).has("48.8")
  for votes in ["377", "281", "173", "mayor"] {
    expect not tab.texts(css("dialog")).join("").contains(votes)
  }
}

fn shows_any(tab: BrowserTab, secrets: [Str]) -> Bool {
  secrets.any(secret => tab.screen().contains(secret))
}

test "a row with too many or too few cells is withheld, though no column is ignored" {
  set_time_limit(120s)
  tab = open_tab("/")
  offer(tab, update_command, "Precinct,Scanned\n101,583,31337")
  expect listing(tab) == ["Row 2"] and not shows_any(tab, ["31337"])
  expect tab.texts(css(".withheld"))
    == ["The row isn't shown, since with too many or too few cells, any of them might be votes."]
  tab.click("Cancel")
  offer(tab, canvass_command, "Precinct\n1,Grange,A,1,1000,612,5,3,380,615,31337")
  expect tab.count(css(".withheld")) == 1 and not shows_any(tab, ["31337"])
}

test "a second table below the returns is withheld" {
  set_time_limit(120s)
  text = "Precinct,Scanned,Unused\n108,x,300\n,,\nprecinct,Smith,Jones\n108,31337,28282"
  tab = open_tab("/")
  offer(tab, update_command, text)
  expect not shows_any(tab, ["Smith", "Jones", "31337", "28282"])
  expect listing(tab) == [
    "Row 2, Scanned",
    "Precinct 108 | Scanned x | Unused 300 [Scanned x]",
    "Row 4, Precinct",
    "Row 4, Scanned",
    "Row 4, Unused",
    "Row 5, Precinct",
  ]

  why = "The row isn't shown, since it's at or below a second row of headings, where there might be votes."
  expect tab.texts(css(".withheld")) == [why, why]
}

test "a cell that stray quotes have stretched is withheld, but a note of two lines still loads" {
  set_time_limit(120s)
  tab = open_tab("/")
  offer(tab, update_command, "Precinct,Scanned,Votes\n108,\"583,31337\n109,590\",281")
  expect listing(tab) == ["Row 2, Scanned"] and not shows_any(tab, ["31337"])
  expect tab.texts(css(".withheld")) == [
    "The row isn't shown, since a cell has a line break in it, and stray quotes might have stretched it over votes.",
  ]

  tab.click("Cancel")
  offer(tab, canvass_command, pike_csv.replace("down, ", "down,\n"))
  expect tab.count(css(".problems")) == 0 and tab.is_visible("4 precincts")
}
