import csv
import ../county/larkin
import ../pike { heading_row, numbered_csv, pike_csv }
import ../report
import ../rules/ledger { Ledger }

// Reads it as a new canvass, or as an update of a county. A file that's read has no problems.
fn refusal_for(text: Str, updating: County?) -> Refusal {
  {
    if updating is some(county) { _ = read_update(text, county) } else { _ = read_canvass(text) }
  } catch refusal {
    return refusal
  }

  Refusal { problems: [] }
}

fn problems_in(text: Str, updating: County? = none) -> List<Text> {
  refusal_for(text, updating).problems.map(it => it.sentence())
}

fn with_name(name: Str) -> Text { "{heading_row}{name},Hall,A,1,,,,,,\n" }

test "names are kept as first written, and an empty figure is blank" {
  returns = read_canvass(pike_csv)
  note = "Scanner down, noon to one"
  expect returns.precincts == [
    Precinct { name: "9", place: "Town Hall", style: "A", scanner: "1" },
    Precinct { name: "10", place: "Town Hall", style: "A", scanner: "2", log: [note] },
    Precinct { name: "007", place: "Mill School", style: "B", scanner: "3" },
    Precinct { name: "Ward 3-A", place: "Mill School", style: "B", scanner: "3" },
  ]

  expect Figure.all.filter_map(it => returns.reported[0].get(it)) == [1000, 612, 5, 3, 392, 603]
  expect returns.reported[1].provisional == 0
  expect returns.reported[3] == Figures { ..all_blank, issued: 500 }
}

test "each column has its own first spellings, in any alphabet" {
  precincts = read_canvass("{heading_row}7,École,a,A,,,,,,\n007,éCOLE,A,a,,,,,,").precincts
  expect precincts[1] == Precinct { name: "007", place: "École", style: "a", scanner: "A" }
}

test "however a spreadsheet saves a file, it's read the same" {
  text = each(
    "\u{feff}{pike_csv}",
    "\u{feff}{pike_csv.replace("Precinct", `"PRECINCT"`)}",
    pike_csv.replace("\n", "\r\n"),
    pike_csv.replace("\n", "\r"),
    ",,\n{pike_csv.replace("\n", "\n\n , ,\n")}",
    pike_csv.replace(",A,", " ,\u{a0}A\t, ").replace(`"1,000"`, ` " 1,000 " `),
  )

  expect read_canvass(text) == read_canvass(pike_csv)
}

test "the returns that the page downloads can be read back" {
  returns = read_canvass(report.returns_csv(Ledger(larkin.reported), larkin.sample))
  expect returns.reported == larkin.reported
  expect returns.precincts == larkin.sample.precincts.map(it => Precinct { ..it, log: [] })
}

test "neither the columns' order nor anything in an ignored column changes what's read" (
  ignored: List<(Text, Text)>,
  swaps: List<(u8, u8)>,
) {
  var out = csv.Writer.for_programs(',')
  for at, row in csv.rows(pike_csv, ',') {
    var cells = row + ignored.map(it => if at == 0 { "Votes {it.0}" } else { it.1 })
    for (one, other) in swaps { cells.swap(Int(one) % cells.size, Int(other) % cells.size) }
    out.write_row(cells)
  }

  expect read_canvass(out.take_text()) == read_canvass(pike_csv)
}

test "each problem has its row and its heading" {
  text = pike_csv.replace("A,1,", "A,,").replace("488", "48.8").replace("007", "ward 3-a")
  expect problems_in(text) == [
    "Row 2, Scanner: This can't be empty.",
    "Row 3, Scanned: A figure is a whole number from 0 to 999,999, or blank.",
    "Row 5, Precinct: This precinct is already listed, in row 4.",
  ]

  expect problems_in("{pike_csv},,,,,,,,,,831,").map(it => Text(it.cut(':').0))
    == ["Row 6, Precinct", "Row 6, Polling place", "Row 6, Ballot style", "Row 6, Scanner"]
}

test "a skipped row has a number, and a line break inside a cell doesn't" {
  text = "\n,,\n{pike_csv.replace("down, ", "down,\n")}"
  expect problems_in(text.replace("007", " ")) == ["Row 6, Precinct: This can't be empty."]
  expect problems_in(text.replace("007", `"007`))
    == ["Row 6: It can't be read as CSV from here on, since a quote isn't closed."]
}

test "a row has as many cells as the headings" {
  expect problems_in(pike_csv.replace(`"1,000"`, "1,000").replace("173,", "173")) == [
    "Row 2: It has 13 cells, and the headings have 12.",
    "Row 4: It has 11 cells, and the headings have 12.",
  ]
}

test "a heading that's read can't be missing or repeated" {
  expect problems_in(pike_csv.replace("Unused", "Votes for mayor"))
    == ["Unused: This heading is missing."]
  heading = each("Log", "Precinct", "Scanned")
  expect problems_in(pike_csv.replace("Votes for mayor", heading.upper_ascii()))
    == ["Row 1, {heading}: This heading is repeated."]
}

test "a file has 1 to 2,000 precincts" {
  for text in ["", " ,\n", heading_row] { expect problems_in(text) == ["It lists no precincts."] }
  for count in [1, 2000] {
    expect read_canvass(numbered_csv(count)).precincts.size == count
  }

  expect problems_in(numbered_csv(2001)) == ["It lists 2,001 precincts, and the most is 2,000."]
}

test "a name has up to 20 characters, however many bytes they take" {
  letter = each("x", "é", "e\u{301}", "区")
  expect problems_in(with_name(" {letter.repeat(20)} ")).is_empty()
  expect problems_in(with_name(letter.repeat(21)))
    == ["Row 2, Precinct: A precinct's name has up to 20 characters."]
}

test "a name that's refused isn't also said to be listed already" {
  text = "{heading_row}{"North Millbrook Ward 12,Hall,A,1,,,,,,\n".repeat(2)}"
  expect problems_in(text) == [
    "Row 2, Precinct: A precinct's name has up to 20 characters.",
    "Row 3, Precinct: A precinct's name has up to 20 characters.",
  ]

  expect problems_in(text, updating: larkin.sample) == [
    "Row 2, Precinct: This precinct isn't in the county.",
    "Row 3, Precinct: This precinct isn't in the county.",
  ]
}

test "a damaged file is read, or refused with a problem" (at: u16, cut: u8, junk: Text) {
  start = Int(at) % pike_csv.size
  text = "{pike_csv[..start]}{junk}{pike_csv[min(start + Int(cut) % 8, pike_csv.size)..]}"
  _ = read_canvass(text) catch refusal {
    expect not refusal.problems.is_empty()
    return
  }
}

fn pike_county() -> County {
  County { name: "Pike", precincts: read_canvass(pike_csv).precincts }
}

test "an update may list some precincts and figures, and reads nothing else" {
  text = "Log,precinct,UNUSED,Scanner,Scanned,Scanner,Log\nx,WARD 3-a,blank,,347,,\n,10,0,,,9,"
  late = read_update(text, pike_county())
  expect late.missing == [:issued, :spoiled, :provisional, :check_ins]
  expect late.sent == [
    all_blank,
    Figures { ..all_blank, unused: 0 },
    all_blank,
    Figures { ..all_blank, scanned: 347 },
  ]
}

test "an update needs Precinct and a figure, and each of its precincts once and in the county" {
  pike = pike_county()
  expect problems_in("Scanned\n5", updating: pike) == ["Precinct: This heading is missing."]
  expect problems_in("Precinct,Scanned", updating: pike) == ["It lists no precincts."]
  expect problems_in("Precinct,Scanner\n9,1", updating: pike)
    == ["It needs one of the headings Issued, Scanned, Spoiled, Provisional, Unused, Check-ins."]
  expect problems_in("Precinct,Scanned\n7,354\n9,-1\n9,\n,1", updating: pike) == [
    "Row 2, Precinct: This precinct isn't in the county.",
    "Row 3, Scanned: A figure is a whole number from 0 to 999,999, or blank.",
    "Row 4, Precinct: This precinct is already listed, in row 3.",
    "Row 5, Precinct: This can't be empty.",
  ]
}

// Each listed problem's place, and after it any row that's shown, with a * on each marked cell.
fn outline(text: Str, updating: County? = none) -> List<Text> {
  refusal = refusal_for(text, updating)
  var lines = List<Text>()
  for at, problem in refusal.listed() {
    lines.push(problem.sentence().cut(':').0)
    lines.push(match refusal.excerpts.get(at) else continue {
      :headed(cells) =>
        cells.map(it => "{it.heading}={it.text}{if it.is_at_fault { "*" } else { "" }}").join(" ")
      :withheld(_) => "withheld"
    })
  }

  lines
}

test "a row is shown without its ignored columns, which for an update are more" {
  expect outline(pike_csv.replace("488", "48.8")) == [
    "Row 3, Scanned",
    "Precinct=10 Polling place=town hall Ballot style=A Scanner=2 Issued=800 Scanned=48.8* Spoiled=4 Provisional=0 Unused=296 Check-ins=500 Log=Scanner down, noon to one",
  ]

  expect outline(
    "Votes,SCANNED,Log,,precinct,Scanner\n377, x ,Jam,281,108,1",
    updating: larkin.sample,
  ) == ["Row 2, Scanned", "Scanned=x* Precinct=108"]
}

test "a row with too many or too few cells is withheld, with or without an ignored column" {
  expect outline("Precinct,Scanned\n108,1,000,\n 109", updating: larkin.sample)
    == ["Row 2", "withheld", "Row 3", "withheld"]
  ignored = each("Votes", "Log", "")
  expect outline("Precinct,Scanned,{ignored}\n108,377\n109,1,000,281", updating: larkin.sample)
    == ["Row 2", "withheld", "Row 3", "withheld"]
}

test "a second row of headings may have any length, and needn't be a problem itself" {
  expect outline(
    "Scanned,Precinct,Unused\nx,101,1\nSmith,Precinct\n31337,101,28282",
    updating: larkin.sample,
  )
    == [
      "Row 2, Scanned",
      "Scanned=x* Precinct=101 Unused=1",
      "Row 3",
      "withheld",
      "Row 4, Precinct",
      "withheld",
    ]
  expect outline("{with_name("Precinct")}1,Smith,,,31337,,,,,")[2..] == ["withheld"]
}

test "an ignored cell that slips under Precinct can make a second row of headings" {
  expect outline("Scanned,Precinct,Note\n108,Precinct\nx,109,", updating: larkin.sample)
    == ["Row 2", "withheld", "Row 3, Scanned", "withheld"]
}

test "only the word Precinct, alone and under Precinct, makes a second row of headings" {
  expect outline(
    "Precinct,Scanned,Log\nPrecinct 9,5,Precinct\n108,Precinct,",
    updating: larkin.sample,
  )
    == [
      "Row 2, Precinct",
      "Precinct=Precinct 9* Scanned=5",
      "Row 3, Scanned",
      "Precinct=108 Scanned=Precinct*",
    ]
}

test "under a repeated Precinct, either cell can make a second row of headings" {
  text = "Precinct,Scanned,Precinct\n107,x,107\n108,y,precinct\n109,z,109"
  problems = problems_in(text, updating: larkin.sample)
  expect problems.size == 4 and problems[0] == "Row 1, Precinct: This heading is repeated."
  expect outline(text, updating: larkin.sample)[1..] == [
    "Row 2, Scanned",
    "Precinct=107 Scanned=x* Precinct=107",
    "Row 3, Scanned",
    "withheld",
    "Row 4, Scanned",
    "withheld",
  ]

  excerpts = refusal_for(text, larkin.sample).excerpts
  expect excerpts.values()[1..] == [:withheld(:second_headings), :withheld(:second_headings)]
}

test "the headings and a row with a broken quote aren't shown, but the rows between them are" {
  expect outline("\nPrecinct,Scanned,Scanned\n108,x,y\n109,\"5,5\n110,z,z", updating: larkin.sample)
    == ["Row 2, Scanned", "Row 3, Scanned", "Precinct=108 Scanned=x* Scanned=y", "Row 4"]
  expect outline("Scanned\nx", updating: larkin.sample)
    == ["Precinct", "Row 2, Scanned", "Scanned=x*"]
}

type Written = good | empty | two_lines | bad_scanned | bad_unused | both_bad | short

test "each row shown is the one that its problem names, with just its listed cells marked" (
  rows: List<Written>,
) {
  // The first row is there so that the file always lists a precinct.
  var text = "Unused,Votes,Precinct,Scanned\n1,377,101,1\n"
  var expected = List<Text>(), room = 10
  for at, row in rows[..min(rows.size, 40)] {
    (number, name) = (at + 3, larkin.sample.precincts[at + 1].name)
    unused = if row is :bad_unused | :both_bad { "u{at}" } else { "{at}" }
    scanned = if row is :bad_scanned | :both_bad { "s{at}" } else { "{at}" }
    text.add(match row {
      :empty => "\n"
      :short => "{unused},377,{name}\n"
      :two_lines => "{unused},\"377\n281\",{name},{scanned}\n"
      else => "{unused},377,{name},{scanned}\n"
    })

    if room == 0 or row is :good | :empty | :two_lines { continue }
    if row is :short {
      expected += ["Row {number}", "withheld"]
      room -= 1
      continue
    }

    var marks = ("", "")
    if row is not :bad_scanned {
      expected.push("Row {number}, Unused")
      (marks.0, room) = ("*", room - 1)
    }

    if row is not :bad_unused and room > 0 {
      expected.push("Row {number}, Scanned")
      (marks.1, room) = ("*", room - 1)
    }

    expected.push("Unused={unused}{marks.0} Precinct={name} Scanned={scanned}{marks.1}")
  }

  expect outline(text, updating: larkin.sample) == expected
}

test "nothing in an ignored column changes a refusal, wherever it is and whichever cell is lost" (
  votes: Text,
  swaps: List<(u8, u8)>,
  lost: u8,
) {
  var outlines = List<List<Text>>(), precinct_at = 0, slips_into_headings = false
  for ignored in ["377", votes] {
    var out = csv.Writer.for_programs(',')
    for at, row in csv.rows(pike_csv.replace("488", "48.8").replace("354", "x"), ',') {
      var cells = copy row
      if at > 0 { cells[10] = ignored }
      for (one, other) in swaps { cells.swap(Int(one) % cells.size, Int(other) % cells.size) }
      if at == 0 {
        precinct_at = cells.find("Precinct") else panic("it's one of Pike's headings")
      }

      if at == 1 {
        _ = cells.remove(Int(lost) % cells.size)
        slips_into_headings =
          unicode.equals_no_case(unicode.trim(cells.get(precinct_at) else ""), "precinct")
      }

      out.write_row(cells)
    }

    outlines.push(outline(out.take_text()))
  }

  // The one exception shows less: a "Precinct" that slips under Precinct makes a row of headings.
  all_withheld: List<Text> = [
    "Row 2", "withheld", "Row 3, Scanned", "withheld", "Row 4, Scanned", "withheld",
  ]
  expect outlines[0].size == 6
  expect outlines[1] == if slips_into_headings { all_withheld } else { outlines[0] }
}

// What can be wrong with a row. Only the first two leave its cells safe to show.
type Mishap = mistyped | long_note | extra_cell | lost_cell | stray_quotes | second_headings

// A row here has one or two problems, so all of five rows' are listed.
type Mishaps = List<Mishap> where it.size <= 5
type LineBreak = newline | carriage_return | both

test "however votes get into a file, just the rows that might hold them are withheld" (
  mishaps: Mishaps,
  is_update: Bool,
  has_ignored: Bool,
  swaps: List<(u8, u8)>,
  line_break: LineBreak,
  is_break_last: Bool,
) {
  var headings: List<Text> = ["Precinct", "Scanned", "Unused"]
  if not is_update {
    headings = heading_row.trim().split(',').list().map(it => Text(it))
  }

  if has_ignored { headings.push("Mayor") }
  for (one, other) in swaps {
    headings.swap(Int(one) % headings.size, Int(other) % headings.size)
  }

  ending = match line_break {
    :newline => "\n"
    :carriage_return => "\r"
    :both => "\r\n"
  }

  stretched = "\"583,31337{ending}{if is_break_last { "" } else { "109,590" }}\""
  var text = headings.join(","), is_second_table = false, expected = List<Text>()
  for at, mishap in mishaps {
    if mishap is :second_headings { is_second_table = true }

    var cells = headings.map(heading => Text(match (heading[..], mishap) {
      ("Precinct", :second_headings) => ["precinct", " PRECINCT", "Precinct "][at % 3]
      ("Precinct", _) => larkin.sample.precincts[at].name
      ("Scanned", :stray_quotes) => stretched
      ("Scanned", _) if is_second_table => "Smith"
      ("Scanned", _) => "x"
      ("Mayor", :long_note) => stretched
      ("Mayor", _) => "31337"
      else => if is_second_table { "31337" } else { "5" }
    }))

    if mishap is :extra_cell { cells.push("31337") }
    if mishap is :lost_cell { _ = cells.pop() }
    text.add("\n{cells.join(",")}")
    is_plain = mishap is :mistyped | :long_note and not is_second_table
    expected.push(if is_plain { "shown" } else { "withheld" })
  }

  listing = outline(text, updating: if is_update { larkin.sample } else { none })
  expect not listing.any(line => ["31337", "Smith", "Mayor"].any(secret => line.contains(secret)))
  rows = listing.filter(line => line == "withheld" or line.contains("Scanned=x*"))
  expect rows.map(row => Text(if row == "withheld" { "withheld" } else { "shown" })) == expected
}
