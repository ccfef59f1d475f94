import test_tabs { css, open_tab }
import ./clerk {
  begin_canvass, correct, headline, named_totals, precincts_shown, read_through, sort_by,
}
import ./county/larkin
import ./pike { heading_row, open_pike }

with test_tabs

fn name_for(precinct: Precinct, grouping: Str) -> Text {
  match grouping {
    "Polling place" => precinct.place
    "Ballot style" => "Style {precinct.style}"
    else => "Scanner {precinct.scanner}"
  }
}

fn written(total: Int, has_blank: Bool) -> Text {
  if not has_blank {
    total.with_commas()
  } else if total == 0 {
    "?"
  } else {
    "≥{total.with_commas()}"
  }
}

// What a group's heading should say, worked out without `members_of`, `Tally` or `column_total`.
fn heading_for(name: Str, members: [Figures]) -> Text {
  (short, over) = (members.sum(it => it.short()), members.sum(it => it.over()))
  var parts: List<Text> = [name]
  for bar in [short, over] {
    if bar > 0 { parts.push(bar.with_commas()) }
  }

  parts.push(written(short + over, members.any(it => it.has_blank())))
  for figure in Figure.all {
    known = members.filter_map(it => it.get(figure))
    parts.push(written(known.sum(count => Int(count)), known.size < members.size))
  }

  parts.join(" ")
}

// A group whose only trouble is a blank shows "?", and adds nothing.
fn ballots_in(named_total: Str) -> Int {
  total = named_total.cut_text(": ").1 else panic("it has no name")
  if total == "?" { 0 } else { total.replace("≥", "").to_int() else panic("not a total") }
}

test "each grouping has every precinct once, and its headings add up to the verdict" {
  set_time_limit(120s)
  grouping = each("Polling place", "Ballot style", "Scanner")
  tab = open_tab("/")
  correct(tab, 108, "scanned", "580")
  var rows = larkin.reported
  rows[7].scanned = 580

  tab.type("Group by", grouping)
  tab.resize(1400, 10_000)

  totals = read_through(tab, () => named_totals(tab))
  expect totals.sum(total => ballots_in(total)) == 772
  expect headline(tab) == "772 ballots unexplained"

  names = totals.map(total => Text(total.cut(':').0))
  expect names.sorted()
    == Set.of(larkin.sample.precincts.map(it => name_for(it, grouping))).keys().sorted()
  var outline = List<Text>(), headings = List<Text>()
  for name in names {
    var members = List<Figures>()
    outline.push(name)
    for row, precinct in larkin.sample.precincts {
      if name_for(precinct, grouping) != name { continue }
      outline.push(precinct.name)
      members.push(rows[row])
    }

    headings.push(heading_for(name, members))
  }

  expect outline.size == names.size + 288
  expect read_through(tab, () => tab.texts(css(".table-group button, .precinct-number"))) == outline
  expect read_through(tab, () => tab.texts(css(".table-group"))) == headings
}

test "the chart and Precinct go by the file's order, and a name is found and copied as written" {
  set_time_limit(120s)
  tab = open_pike()
  tab.type("Group by", "Nothing")
  expect precincts_shown(tab) == "9 10 007 Ward 3-A"
  sort_by(tab, "Precinct")
  expect precincts_shown(tab) == "Ward 3-A 007 10 9"
  lefts = ["9", "10", "007", "Ward 3-A"].map(
    name => tab.bounding_box(css(".spike[aria-label^='{name},']")).x
  )
  expect lefts[0] < lefts[1] < lefts[2] < lefts[3]

  tab.type("Search", "ward 3-a")
  expect precincts_shown(tab) == "Ward 3-A"
  tab.type("Search", "00")
  tab.click(css(".precinct-number"))
  tab.press("ctrl+c")
  expect tab.copied()?.trim() == "007"
}

test "no name is respelled, and groups go from A to Z in any case, with numbers by their size" {
  set_time_limit(120s)
  tab = open_tab("/")
  rows = "a_b,Zion,A,10,,,,,,\n2,École,A,9,,,,,,\n3,de Soto,A,100,,,,,,"
  begin_canvass(tab, "Pike County", "{heading_row}{rows}")
  expect tab.texts(css(".table-group button")) == ["de Soto", "École", "Zion"]
  tab.type("Group by", "Scanner")
  expect tab.texts(css(".table-group button")) == ["Scanner 9", "Scanner 10", "Scanner 100"]
  tab.type("Search", "a_b")
  expect precincts_shown(tab) == "a_b"
}
