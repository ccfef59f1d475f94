import test_tabs { BrowserTab, css, open_tab }
import ./clerk { correct, fold, named_totals, precincts_shown, read_through, sort_by }

with test_tabs

fn all_totals(tab: BrowserTab) -> Text { read_through(tab, () => named_totals(tab)).join(", ") }

test "the worst halls come first, and a blank lies between 0 and 1" {
  set_time_limit(120s)
  tab = open_tab("/")
  for _ in 0..2 { sort_by(tab, "Unexplained") }
  tab.resize(1400, 10_000)
  halls = all_totals(tab)
  expect halls.starts_with(
    "Ironworkers Hall: 150, Elks Lodge: 76, Millrace Museum: 62, "
      + "Ashby Library: 50, Odd Fellows Hall: 50, Valley Co-op: 50, "
  )
  expect halls.contains(
    "Boathouse: 1, Creamery Hall: ?, Juniper School: ?, Quarry Road Church: ?, "
      + "Westbrook School: ?, Birch Hollow Club: 0, Canal Street Depot: 0, "
  )

  tab.type("Show", "Short")
  expect named_totals(tab)[..3] == ["Elks Lodge: 76", "Millrace Museum: 62", "Ashby Library: 50"]
  tab.key_down("shift")
  sort_by(tab, "Issued")
  expect named_totals(tab)[..3] == ["Elks Lodge: 76", "Millrace Museum: 62", "Ashby Library: 50"]
}

test "from the smallest, a total comes before the same with a blank, and ties still go A to Z" {
  set_time_limit(120s)
  tab = open_tab("/")
  tab.type("Group by", "Scanner")
  sort_by(tab, "Unexplained")
  tab.resize(1400, 10_000)
  scanners = all_totals(tab).replace("Scanner ", "")
  expect scanners.starts_with("02A: 0, 03B: 0, 04B: 0, ") and scanners.ends_with(": 150")
  expect scanners.contains("01B: 14, 01A: ≥14, ")
}

test "the groups go by name unless Unexplained is the first sort" {
  tab = open_tab("/")
  by_name = named_totals(tab)
  for _ in 0..2 { sort_by(tab, "Short") }
  expect named_totals(tab) == by_name and by_name[..2] == ["Alder Creek School: ≥28", "Armory: 45"]
  tab.key_down("shift")
  sort_by(tab, "Unexplained")
  expect tab.count(css("th[aria-sort]")) == 2 and named_totals(tab) == by_name
}

test "a correction moves its group, and a folded group stays folded as it moves" {
  tab = open_tab("/")
  for _ in 0..2 { sort_by(tab, "Unexplained") }
  fold(tab, "Elks Lodge")
  correct(tab, 234, "unused", "295")
  expect named_totals(tab)[..3] == ["Elks Lodge: 76", "Ironworkers Hall: 70", "Millrace Museum: 62"]
  expect precincts_shown(tab).starts_with("234 ")
}
