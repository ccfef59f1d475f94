import random
import test_tabs { BoundingBox, BrowserTab, css, open_tab }
import ../clerk { accept_hint, begin_canvass, cell, correct, headline }
import ../county/larkin
import ../pike { heading_row }

with test_tabs

fn in_spike(number: Int, part: Str) -> Text { css(".spike[aria-label^='{number},'] {part}") }

test "overs stand above the line and shorts hang below it, to scale" {
  tab = open_tab("/")
  expect tab.count(css(".spike")) == 44 and tab.count(css(".spike .ring")) == 5
  plot = tab.bounding_box(css(".plot"))
  middle = plot.y + plot.height / 2.0
  (over, short) = (tab.bounding_box(in_spike(268, ".ink")), tab.bounding_box(in_spike(148, ".ink")))
  expect (over.y + over.height - middle).abs() < 1.0 and (short.y - middle).abs() < 1.0
  expect (over.height - plot.height * 0.31).abs() < 1.0
  expect (short.height - plot.height * 0.23).abs() < 1.0
  expect (over.x - plot.x - plot.width * 167.0 / 288.0).abs() < 1.0
  expect tab.texts(css(".spike b")) == ["150"]
}

test "a click on a spike opens its precinct" {
  tab = open_tab("/")
  tab.click("322, St. Brendan's Hall: 45 over")
  expect tab.is_visible("Precinct 322 is 45 over")
}

test "a corrected precinct leaves only its shadow" {
  tab = open_tab("/")
  correct(tab, 108, "scanned", "583")
  expect tab.count(in_spike(108, ".ink")) == 0 and tab.count(in_spike(108, ".short .shadow")) == 1
}

test "the county's totals add up its columns, and a reassignment leaves them alone" {
  var totals = List<Text>()
  for figure in Figure.all {
    sum = larkin.reported.filter_map(row => row.get(figure)).sum(count => Int(count))
    totals.push("{if figure == :issued { "" } else { "≥" }}{sum.with_commas()}")
  }

  tab = open_tab("/")
  expect tab.texts(css(".county-totals dd")) == totals
  accept_hint(tab, "102")
  expect tab.is_visible("Journal (1)") and tab.texts(css(".county-totals dd")) == totals
}

fn grown(box: BoundingBox, margin: F64) -> BoundingBox {
  BoundingBox {
    x: box.x - margin,
    y: box.y - margin,
    width: box.width + 2.0 * margin,
    height: box.height + 2.0 * margin,
  }
}

// Each of the chart's numbers is whole, in the window, and clear of all else that's drawn there. A
// spike's highlight would reach 2 pixels past it.
fn expect_legible(tab: BrowserTab, width: Int, is_printing: Bool = false) {
  numbers = tab.bounding_boxes(css(".plot b"))
  others = tab.bounding_boxes(css(".spike")).map(box => grown(box, 1.9))
    + tab.bounding_boxes(css(".axis span, figcaption span, .county-totals div"))
  expect not tab.overflows_horizontally(css(".plot b"))

  // On paper it's the table that's wider than the sheet, and the browser shrinks the page to fit.
  expect is_printing or not tab.overflows_horizontally(css("html"))
  for number in numbers {
    expect 0.0 <= number.x and number.x + number.width <= F64(width) and number.height >= 11.0
    expect numbers.count(other => other.overlaps(grown(number, 1.0))) == 1
    expect not others.any(other => other.overlaps(number))
  }
}

test "the last precinct's number is whole, and the page doesn't scroll sideways" {
  set_time_limit(120s)
  tab = open_tab("/")
  tab.type("Search", "388")
  correct(tab, 388, "unused", "452")
  expect headline(tab) == "964 ballots unexplained"
  for (width, height) in [(390, 844), (1280, 800)] {
    tab.resize(width, height)
    expect tab.texts(in_spike(388, "b")) == ["150"]
    expect_legible(tab, width)
  }
}

test "of two numbers that would collide the larger is drawn, and no spike or highlight hides it" {
  set_time_limit(120s)
  tab = open_tab("/")
  correct(tab, 104, "unused", "393")
  correct(tab, 107, "unused", "477")
  tab.click(cell(108, "issued"))
  expect headline(tab) == "1,064 ballots unexplained" and tab.count(in_spike(107, ".ink")) == 1
  expect tab.texts(in_spike(104, "b")) == ["150"] and tab.texts(in_spike(107, "b")).is_empty()
  expect_legible(tab, 1280)

  correct(tab, 101, "issued", "999,999")
  tab.click(cell(108, "issued"))
  expect tab.texts(css(".plot b")) == ["998,899", "150", "150"]
  expect_legible(tab, 1280)
}

test "in any county and window, and on paper, the numbers can be read and the largest are there" {
  set_time_limit(240s)
  count = each(2, 12, 150)
  var rng = random.new(u64(count)), text: Text = heading_row, most_over = 0, most_short = 0
  for number in 1..=count {
    // Its paper is over and its voters are short, each by up to six digits.
    over = 51 + rng.below(9 * 10.pow(1 + rng.below(5)))
    short = 51 + rng.below(9 * 10.pow(1 + rng.below(5)))
    text.add("{number},Hall {number},A,1,0,0,0,0,{over},{short}\n")
    (most_over, most_short) = (max(most_over, over), max(most_short, short))
  }

  tab = open_tab("/")
  begin_canvass(tab, "Steep County", text)
  for (width, is_printing) in [
    (320, false), (390, false), (769, false), (1280, false), (1920, false), (720, true),
  ] {
    tab.set_printing(is_printing)
    tab.resize(width, 900)
    expect_legible(tab, width, is_printing: is_printing)
    expect tab.count(css(".spike .ink")) == 2 * count
    expect tab.texts(css(".spike .over b")).has(most_over.with_commas())
    expect tab.texts(css(".spike .short b")).has(most_short.with_commas())
  }
}
