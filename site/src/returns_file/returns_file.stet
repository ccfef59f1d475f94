// Reads a spreadsheet of returns, whole or not at all.
import unicode
import ../county/county { County, Precinct }
import ../rules/figures { Figure, Figures, all_blank }
import ./columns { Column, Layout, Purpose }
import ./file_rows { split_rows }
import ./listings { Listing, listings_in }
import ./problems { Problem, max_precincts }
import ./refusal { Refusal, refusal_of }

// A county's returns as first reported. The two lists are in the file's order.
pub data FirstReturns { precincts: List<Precinct>, reported: List<Figures> }
  where 1 <= precincts.size and precincts.size == reported.size

// `text` is none if the file isn't UTF-8.
pub fn read_canvass(text: Str?) -> FirstReturns {
  (_, listed) = read_file(text, :canvass)
  places = spelled_alike(listed, :place)
  styles = spelled_alike(listed, :style)
  scanners = spelled_alike(listed, :scanner)
  precincts = List.filled_by(listed.size, at => Precinct {
    name: listed[at].text(:precinct),
    place: places[at],
    style: styles[at],
    scanner: scanners[at],
    log: if listed[at].text(:log).is_empty() { [] } else { [listed[at].text(:log)] },
  })

  FirstReturns { precincts, reported: listed.map(listing => listing.figures) }
}

// A column's names, each spelled as it was first written.
fn spelled_alike(listed: [Listing], column: Column) -> List<Text> {
  var first = Map<Text, Text>(), names = List<Text>()
  for listing in listed {
    name = listing.text(column)
    names.push(first.get_or_insert(unicode.name_key(name), name))
  }

  names
}

// `sent` has a row for each of the county's precincts, which is blank wherever the file is silent.
// `missing` has the figures that the file has no column for.
pub data LateReturns { sent: List<Figures>, missing: List<Figure> }

pub fn read_update(text: Str?, county: County) -> LateReturns {
  var county_rows = Map<Text, Size>()
  for row, precinct in county.precincts { county_rows[unicode.name_key(precinct.name)] = row }

  (layout, listed) = read_file(text, :update(county_rows))
  var sent = List.filled(county.precincts.size, all_blank)
  for listing in listed { sent[listing.county_row] = listing.figures }
  LateReturns { sent, missing: layout.missing_figures() }
}

// Fails with the problems of the whole file, and then those of each row.
fn read_file(text: Str?, purpose: Purpose) -> (Layout, List<Listing>) {
  (rows, broken) = split_rows(text else fail Refusal { problems: [Problem { fault: :not_text }] })
  header = rows.first()
    else fail Refusal { problems: [broken else Problem { fault: :no_precincts }] }
  body = rows[1..]
  layout = Layout.of(header.cells, purpose)

  var found = List<Problem>()
  if body.is_empty() and broken is none { found.push(Problem { fault: :no_precincts }) }
  if body.size > max_precincts {
    found.push(Problem { fault: :too_many_precincts(body.size) })
  }

  found += problems_with_headings(layout, header.number, purpose)
  listed = listings_in(body, layout, purpose, edit found)
  if broken is some(problem) { found.push(problem) }

  if not found.is_empty() { fail refusal_of(found, body, layout) }
  (layout, listed)
}

fn problems_with_headings(layout: Layout, row: Int, purpose: Purpose) -> List<Problem> {
  missing = purpose.required_columns().filter(column => not layout.has(column))
  var found = missing.map(column => Problem { fault: :missing_heading, column })
  if purpose is :update(_) and layout.missing_figures() == Figure.all {
    found.push(Problem { fault: :no_figures })
  }

  found + layout.repeated().map(column => Problem { fault: :repeated_heading, row, column })
}
