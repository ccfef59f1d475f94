// Checks the rows below a file's headings, and keeps what each says of its precinct.
import unicode
import ../rules/figures { Figures, all_blank }
import ../typed_figure
import ./columns { Column, Layout, Purpose }
import ./file_rows { FileRow }
import ./problems { Fault, Problem, max_name_length }

// There's no room here for the cells of an ignored column.
pub data Listing {
  // A new canvass has its precincts in the file's order, and an update looks each one up.
  county_row: Size,
  figures: Figures = all_blank,
  texts: Map<Column, Text> = Map(),
}

// A column that the file may leave out is then empty.
pub fn Listing.text(self, column: Column) -> Text { @texts.get(column) else "" }

// Adds the problems of each row, from left to right. The listings are of no use if there are any.
pub fn listings_in(
  body: [FileRow],
  layout: Layout,
  purpose: Purpose,
  edit found: List<Problem>,
) -> List<Listing> {
  (width, cells_read) = (layout.columns.size, layout.cells_read())
  var listings = List<Listing>(), first_listed = Map<Text, Int>()
  for at, row in body {
    // Its cells may be under the wrong headings, so none of them is read.
    if row.cells.size != width {
      found.push(Problem { fault: :wrong_cell_count(row.cells.size, width), row: row.number })
      continue
    }

    var listing = Listing { county_row: at }
    for (position, column) in cells_read {
      cell = unicode.trim(row.cells[position])
      var fault = listing.fill_in(column, cell, purpose)
      if fault is none and column == :precinct {
        first = copy first_listed.get_or_insert(unicode.name_key(cell), row.number)
        if first != row.number { fault = :listed_before(first) }
      }

      if fault is some(it) { found.push(Problem { fault: it, row: row.number, column }) }
    }

    listings.push(listing)
  }

  listings
}

// Returns what's wrong with the cell, if anything is.
fn Listing.fill_in(edit self, column: Column, cell: Str, purpose: Purpose) -> Fault? {
  match column {
    :precinct | :place | :style | :scanner if cell.is_empty() => return :empty
    :precinct => {
      if purpose is :update(county_rows) {
        @county_row = county_rows.get(unicode.name_key(cell)) else return :not_in_county
      }

      if unicode.grapheme_count(cell) > max_name_length { return :name_too_long }
      @texts[column] = cell
    }
    :place | :style | :scanner | :log => @texts[column] = cell
    :figure(figure) => {
      typed = typed_figure.parse(cell) else return :not_a_figure
      @figures = @figures.having(figure, typed.count)
    }
  }

  none
}
