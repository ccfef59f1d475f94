// What can be wrong with a file of returns, and how that's put to the clerk.
import csv
import ../rules/figures { Figure }
import ./columns { Column }

pub const max_precincts = 2000
pub const max_name_length = 20

// None of these holds text, so a refused file's cells are only ever shown by way of an Excerpt.
pub type Fault =
  | not_text
  | not_csv(csv.ErrorKind)
  | missing_heading
  | repeated_heading
  | no_figures
  | no_precincts
  | too_many_precincts(Int)
  | wrong_cell_count(found: Int, wanted: Int)
  | empty
  | name_too_long
  | listed_before(row: Int)
  | not_in_county
  | not_a_figure

// `row` is the number that a spreadsheet shows.
pub data Problem { fault: Fault, row: Int? = none, column: Column? = none }

pub fn Problem.sentence(self) -> Text {
  match (@row, @column) {
    (some(row), some(column)) => "Row {row}, {column.heading()}: {@fault.sentence()}"
    (some(row), none) => "Row {row}: {@fault.sentence()}"
    (none, some(column)) => "{column.heading()}: {@fault.sentence()}"
    (none, none) => @fault.sentence()
  }
}

fn Fault.sentence(self) -> Text {
  match self {
    :not_text => "It can't be read as UTF-8 text. Save it from the spreadsheet as “CSV UTF-8”."
    :not_csv(kind) => "It can't be read as CSV from here on, since {kind.message()}."
    :missing_heading => "This heading is missing."
    :repeated_heading => "This heading is repeated."
    :no_figures => "It needs one of the headings {Figure.all.map(it => it.label).join(", ")}."
    :no_precincts => "It lists no precincts."
    :too_many_precincts(count) =>
      "It lists {count.with_commas()} precincts, and the most is {max_precincts.with_commas()}."
    :wrong_cell_count(found, wanted) =>
      "It has {found.with_noun("cell", "cells")}, and the headings have {wanted}."
    :empty => "This can't be empty."
    :name_too_long => "A precinct's name has up to {max_name_length} characters."
    :listed_before(row) => "This precinct is already listed, in row {row}."
    :not_in_county => "This precinct isn't in the county."
    :not_a_figure => "A figure is a whole number from 0 to 999,999, or blank."
  }
}
