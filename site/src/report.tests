import ./county/larkin
import ./rules/change { Change, Correction, Reassignment }
import ./rules/figures { Count, Figures, all_blank }
import ./rules/news { Choice, News, Update }

// The first hall, which has a blank in it.
type Row = Int where 0 <= it <= 5
type Few = Int where 0 <= it <= 4

type Step =
  | correct(Row, Figure, Few?)
  | paste(Row, Few?)
  | move(Row, Row, Figure, Few)
  | update(Row, Few, Choice)
  | undo
  | redo

fn perform(edit books: Ledger, step: Step) {
  (today, now) = (books.figures(), Clock.now())
  change: Change = match step {
    :correct(row, figure, to) =>
      :correct([Correction { row, figure, from: today[row].get(figure), to }])
    :paste(row, to) => {
      all = Figure.all.map(figure => Correction { row, figure, from: today[row].get(figure), to })
      :correct(all.filter(it => it.from != it.to))
    }
    :move(from, to, figure, count) => :reassign(Reassignment { from, to, figure, count })
    :update(row, count, choice) => {
      var sent = List.filled(today.size, all_blank)
      sent[row] = Figures { ..all_blank, spoiled: count, provisional: count }
      found = books.stack()
        .news_in(sent)
        .map(it => if it.is_conflict() { News { ..it, choice } } else { it })
      :update(Update { file_name: "late.csv", news: found })
    }
    :undo => {
      books.undo(now)
      return
    }
    :redo => {
      books.redo(now)
      return
    }
  }

  _ = books.record(ledger.Entry { change, reason: "Counted, \"twice\"", at: now }, today)
}

fn count_in(text: Str) -> Count? {
  if text == "blank" { none } else { Count(text.to_int() else panic("it isn't a count")) }
}

test "the journal's rows lead from the first figures to today's, through all that ever stood" (
  steps: List<Step>,
) {
  set_time_limit(120s)
  var books = Ledger(larkin.reported[..6])
  var stood = Map<Text, List<Figures>>()
  for step in steps {
    before = books.figures()
    perform(edit books, step)
    if books.figures() != before { stood["{books.journal.size}"] = books.figures() }
  }

  var rows: List<Figures> = larkin.reported[..6]
  var after_entry = Map<Text, List<Figures>>()
  for cells in csv.rows(journal_csv(books, larkin.sample), ',')[1..] {
    row = larkin.sample.row_of(cells[3]) else panic("it isn't a precinct")
    figure = Figure.all.first_where(it => it.label == cells[4]) else panic("it isn't a figure")
    expect rows[row].get(figure) == count_in(cells[5]) and cells[5] != cells[6]
    rows[row] = rows[row].having(figure, count_in(cells[6]))
    after_entry[cells[0]] = rows
  }

  expect rows == books.figures() and after_entry.values() == stood.values()
  expect after_entry.keys() == stood.keys()
}
