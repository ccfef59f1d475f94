import json
import ./change { Correction }
import ./figures { all_blank }
import ./ledger { Entry, Ledger }
import ./samples { sound }

fn scanned(counts: [Count?]) -> List<Figures> {
  counts.map(count => Figures { ..all_blank, scanned: count })
}

fn correct(edit books: Ledger, row: Size, to: Count?) -> ignorable Bool {
  today = books.figures()
  fix = Correction { row, figure: :scanned, from: today[row].scanned, to }
  books.record(Entry { change: :correct([fix]), reason: "Recounted", at: Clock.now() }, today)
}

// `choices` has one for each row.
fn receive(edit books: Ledger, sent: [Figures], shown: [News], choices: [Choice?]) -> Bool {
  decided =
    shown.map(it => if it.is_conflict() { News { ..it, choice: choices[it.row] } } else { it })
  books.receive(sent, Update { file_name: "late.csv", news: decided }, "Sent again", Clock.now())
}

test "an update is refused if the file's news has changed since it was shown" {
  var books = Ledger([sound, sound])
  correct(edit books, 1, 600)
  sent = scanned([615, 612])
  shown = books.stack().news_in(sent)

  // This changes no figure, but 612 is now news too.
  other = scanned([none, 601])
  expect receive(edit books, other, books.stack().news_in(other), [none, :keep_mine])
  expect not receive(edit books, sent, shown, [none, none]) and books.journal.size == 2
}

// There are few counts, so that they often meet.
type Few = Int where 0 <= it <= 2
type Row = Int where 0 <= it <= 1
type Step = correct(Row, Few?) | update((Few?, Choice?), (Few?, Choice?)) | undo | redo | reload

data Cell { today: Count?, received: Count? }

// What an update does, worked out a cell at a time. Returns none if a conflict has no choice.
fn plainly_updated(cell: Cell, sent: Count?, choice: Choice?) -> Cell? {
  if sent is none or sent == cell.received { return cell }
  is_taken = cell.today == cell.received or cell.today == sent or (try choice) == :take_the_files
  Cell { today: if is_taken { sent } else { cell.today }, received: sent }
}

test "any run of corrections, updates, undos and redos agrees with a plain stack of copies" (
  steps: List<Step>,
) {
  var books = Ledger(scanned([1, none]))
  var versions: List<List<Cell>> = [
    [Cell { today: 1, received: 1 }, Cell { today: none, received: none }],
  ]
  var current = 0
  for step in steps {
    var cells = versions[current]
    match step {
      :correct(row, to) => {
        correct(edit books, row, to)
        cells[row].today = to
      }
      :update(first, second) => {
        if plainly_updated(cells[0], first.0, first.1) is some(one)
            and plainly_updated(cells[1], second.0, second.1) is some(other) {
          cells = [one, other]
        }

        (sent, lines) = (scanned([first.0, second.0]), books.journal.size)
        is_recorded = receive(edit books, sent, books.stack().news_in(sent), [first.1, second.1])
        expect is_recorded == (cells != versions[current])
        expect books.journal.size == lines + if is_recorded { 1 } else { 0 }
        if is_recorded { expect books.stack().news_in(sent).is_empty() }
      }
      :undo => books.undo(Clock.now())
      :redo => books.redo(Clock.now())
      :reload => books = json.decode<Ledger>(json.encode(books))
    }

    if cells != versions[current] {
      current += 1
      versions.truncate(current)
      versions.push(cells)
    }

    if step == :undo { current = max(current - 1, 0) }
    if step == :redo { current = min(current + 1, versions.size - 1) }
    expect books.figures() == scanned(versions[current].map(it => it.today))
    expect books.stack().received() == scanned(versions[current].map(it => it.received))
    expect books.is_sound() and books.reported == scanned([1, none])
  }
}
