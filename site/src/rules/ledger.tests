import ./change { Correction, Reassignment }
import ./figures { Count }
import ./samples { seven_over, seven_short, sound }

fn entry_for(change: Change) -> Entry { Entry { change, reason: "Recounted", at: Clock.now() } }

fn rescan(from: Count?, to: Count?) -> Entry {
  entry_for(:correct([Correction { row: 0, figure: :scanned, from, to }]))
}

fn record_now(edit ledger: Ledger, entry: Entry) -> Bool { ledger.record(entry, ledger.figures()) }

test "a reason has to say something" {
  expect reason_from(each("", " \t\n", "\u{a0}\u{3000}")) is none
  expect reason_from("  Recounted ") == "Recounted"
}

const invisible = " \t\u{7}\u{a0}\u{ad}\u{200b}\u{200e}\u{202e}\u{2060}\u{3164}\u{fe0f}\u{feff}"

test "invisible characters never make a reason, and never spoil one" (picks: List<u8>) {
  chars = invisible.chars.list()
  padding = picks.map(pick => "{chars[Int(pick) % chars.size]}").join("")
  expect reason_from(padding) is none
  for text in ["Recounted", "7", "?", "重新计票"] {
    expect reason_from("{padding}{text}{padding}") is some(reason) and reason.contains(text)
  }
}

test "a second correction still keeps the figure first reported" {
  var ledger = Ledger([seven_over])
  expect record_now(edit ledger, rescan(619, 615))
  expect record_now(edit ledger, rescan(615, 612))
  expect ledger.figures() == [sound] and ledger.reported == [seven_over]
}

test "the same correction can't be recorded twice" {
  var ledger = Ledger([seven_over])
  expect record_now(edit ledger, rescan(619, 612))
  expect not record_now(edit ledger, rescan(619, 612))
  expect ledger.journal.size == 1
}

test "a reassignment is undone and redone as one step" {
  var ledger = Ledger([seven_over, seven_short])
  move = Reassignment { from: 0, to: 1, figure: :scanned, count: 7 }
  expect record_now(edit ledger, entry_for(:reassign(move)))
  ledger.undo(Clock.now())
  expect ledger.figures() == [seven_over, seven_short]
  ledger.undo(Clock.now())
  ledger.redo(Clock.now())
  ledger.redo(Clock.now())
  expect ledger.figures() == [sound, sound]
}

test "a new change leaves nothing to redo" {
  var ledger = Ledger([seven_over])
  expect record_now(edit ledger, rescan(619, 600))
  ledger.undo(Clock.now())
  expect record_now(edit ledger, rescan(619, 612))
  expect ledger.stack().redoable.is_empty()
}

fn is_sound_with(journal: [Line]) -> Bool { Ledger { reported: [seven_over], journal }.is_sound() }

test "a journal with a missing step isn't sound" {
  (first, second) = (Line.recorded(rescan(619, 615)), Line.recorded(rescan(615, 612)))
  now = Clock.now()
  expect is_sound_with([first, second, :undid(2, now), :undid(1, now), :redid(1, now)])
  expect not is_sound_with([second])
  expect not is_sound_with([second, :undid(1, now)])
  expect not is_sound_with([first, second, :undid(1, now)])
  expect not is_sound_with([first, :redid(1, now)])
  expect not is_sound_with([first, :undid(1, now), first, :redid(1, now)])
}

// There are few rows and counts, so that steps often meet, and are often refused.
type Row = Int where 0 <= it <= 2
type Few = Int where 0 <= it <= 4
type Step = correct(Row, Few?) | move(Row, Row, Few) | undo | redo | reload

test "any run of steps agrees with a plain stack of copies" (steps: List<Step>) {
  first: List<Count?> = [4, 0, none]
  reported = first.map(scanned => Figures { ..sound, scanned })
  var ledger = Ledger(reported)
  var versions: List<List<Count?>> = [first], current = 0
  var journal = List<Line>(), numbers = List<Int>()
  for step in steps {
    var counts = versions[current], is_change = false
    now = Clock.now()
    match step {
      :correct(row, to) => {
        fix = Correction { row, figure: :scanned, from: counts[row], to }
        is_change = counts[row] != to
        counts[row] = to
        entry = entry_for(:correct([fix]))
        expect record_now(edit ledger, entry) == is_change
        if is_change { journal.push(:recorded(entry)) }
      }
      :move(from, to, count) => {
        if from != to
            and counts[from] is some(spare)
            and counts[to] is some(held)
            and 0 < count <= spare {
          counts[from] = spare - count
          counts[to] = held + count
          is_change = true
        }

        entry = entry_for(:reassign(Reassignment { from, to, figure: :scanned, count }))
        expect record_now(edit ledger, entry) == is_change
        if is_change { journal.push(:recorded(entry)) }
      }
      :undo => {
        ledger.undo(now)
        if current > 0 { journal.push(:undid(numbers[current - 1], now)) }
        current = max(current - 1, 0)
      }
      :redo => {
        ledger.redo(now)
        if current < numbers.size { journal.push(:redid(numbers[current], now)) }
        current = min(current + 1, versions.size - 1)
      }
      :reload => ledger = json.decode<Ledger>(json.encode(ledger))
    }

    if is_change {
      numbers.truncate(current)
      numbers.push(journal.size)
      current += 1
      versions.truncate(current)
      versions.push(counts)
    }

    expect ledger.figures() == versions[current].map(scanned => Figures { ..sound, scanned })
    expect ledger.stack().standing.map(it => it.number) == numbers[..current]
    expect ledger.stack().redoable.map(it => it.number) == numbers[current..].reversed()
    expect ledger.journal == journal
    expect ledger.is_sound() and ledger.reported == reported
  }
}

// Only a saved type's JSON has versions.
data Save { books: Ledger }
Save is Json { is_saved = true }

test "an older save opens with the same changes to undo and to redo" (done: Few, undone: Few) {
  all = List.filled_by(done + undone, at => rescan(619 + at, 620 + at))
  older = LedgerV1 { reported: [seven_over], entries: all[..done], undone: all[done..].reversed() }
  ledger = json.decode<Save>(`{"books":` + json.encode(older) + "}").books
  numbered = List.filled_by(all.size, at => Numbered { number: at + 1, change: all[at].change })
  expect ledger.is_sound() and ledger.journal.size == all.size + undone
  expect ledger.journal[..all.size] == all.map(entry => Line.recorded(entry))
  expect ledger.stack().standing == numbered[..done]
  expect ledger.stack().redoable == numbered[done..].reversed()
}
