import ./change { Correction, Reassignment }
import ./figures { Count }
import ./samples { seven_over, seven_short, sound }

fn entry_for(change: Change) -> Entry { Entry { change, reason: "Recounted", at: Clock.now() } }

fn rescan(from: Count?, to: Count?) -> Entry {
  entry_for(:correct([Correction { row: 0, figure: :scanned, from, to }]))
}

test "a reason has to say something" {
  expect reason_from(each("", " \t\n", "\u{a0}\u{3000}")) is none
  expect reason_from("  Recounted ") == "Recounted"
}

test "a second correction still keeps the figure first reported" {
  var ledger = Ledger([seven_over])
  expect ledger.record(rescan(619, 615))
  expect ledger.record(rescan(615, 612))
  expect ledger.figures() == [sound] and ledger.reported == [seven_over]
}

test "the same correction can't be recorded twice" {
  var ledger = Ledger([seven_over])
  expect ledger.record(rescan(619, 612))
  expect not ledger.record(rescan(619, 612))
  expect ledger.entries.size == 1
}

test "a reassignment is undone and redone as one step" {
  var ledger = Ledger([seven_over, seven_short])
  move = Reassignment { from: 0, to: 1, figure: :scanned, count: 7 }
  expect ledger.record(entry_for(:reassign(move)))
  ledger.undo()
  expect ledger.figures() == [seven_over, seven_short]
  ledger.undo()
  ledger.redo()
  ledger.redo()
  expect ledger.figures() == [sound, sound]
}

test "a new change leaves nothing to redo" {
  var ledger = Ledger([seven_over])
  expect ledger.record(rescan(619, 600))
  ledger.undo()
  expect ledger.record(rescan(619, 612))
  expect ledger.undone.is_empty()
}

test "a journal with a missing step isn't sound" {
  (first, second) = (rescan(619, 615), rescan(615, 612))
  expect Ledger { reported: [seven_over], undone: [second, first] }.is_sound()
  expect not Ledger { reported: [seven_over], entries: [second] }.is_sound()
  expect not Ledger { reported: [seven_over], undone: [second] }.is_sound()
}
