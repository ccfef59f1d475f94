// The figures as they were first reported, and a journal of every change since. Nothing is ever
// written over: today's figures are worked out from those two.
import json { Json }
import unicode
import ./change { Change }
import ./figures { Figures }

pub type Reason = Text where not it.is_blank()

// This also refuses a reason that's only spaces from outside ASCII.
pub fn reason_from(typed: Str) -> Reason? { Reason.of(unicode.trim(typed)) }

pub data Entry { change: Change, reason: Reason, at: Moment }

// `undone` has the entries that can be redone, with the next one last.
pub type Ledger {
  pub readonly reported: List<Figures>,
  pub readonly entries: List<Entry> = [],
  pub readonly undone: List<Entry> = [],
}

pub Ledger is Json

pub fn Ledger.new(take reported: List<Figures>) -> Ledger {
  claim result.reported == reported and result.figures() == reported

  Ledger { reported }
}

pub fn Ledger.figures(self) -> List<Figures> {
  claim result == replayed(@reported, @entries)

  var rows = @reported
  for entry in @entries { rows = after(rows, entry.change) }
  rows
}

// Only a damaged save has an entry that doesn't fit, and `is_sound` finds those.
fn after(rows: [Figures], change: Change) -> List<Figures> {
  if change.fits(rows) { change.applied_to(rows) } else { rows }
}

spec fn replayed(reported: List<Figures>, entries: [Entry]) -> List<Figures> {
  require reported.size <= Size.max_items()
  claim result.size == reported.size

  last = entries.last() else return reported
  after(replayed(reported, entries[..entries.size - 1]), last.change)
}

// Returns false if the change doesn't fit today's figures.
pub fn Ledger.record(edit self, entry: Entry) -> Bool {
  claim @reported == old @reported
  claim result == entry.change.fits(old @figures())
  claim if result { @entries == old @entries + [entry] } else { identical(self, old self) }
  claim if result { @figures() == entry.change.applied_to(old @figures()) }

  if not entry.change.fits(@figures()) { return false }
  @entries.push(entry)
  @undone.clear()
  true
}

pub fn Ledger.undo(edit self) {
  claim @reported == old @reported

  if @entries.pop() is some(entry) { @undone.push(entry) }
}

pub fn Ledger.redo(edit self) {
  claim @reported == old @reported

  if @undone.pop() is some(entry) { @entries.push(entry) }
}

// Whether each entry, undone or not, follows from those before it.
pub fn Ledger.is_sound(self) -> Bool {
  var rows = @reported
  for entry in @entries + @undone.reversed() {
    if not entry.change.fits(rows) { return false }
    rows = entry.change.applied_to(rows)
  }

  true
}

// One undo takes back the whole of a change, such as both sides of a reassignment. The page never
// calls this. It's here for its claim.
pub fn record_and_undo(start: Ledger, entry: Entry) -> Ledger {
  claim result.figures() == start.figures() and result.entries == start.entries

  var ledger = start
  if ledger.record(entry) { ledger.undo() }
  ledger
}
