// The figures as they were first reported, and a journal of every change since. Nothing is ever
// written over: today's figures are worked out from those two.
import json { Json }
import unicode
import ./change { Change }
import ./figures { Figures }

pub type Reason = Text where not it.is_blank()

// A new reason needs something that can be seen. The type doesn't ask for that, since one entry
// that lacked it would make the whole save unreadable.
pub fn reason_from(typed: Str) -> Reason? {
  claim if result is some(reason) { reason.chars.any(char => is_visible(char)) }

  reason = try Reason.of(unicode.trim(typed))
  if reason.chars.any(char => is_visible(char)) { reason } else { none }
}

fn is_visible(char: Char) -> Bool {
  unicode.is_printable(char) and not char.is_space() and not unicode.is_default_ignorable(char)
}

pub data Entry { change: Change, reason: Reason, at: Moment }

// This rests on the type alone, so it covers an entry that's read from a save too.
pub proof fn every_entry_has_a_reason(entry: Entry) { claim not entry.reason.is_blank() }

// `undone` has the entries that can be redone, with the next one last.
pub type Ledger {
  pub readonly reported: List<Figures>,
  pub readonly entries: List<Entry> = [],
  pub readonly undone: List<Entry> = [],
}
  // These cover any run of records, undos and redos, and any method that's added later.
  claim every method { @reported == old @reported }
  claim every method {
    if old @holds_together() { @holds_together() }
  }

pub Ledger is Json

pub fn Ledger.new(take reported: List<Figures>) -> Ledger {
  claim result.reported == reported and result.figures() == reported
  claim result.holds_together()

  Ledger { reported }
}

pub fn Ledger.figures(self) -> List<Figures> {
  claim result == replayed(@reported, @entries)

  var rows = @reported
  for entry in @entries { rows = after(rows, entry.change) }
  rows
}

// Only a damaged save has an entry that doesn't fit, and `is_sound` finds those.
fn after(rows: [Figures], change: Change) -> List<Figures> {
  if change.fits(rows) { change.applied_to(rows) } else { rows }
}

spec fn replayed(reported: List<Figures>, entries: [Entry]) -> List<Figures> {
  require reported.size <= Size.max_items()
  claim result.size == reported.size

  last = entries.last() else return reported
  after(replayed(reported, entries[..entries.size - 1]), last.change)
}

// Every entry, undone or not, in the order in which they were recorded.
spec fn Ledger.history(self) -> [Entry] { @entries + @undone.reversed() }

// Each entry fits the figures that those before it leave.
spec fn follow_on(reported: List<Figures>, entries: [Entry]) -> Bool {
  require reported.size <= Size.max_items()

  every at, entry in entries { entry.change.fits(replayed(reported, entries[..at])) }
}

pub spec fn Ledger.holds_together(self) -> Bool { follow_on(@reported, @history()) }

// `seen` has the figures on which the clerk decided. Returns false if the change doesn't fit
// today's, or if one of its precincts has changed since.
pub fn Ledger.record(edit self, entry: Entry, seen: [Figures]) -> Bool {
  // Whatever the kind of change, it alters no precinct that the clerk hasn't seen as it stands.
  claim every row, figures in old @figures() {
    @figures()[row] == figures or seen.get(row) == figures
  }

  claim result
    == (entry.change.fits(old @figures())
      and every row in entry.change.rows() { seen.get(row) == (old @figures()).get(row) })

  claim if result { @entries == old @entries + [entry] } else { identical(self, old self) }
  claim if result { @figures() == entry.change.applied_to(old @figures()) }
  claim if result { @undone.is_empty() }

  today = @figures()
  if entry.change.is_overtaken(seen, today) or not entry.change.fits(today) { return false }
  @entries.push(entry)
  @undone.clear()
  true
}

pub fn Ledger.undo(edit self) -> ignorable Entry? {
  claim result == (old @entries).last()
  claim @history() == old @history()
  claim @entries.size == max(0, old @entries.size - 1)

  // The figures are those from before the latest entry, however long ago that was made.
  claim @figures() == replayed(@reported, (old @entries)[..@entries.size])
  claim if old @holds_together() and (old @entries).last() is some(latest) {
    latest.change.fits(@figures()) and latest.change.applied_to(@figures()) == old @figures()
  }

  entry = try @entries.pop()
  @undone.push(entry)
  entry
}

pub fn Ledger.redo(edit self) -> ignorable Entry? {
  claim result == (old @undone).last()
  claim @history() == old @history()
  claim @undone.size == max(0, old @undone.size - 1)

  // The change that was undone last is made again, in full.
  claim if old @holds_together() and (old @undone).last() is some(next) {
    next.change.fits(old @figures()) and @figures() == next.change.applied_to(old @figures())
  }

  entry = try @undone.pop()
  @entries.push(entry)
  entry
}

// Whether each entry, undone or not, follows from those before it.
pub fn Ledger.is_sound(self) -> Bool {
  claim result == @holds_together()

  var rows = @reported
  for done, entry in @entries + @undone.reversed() {
    invariant rows == replayed(@reported, @history()[..done])
    invariant follow_on(@reported, @history()[..done])

    if not entry.change.fits(rows) { return false }
    rows = entry.change.applied_to(rows)
  }

  true
}

// One undo takes back the whole of a change, such as both sides of a reassignment. The page never
// calls this. It's here for its claim.
pub fn record_and_undo(start: Ledger, entry: Entry) -> Ledger {
  claim result.figures() == start.figures() and result.entries == start.entries

  var ledger = start
  if ledger.record(entry, start.figures()) { ledger.undo() }
  ledger
}
