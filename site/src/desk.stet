// The clerk's work, which is saved in the browser, and all that follows from it. Nothing here knows
// how the table is filtered.
import json { Json }
import storage
import ./county/county
import ./rules/change { Change }
import ./rules/figures { Figures }
import ./rules/hints { Hint }
import ./rules/ledger { Entry, Ledger, Reason }
import ./rules/tally { Tally, verdict_on }

data Work { books: Ledger, set_aside: List<Hint> = [] }
Work is Json { is_saved = true }

// A journal only makes sense over the figures that it was written against. Each of the ledger's
// methods keeps both halves of this true.
spec fn is_usable(work: Work) -> Bool {
  work.books.reported == county.reported and work.books.holds_together()
}

fn fresh_work() -> Work {
  claim is_usable(result)

  Work { books: Ledger(county.reported) }
}

fn read_work(text: Str) -> Work? {
  claim if result is some(work) { is_usable(work) }

  work = try json.try_decode<Work>(text)
  if work.books.reported == county.reported and work.books.is_sound() { work } else { none }
}

// A save is refused whole, so a mistaken refusal would cost the clerk all of her work.
pub proof fn usable_work_reads_back(work: Work) {
  require is_usable(work)
  claim read_work(json.encode(work)) == work
}

// The slot's own notice of a failed save doesn't come back once it's dismissed, so the page draws
// one.
live store =
  storage.slot("canvass", fresh_work(), from_text: read_work, area: :unsent, shows_notice: false)

pub live is_save_unreadable = @store.is_unreadable
pub live has_unsaved_work = @store.has_failed
pub live books = @store.value.books
pub live stack = @books.stack()
pub live figures = @stack.figures
pub live totals = Tally.of(@figures)
pub live verdict = verdict_on(@figures)

live all_hints = hints.find(@figures, county.halls)
pub live open_hints = @all_hints.filter(hint => not @store.value.set_aside.has(hint))
pub live hints_set_aside = @all_hints.size - @open_hints.size

pub fn hints_for(row: Size) -> List<Hint> {
  @open_hints.filter(hint => hint.change().rows().has(row))
}

// How many other hints would explain one of the same precincts.
pub fn rivals_of(hint: Hint) -> Int {
  rows = hint.change().rows()
  @open_hints.count(other => other != hint and other.change().rows().any(row => rows.has(row)))
}

pub fn set_aside(hint: Hint) { change_set_aside(list => list.push(hint)) }

pub fn bring_back_hints() { change_set_aside(list => list.clear()) }

// This is the only write that a hint's buttons can reach, and it doesn't hand them the books.
fn change_set_aside(make_change: pure fn(edit List<Hint>)) {
  @store.change(work => make_change(edit work.set_aside))
}

// Returns false if another tab got to one of its precincts first.
pub fn record(change: Change, reason: Reason, seen: [Figures]) -> Bool {
  entry = Entry { change, reason, at: Clock.now() }
  @store.change(work => work.books.record(entry, seen))
}

// These act on the newest save, which this tab may not have heard of, so they return their change.
pub fn undo() -> Change? {
  now = Clock.now()
  @store.change(work => work.books.undo(now))?.change
}

pub fn redo() -> Change? {
  now = Clock.now()
  @store.change(work => work.books.redo(now))?.change
}

pub fn start_over() { @store.set(fresh_work()) }
