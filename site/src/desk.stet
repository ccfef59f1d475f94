// The clerk's work, which is saved in the browser, and all that follows from it. Nothing here knows
// how the table is filtered.
import json { Json }
import page
import storage
import ./county/county { County }
import ./county/larkin
import ./returns_file/returns_file { FirstReturns }
import ./rules/change { Change }
import ./rules/figures { Figures }
import ./rules/hints { Hint }
import ./rules/ledger { Entry, Ledger, Reason }
import ./rules/news { Update }
import ./rules/tally { Tally, verdict_on }

pub const save_key = "canvass"

// This tells one canvass from any other, even one with the same figures. The first has no uuid.
pub data CanvassId { uuid: Text = "" }

// `own_county` is none while the clerk works on the sample.
data Work {
  books: Ledger,
  set_aside: List<Hint> = [],
  own_county: County? = none,
  canvass: CanvassId = CanvassId {},
}

Work is Json { is_saved = true }

fn Work.is_of_its_county(self) -> Bool {
  own = @own_county else return @books.reported == larkin.reported
  not own.precincts.is_empty() and own.precincts.size == @books.reported.size
}

// A journal only makes sense over the figures that it was written against. Each of the ledger's
// methods keeps both halves of this true.
spec fn is_usable(work: Work) -> Bool { work.is_of_its_county() and work.books.holds_together() }

// Where a canvass gets its precincts and its first figures.
pub type Source = sample | own(name: Text, returns: FirstReturns)

fn fresh_work(source: Source) -> Work {
  claim is_usable(result)

  match source {
    :sample => Work { books: Ledger(larkin.reported) }
    :own(name, returns) => Work {
      books: Ledger(returns.reported),
      own_county: County { name, precincts: returns.precincts },
    }
  }
}

fn read_work(text: Str) -> Work? {
  claim if result is some(work) { is_usable(work) }

  work = try json.try_decode<Work>(text)
  if work.is_of_its_county() and work.books.is_sound() { work } else { none }
}

// A save is refused whole, so a mistaken refusal would cost the clerk all of her work.
pub proof fn usable_work_reads_back(work: Work) {
  require is_usable(work)
  claim read_work(json.encode(work)) == work
}

// The slot's own notice of a failed save doesn't come back once it's dismissed, so the page draws
// one.
live store = storage.slot(
  save_key,
  fresh_work(:sample),
  from_text: read_work,
  area: :unsent,
  shows_notice: false,
)

pub live has_unsaved_work = @store.has_failed
pub live canvass = @store.value.canvass
pub live is_sample = @store.value.own_county is none
pub live county = @store.value.own_county else larkin.sample
pub live books = @store.value.books
pub live stack = @books.stack()
pub live figures = @stack.figures
pub live received = @stack.received()
pub live totals = Tally.of(@figures)
pub live verdict = verdict_on(@figures)

live all_hints = hints.find(@figures, @county.halls())
pub live open_hints = @all_hints.filter(hint => not @store.value.set_aside.has(hint))
pub live hints_set_aside = @all_hints.size - @open_hints.size

live hints_by_row = by_row(@open_hints)

fn by_row(all: [Hint]) -> Map<Size, List<Hint>> {
  var found = Map<Size, List<Hint>>()
  for hint in all {
    for row in hint.change().rows() { found.get_or_insert(row, []).push(hint) }
  }

  found
}

pub fn hints_for(row: Size) -> List<Hint> { @hints_by_row.get(row) else [] }

// How many other hints would explain one of the same precincts.
pub fn rivals_of(hint: Hint) -> Int {
  touching = hint.change().rows().flat_map(row => hints_for(row))
  Set.of(touching.filter(other => other != hint)).size
}

// A tab may not have heard that another began a new canvass. What it meant for the old one then
// does nothing, and this returns none.
fn change_work<R: Owned>(
  meant_for: CanvassId,
  make_change: pure fn(edit Work) -> R,
) -> ignorable R? {
  @store.change(work => if work.canvass == meant_for { some(make_change(edit work)) } else { none })
}

pub fn set_aside(hint: Hint) { change_set_aside(list => list.push(hint)) }

pub fn bring_back_hints() { change_set_aside(list => list.clear()) }

// This is the only write that a hint's buttons can reach, and it doesn't hand them the books.
fn change_set_aside(make_change: pure fn(edit List<Hint>)) {
  change_work(copy @canvass, work => make_change(edit work.set_aside))
}

// Returns false if another tab got to one of its precincts first, or began a new canvass.
pub fn record(meant_for: CanvassId, change: Change, reason: Reason, seen: [Figures]) -> Bool {
  entry = Entry { change, reason, at: Clock.now() }
  change_work(meant_for, work => work.books.record(entry, seen)) == true
}

// Returns false if another tab has changed what's new in `sent`, or began a new canvass.
pub fn receive(meant_for: CanvassId, sent: [Figures], update: Update, reason: Reason) -> Bool {
  now = Clock.now()
  change_work(meant_for, work => work.books.receive(sent, update, reason, now)) == true
}

// These act on the newest save, which this tab may not have heard of, so they return their change.
pub fn undo() -> Change? {
  now = Clock.now()
  (try change_work(copy @canvass, work => work.books.undo(now)))?.change
}

pub fn redo() -> Change? {
  now = Clock.now()
  (try change_work(copy @canvass, work => work.books.redo(now)))?.change
}

pub fn start_over(meant_for: CanvassId) {
  change_work(meant_for, work => {
    work.books = Ledger(work.books.reported)
    work.set_aside.clear()
  })
}

// Returns false if the canvass that it would erase isn't the one that this tab showed.
pub fn begin(source: Source) -> Bool {
  fresh = Work { ..fresh_work(source), canvass: CanvassId { uuid: page.uuid() } }
  change_work(copy @canvass, work => work = copy fresh) is not none
}

// These three are all that unread_save.stet needs of the slot.
pub live latest_save = (@store.value, @store.is_unreadable)

pub fn unreadable_text() -> Text? {
  @store.read_again()
  if @store.is_unreadable { Storage.get(:unsent, save_key) } else { none }
}

pub fn drop_unreadable_save() {
  if unreadable_text() is none { return }

  // Any work that this tab shows is saved nowhere, and may need the room.
  shown = copy @store.found
  _ = Storage.set(:unsent, save_key, none)
  if shown is some(work) { @store.set(work) }
}
