// The figures as they were first reported, and a journal of every change, undo and redo since.
// Nothing is ever written over: today's figures are worked out from those two.
import json { Json }
import unicode
import ./change { Change, Correction, are_differences, differences }
import ./figures { Figures }
import ./news { Update }
import ./stack { Numbered, Stack, replayed }

pub type Reason = Text where not it.is_blank()

// A new reason needs something that can be seen. The type doesn't ask for that, since one entry
// that lacked it would make the whole save unreadable.
pub fn reason_from(typed: Str) -> Reason? {
  claim if result is some(reason) { reason.chars.any(char => is_visible(char)) }

  reason = try Reason.of(unicode.trim(typed))
  if reason.chars.any(char => is_visible(char)) { reason } else { none }
}

fn is_visible(char: Char) -> Bool {
  unicode.is_printable(char) and not char.is_space() and not unicode.is_default_ignorable(char)
}

pub data Entry { change: Change, reason: Reason, at: Moment }

// This rests on the type alone, so it covers an entry that's read from a save too.
pub proof fn every_entry_has_a_reason(entry: Entry) { claim not entry.reason.is_blank() }

// An undo or a redo names its change by number. Older saves didn't keep the time of an undo.
pub type Line = recorded(Entry) | undid(number: Int, at: Moment?) | redid(number: Int, at: Moment)

pub fn Line.time(self) -> Moment? {
  match self {
    :recorded(entry) => entry.at
    :undid(_, at) => at
    :redid(_, at) => at
  }
}

fn Line.fits(self, stack: Stack) -> Bool {
  match self {
    :recorded(entry) => entry.change.fits(stack.figures)
    :undid(number, _) => stack.standing.last()?.number == number
    :redid(number, _) => stack.redoable.last()?.number == number
  }
}

// The rows that it changes, given the stack before it.
fn Line.rows(self, stack: Stack) -> List<Size> {
  match self {
    :recorded(entry) => entry.change.rows()
    :undid(_, _) => stack.standing.last()?.change.rows() else []
    :redid(_, _) => stack.redoable.last()?.change.rows() else []
  }
}

// Only a damaged save has a line that doesn't fit, and `is_sound` finds those.
fn after(take stack: Stack, number: Int, line: Line) -> Stack {
  if not line.fits(stack) { return stack }
  match line {
    :recorded(entry) => stack.push(Numbered { number, change: entry.change })
    :undid(_, _) => stack.undo()
    :redid(_, _) => stack.redo()
  }

  stack
}

// A line's number is its place in the journal, counting from 1.
pub type Ledger { pub readonly reported: List<Figures>, pub readonly journal: List<Line> }
  // These cover any run of records, undos and redos, and any method that's added later.
  claim every method { @reported == old @reported }
  claim every method {
    if old @holds_together() { @holds_together() }
  }
  // No line is ever removed, changed or renumbered.
  claim every method {
    every at, line in old @journal { @journal.get(at) == line }
  }

pub Ledger is Json {
  version = 2

  // Under a new name, a tab with the older page would take this for a save with no work in it.
  journal as "entries"

  fn upgrade(take old: LedgerV1) -> Ledger {
    var journal = (old.entries + old.undone.reversed()).map(entry => Line.recorded(entry))
    for at in reverse old.entries.size..journal.size { journal.push(:undid(at + 1, none)) }
    Ledger { reported: old.reported, journal }
  }
}

// A save from before the journal kept its undos. `undone` has the next one to redo last.
data LedgerV1 { reported: List<Figures>, entries: List<Entry> = [], undone: List<Entry> = [] }
pub LedgerV1 is Json

pub fn Ledger.new(take reported: List<Figures>) -> Ledger {
  claim result.reported == reported and result.figures() == reported
  claim result.holds_together()

  Ledger { reported, journal: [] }
}

spec fn played(reported: List<Figures>, lines: [Line]) -> Stack {
  require reported.size <= Size.max_items() and lines.size <= Size.max_items()
  claim result.reported == reported and result.standing.size + result.redoable.size <= lines.size

  last = lines.last() else return Stack(reported)
  after(played(reported, lines[..lines.size - 1]), lines.size, last)
}

pub fn Ledger.stack(self) -> Stack {
  claim result == played(@reported, @journal)

  var stack = Stack(@reported)
  for at, line in @journal { stack = after(stack, at + 1, line) }
  stack
}

pub fn Ledger.figures(self) -> List<Figures> {
  claim result == replayed(@reported, @stack().standing)

  @stack().figures
}

// Each line fits what those before it leave.
pub spec fn Ledger.holds_together(self) -> Bool {
  every at, line in @journal { line.fits(played(@reported, @journal[..at])) }
}

// `seen` has the figures on which the clerk decided. Returns false if the change doesn't fit
// today's, or if one of its precincts has changed since.
pub fn Ledger.record(edit self, entry: Entry, seen: [Figures]) -> Bool {
  // Whatever the kind of change, it alters no precinct that the clerk hasn't seen as it stands.
  claim every row, figures in old @figures() {
    @figures()[row] == figures or seen.get(row) == figures
  }

  claim result
    == (entry.change.fits(old @figures())
      and every row in entry.change.rows() { seen.get(row) == (old @figures()).get(row) })

  claim if result {
    @journal == old @journal + [:recorded(entry)]
  } else {
    identical(self, old self)
  }

  claim if result { @figures() == entry.change.applied_to(old @figures()) }
  claim if result {
    @stack().standing
      == old @stack().standing + [Numbered { number: @journal.size, change: entry.change }]
  }

  claim if result { @stack().redoable.is_empty() }

  today = @figures()
  if entry.change.is_overtaken(seen, today) or not entry.change.fits(today) { return false }
  @journal.push(:recorded(entry))

  // Without this step, only the thorough search finds the proof.
  prove @figures() == entry.change.applied_to(today)
  true
}

// `update` has the news that the clerk saw in `sent`, with her choices. Returns false if that's no
// longer the file's news, if there is none, or if a conflict lacks its choice.
pub fn Ledger.receive(
  edit self,
  sent: [Figures],
  update: Update,
  reason: Reason,
  at: Moment,
) -> Bool {
  if update.news.map(it => it.undecided()) != @stack().news_in(sent) { return false }
  @record(Entry { change: :update(update), reason, at }, @figures())
}

pub fn Ledger.undo(edit self, now: Moment) -> ignorable Numbered? {
  claim result == (old @stack()).standing.last()
  claim if result is none { identical(self, old self) }
  claim if result is some(latest) {
    @journal == old @journal + [:undid(latest.number, now)]
      and @stack().standing + [latest] == old @stack().standing
      and @stack().redoable == old @stack().redoable + [latest]
  }

  // The figures are those from before the latest change, however long ago that was made.
  claim if result is some(latest) {
    latest.change.fits(@figures()) and latest.change.applied_to(@figures()) == old @figures()
  }

  stack = @stack()
  latest = try stack.standing.last()
  @journal.push(:undid(latest.number, now))
  latest
}

pub fn Ledger.redo(edit self, now: Moment) -> ignorable Numbered? {
  claim result == (old @stack()).redoable.last()
  claim if result is none { identical(self, old self) }
  claim if result is some(next) {
    @journal == old @journal + [:redid(next.number, now)]
      and @stack().standing == old @stack().standing + [next]
      and @stack().redoable + [next] == old @stack().redoable
  }

  // The change that was undone last is made again, in full.
  claim if result is some(next) {
    next.change.fits(old @figures()) and @figures() == next.change.applied_to(old @figures())
  }

  stack = @stack()
  next = try stack.redoable.last()
  @journal.push(:redid(next.number, now))
  next
}

// The figures that each line changed, with what they were and what they became.
pub fn Ledger.revisions(self) -> List<List<Correction>> {
  claim result.size == @journal.size
  claim every at, revised in result {
    are_differences(
      revised,
      played(@reported, @journal[..at]).figures,
      played(@reported, @journal[..at + 1]).figures,
    )
  }

  var stack = Stack(@reported), all = List<List<Correction>>()
  for at, line in @journal {
    invariant stack == played(@reported, @journal[..at])

    rows = line.rows(stack)
    before = copy stack.figures
    stack = after(stack, at + 1, line)
    all.push(differences(rows, before, stack.figures))
  }

  all
}

// Whether each line follows from those before it.
pub fn Ledger.is_sound(self) -> Bool {
  claim result == @holds_together()

  var stack = Stack(@reported)
  for done, line in @journal {
    invariant stack == played(@reported, @journal[..done])

    if not line.fits(stack) { return false }
    stack = after(stack, done + 1, line)
  }

  true
}

// One undo takes back the whole of a change, such as both sides of a reassignment. The page never
// calls this. It's here for its claim.
pub fn record_and_undo(start: Ledger, entry: Entry) -> Ledger {
  claim result.figures() == start.figures() and result.stack().standing == start.stack().standing

  var ledger = start
  if ledger.record(entry, start.figures()) { ledger.undo(entry.at) }
  ledger
}
