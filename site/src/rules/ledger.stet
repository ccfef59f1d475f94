// The figures as they were first reported, and a journal of every change, undo and redo since.
// Nothing is ever written over: today's figures are worked out from those two.
import json { Json }
import unicode
import ./change { Change, Correction, are_differences, differences }
import ./figures { Figure, Figures }
import ./news { Update }
import ./stack { Numbered, Stack, replayed }

pub type Reason = Text where not it.is_blank()

// A new reason needs something that can be seen. The type doesn't ask for that, since one entry
// that lacked it would make the whole save unreadable.
pub fn reason_from(typed: Str) -> Reason? {
  claim if result is some(reason) { reason.chars.any(char => is_visible(char)) }

  reason = try Reason.of(unicode.trim(typed))
  if reason.chars.any(char => is_visible(char)) { reason } else { none }
}

fn is_visible(char: Char) -> Bool {
  unicode.is_printable(char) and not char.is_space() and not unicode.is_default_ignorable(char)
}

pub data Entry { change: Change, reason: Reason, at: Moment }

// This rests on the type alone, so it covers an entry that's read from a save too.
pub proof fn every_entry_has_a_reason(entry: Entry) { claim not entry.reason.is_blank() }

// An undo or a redo names its change by number. Older saves didn't keep the time of an undo.
pub type Line = recorded(Entry) | undid(number: Int, at: Moment?) | redid(number: Int, at: Moment)

pub fn Line.time(self) -> Moment? {
  match self {
    :recorded(entry) => entry.at
    :undid(_, at) => at
    :redid(_, at) => at
  }
}

fn Line.fits(self, stack: Stack) -> Bool {
  match self {
    :recorded(entry) => entry.change.fits(stack.figures)
    :undid(number, _) => stack.standing.last()?.number == number
    :redid(number, _) => stack.redoable.last()?.number == number
  }
}

// The rows that it changes, given the stack before it.
fn Line.rows(self, stack: Stack) -> List<Size> {
  match self {
    :recorded(entry) => entry.change.rows()
    :undid(_, _) => stack.standing.last()?.change.rows() else []
    :redid(_, _) => stack.redoable.last()?.change.rows() else []
  }
}

// Only a damaged save has a line that doesn't fit, and `is_sound` finds those.
fn after(take stack: Stack, number: Int, line: Line) -> Stack {
  if not line.fits(stack) { return stack }
  match line {
    :recorded(entry) => stack.push(Numbered { number, change: entry.change })
    :undid(_, _) => stack.undo()
    :redid(_, _) => stack.redo()
  }

  stack
}

// A line's number is its place in the journal, counting from 1.
pub type Ledger { pub readonly reported: List<Figures>, pub readonly journal: List<Line> }
  // These cover any run of records, undos and redos, and any method that's added later.
  claim every method { @reported == old @reported }
  claim every method {
    if old @holds_together() { @holds_together() }
  }
  // No line is ever removed, changed or renumbered.
  claim every method {
    every at, line in old @journal { @journal.get(at) == line }
  }

pub Ledger is Json {
  version = 2

  // Under a new name, a tab with the older page would take this for a save with no work in it.
  journal as "entries"

  fn upgrade(take old: LedgerV1) -> Ledger {
    var journal = (old.entries + old.undone.reversed()).map(entry => Line.recorded(entry))
    for at in reverse old.entries.size..journal.size { journal.push(:undid(at + 1, none)) }
    Ledger { reported: old.reported, journal }
  }
}

// A save from before the journal kept its undos. `undone` has the next one to redo last.
data LedgerV1 { reported: List<Figures>, entries: List<Entry> = [], undone: List<Entry> = [] }
pub LedgerV1 is Json

pub fn Ledger.new(take reported: List<Figures>) -> Ledger {
  claim result.reported == reported and result.figures() == reported
  claim result.holds_together()

  Ledger { reported, journal: [] }
}

spec fn played(reported: List<Figures>, lines: [Line]) -> Stack {
  require reported.size <= Size.max_items() and lines.size <= Size.max_items()
  claim result.reported == reported and result.standing.size + result.redoable.size <= lines.size

  last = lines.last() else return Stack(reported)
  after(played(reported, lines[..lines.size - 1]), lines.size, last)
}

pub fn Ledger.stack(self) -> Stack {
  claim result == played(@reported, @journal)

  var stack = Stack(@reported)
  for at, line in @journal {
    // This bounds the stack's lists, which shows other proofs that the call returns.
    invariant stack == played(@reported, @journal[..at])

    stack = after(stack, at + 1, line)
  }

  stack
}

pub fn Ledger.figures(self) -> List<Figures> {
  claim result == replayed(@reported, @stack().standing)

  @stack().figures
}

// Each line fits what those before it leave.
pub spec fn Ledger.holds_together(self) -> Bool {
  every at, line in @journal { line.fits(played(@reported, @journal[..at])) }
}

// `seen` has the figures on which the clerk decided. Returns false if the change doesn't fit
// today's, or if one of its precincts has changed since.
pub fn Ledger.record(edit self, entry: Entry, seen: [Figures]) -> Bool {
  // Whatever the kind of change, it alters no precinct that the clerk hasn't seen as it stands.
  claim every row, figures in old @figures() {
    @figures()[row] == figures or seen.get(row) == figures
  }

  claim result
    == (entry.change.fits(old @figures())
      and every row in entry.change.rows() { seen.get(row) == (old @figures()).get(row) })

  claim if result {
    @journal == old @journal + [:recorded(entry)]
  } else {
    identical(self, old self)
  }

  claim if result { @figures() == entry.change.applied_to(old @figures()) }
  claim if result {
    @stack().standing
      == old @stack().standing + [Numbered { number: @journal.size, change: entry.change }]
  }

  claim if result { @stack().redoable.is_empty() }

  today = @figures()
  if entry.change.touches_changed_precinct(seen, today) or not entry.change.fits(today) {
    return false
  }

  @journal.push(:recorded(entry))

  // Without this step, only the thorough search finds the proof.
  prove @figures() == entry.change.applied_to(today)
  true
}

// `update` has the news that the clerk saw in `sent`, with her choices. Returns false if that's no
// longer the file's news, if there is none, or if a conflict lacks its choice.
pub fn Ledger.receive(
  edit self,
  sent: [Figures],
  update: Update,
  reason: Reason,
  at: Moment,
) -> Bool {
  require sent.size == @reported.size
  spec before = old @figures()
  spec received = old @stack().received()

  // It's recorded, as one line, just when it has all the news, and a choice for each conflict
  // alone.
  claim result
    == (update.news.map(it => it.undecided()) == old @stack().news_in(sent)
      and not update.news.is_empty()
      and every it in update.news {
        (it.choice is none) == (it.mine == it.received or it.mine == it.sent)
      })

  claim if result {
    @journal == old @journal + [:recorded(Entry { change: :update(update), reason, at })]
  } else {
    identical(self, old self)
  }

  // The file's figure is taken, unless she kept hers.
  claim if result {
    every it in update.news {
      @figures()[it.row].get(it.figure)
        == if it.choice == :keep_mine { it.mine } else { some(it.sent) }
    }
  }

  // A figure changes only to one that the file has news of, so none is ever blanked.
  claim every row in 0..sent.size {
    every figure: Figure {
      now = @figures()[row].get(figure)
      now == before[row].get(figure)
        or (now is not none and now == sent[row].get(figure) and now != received[row].get(figure))
    }
  }

  // The clerk's own figure is never overwritten, unless she chose that.
  claim every row in 0..sent.size {
    every figure: Figure {
      mine = before[row].get(figure)
      mine == received[row].get(figure)
        or @figures()[row].get(figure) == mine
        or any it in update.news {
          it.row == row and it.figure == figure and it.mine == mine and it.choice == :take_the_files
        }
    }
  }

  // Straight afterward, the same file has nothing new.
  claim if result { @stack().news_in(sent).is_empty() }

  if update.news.map(it => it.undecided()) != @stack().news_in(sent) { return false }
  proof news.choices_leave_the_news(update.news, sent, received, before, @stack().news_in(sent))
  if not @record(Entry { change: :update(update), reason, at }, @figures()) { return false }
  proof change.updating_settles(update, before, @figures())
  prove @stack().received() == news.after_hearing(update.news, received)
  prove every row in 0..sent.size {
    every figure: Figure {
      sent[row].get(figure) is none or sent[row].get(figure) == @stack().received()[row].get(figure)
    }
  }

  true
}

pub fn Ledger.undo(edit self, now: Moment) -> ignorable Numbered? {
  claim result == (old @stack()).standing.last()
  claim if result is none { identical(self, old self) }
  claim if result is some(latest) {
    @journal == old @journal + [:undid(latest.number, now)]
      and @stack().standing + [latest] == old @stack().standing
      and @stack().redoable == old @stack().redoable + [latest]
  }

  // The figures are those from before the latest change, however long ago that was made.
  claim if result is some(latest) {
    latest.change.fits(@figures()) and latest.change.applied_to(@figures()) == old @figures()
  }

  stack = @stack()
  latest = try stack.standing.last()
  @journal.push(:undid(latest.number, now))
  latest
}

pub fn Ledger.redo(edit self, now: Moment) -> ignorable Numbered? {
  claim result == (old @stack()).redoable.last()
  claim if result is none { identical(self, old self) }
  claim if result is some(next) {
    @journal == old @journal + [:redid(next.number, now)]
      and @stack().standing == old @stack().standing + [next]
      and @stack().redoable + [next] == old @stack().redoable
  }

  // The change that was undone last is made again, in full.
  claim if result is some(next) {
    next.change.fits(old @figures()) and @figures() == next.change.applied_to(old @figures())
  }

  stack = @stack()
  next = try stack.redoable.last()
  @journal.push(:redid(next.number, now))
  next
}

// The figures that each line changed, with what they were and what they became.
pub fn Ledger.revisions(self) -> List<List<Correction>> {
  claim result.size == @journal.size
  claim every at, revised in result {
    are_differences(
      revised,
      played(@reported, @journal[..at]).figures,
      played(@reported, @journal[..at + 1]).figures,
    )
  }

  var stack = Stack(@reported), all = List<List<Correction>>()
  for at, line in @journal {
    invariant stack == played(@reported, @journal[..at])

    rows = line.rows(stack)
    before = copy stack.figures
    stack = after(stack, at + 1, line)
    all.push(differences(rows, before, stack.figures))
  }

  all
}

// Whether each line follows from those before it.
pub fn Ledger.is_sound(self) -> Bool {
  claim result == @holds_together()

  var stack = Stack(@reported)
  for done, line in @journal {
    invariant stack == played(@reported, @journal[..done])

    if not line.fits(stack) { return false }
    stack = after(stack, done + 1, line)
  }

  true
}
