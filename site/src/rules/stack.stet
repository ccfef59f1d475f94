// Where the journal leaves the clerk's work: today's figures, and what Undo and Redo would act on.
import ./change { Change, taking_back_restores }
import ./figures { Figures }
import ./news { News }

// A change, with its number in the journal.
pub data Numbered { number: Int, change: Change }

// Undo acts on the last of `standing`, and Redo on the last of `redoable`.
pub type Stack {
  pub readonly reported: List<Figures>,
  pub readonly figures: List<Figures>,
  pub readonly standing: List<Numbered> = [],
  pub readonly redoable: List<Numbered> = [],
}
  // Whatever has been undone and redone, the figures are just those of the changes that stand.
  claim @figures == replayed(@reported, @standing)
  claim follow_on(@reported, @standing + @redoable.reversed())

pub spec fn replayed(reported: List<Figures>, changes: [Numbered]) -> List<Figures> {
  require reported.size <= Size.max_items()
  claim result.size == reported.size

  last = changes.last() else return reported
  rows = replayed(reported, changes[..changes.size - 1])
  if last.change.fits(rows) { last.change.applied_to(rows) } else { rows }
}

// Each change fits the figures that those before it leave.
spec fn follow_on(reported: List<Figures>, changes: [Numbered]) -> Bool {
  require reported.size <= Size.max_items()

  every at, it in changes { it.change.fits(replayed(reported, changes[..at])) }
}

pub fn Stack.new(reported: [Figures]) -> Stack { Stack { reported, figures: reported } }

pub fn Stack.push(edit self, next: Numbered) {
  require next.change.fits(@figures)

  @figures = next.change.applied_to(@figures)
  @standing.push(next)
  @redoable.clear()
}

pub fn Stack.undo(edit self) {
  latest = @standing.pop() else return
  proof taking_back_restores(latest.change, replayed(@reported, @standing))
  @figures = latest.change.taken_back_from(@figures)
  @redoable.push(latest)
}

pub fn Stack.redo(edit self) {
  next = @redoable.pop() else return
  @figures = next.change.applied_to(@figures)
  @standing.push(next)
}

// The latest update that had news of a figure decides, and otherwise it's as first reported.
pub spec fn last_received(reported: List<Figures>, changes: [Numbered]) -> List<Figures> {
  require reported.size <= Size.max_items()
  claim result.size == reported.size

  last = changes.last() else return reported
  rows = last_received(reported, changes[..changes.size - 1])
  if last.change is :update(update) and update.news.all(it => it.row < rows.size) {
    news.after_hearing(update.news, rows)
  } else {
    rows
  }
}

pub fn Stack.received(self) -> List<Figures> {
  claim result == last_received(@reported, @standing)

  var rows = @reported
  for at, it in @standing {
    // The updates so far have been heard in turn.
    invariant rows == last_received(@reported, @standing[..at])

    if it.change is :update(update) { rows = news.after_hearing(update.news, rows) }
  }

  rows
}

pub fn Stack.news_in(self, sent: [Figures]) -> List<News> {
  news.news_in(sent, @received(), @figures)
}
