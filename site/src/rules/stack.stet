// Where the journal leaves the clerk's work: today's figures, and what Undo and Redo would act on.
import ./change { Change, taking_back_restores }
import ./figures { Figures }
import ./news { News }

// A change, with its number in the journal.
pub data Numbered { number: Int, change: Change }

// Undo acts on the last of `standing`, and Redo on the last of `redoable`.
pub type Stack {
  pub readonly reported: List<Figures>,
  pub readonly figures: List<Figures>,
  pub readonly standing: List<Numbered> = [],
  pub readonly redoable: List<Numbered> = [],
}
  // Whatever has been undone and redone, the figures are just those of the changes that stand.
  claim @figures == replayed(@reported, @standing)
  claim follow_on(@reported, @standing + @redoable.reversed())

pub spec fn replayed(reported: List<Figures>, changes: [Numbered]) -> List<Figures> {
  require reported.size <= Size.max_items()
  claim result.size == reported.size

  last = changes.last() else return reported
  rows = replayed(reported, changes[..changes.size - 1])
  if last.change.fits(rows) { last.change.applied_to(rows) } else { rows }
}

// Each change fits the figures that those before it leave.
spec fn follow_on(reported: List<Figures>, changes: [Numbered]) -> Bool {
  require reported.size <= Size.max_items()

  every at, it in changes { it.change.fits(replayed(reported, changes[..at])) }
}

pub fn Stack.new(reported: [Figures]) -> Stack { Stack { reported, figures: reported } }

pub fn Stack.push(edit self, next: Numbered) {
  require next.change.fits(@figures)

  @figures = next.change.applied_to(@figures)
  @standing.push(next)
  @redoable.clear()
}

pub fn Stack.undo(edit self) {
  latest = @standing.pop() else return
  proof taking_back_restores(latest.change, replayed(@reported, @standing))
  @figures = latest.change.taken_back_from(@figures)
  @redoable.push(latest)
}

pub fn Stack.redo(edit self) {
  next = @redoable.pop() else return
  @figures = next.change.applied_to(@figures)
  @standing.push(next)
}

// The news of the updates that stand, oldest first.
pub fn Stack.heard(self) -> List<News> {
  @standing.flat_map(it => if it.change is :update(update) { update.news } else { [] })
}

pub fn Stack.received(self) -> List<Figures> { news.last_received(@reported, @heard()) }

pub fn Stack.news_in(self, sent: [Figures]) -> List<News> {
  news.news_in(sent, @received(), @figures)
}
