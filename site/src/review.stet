// A change that's waiting for its reason. Until it has one, it's in no figure and no total.
import ./rules/change { Change }

// `origin` is the id of the element that gets the focus back afterward.
pub data Proposal { change: Change, origin: Text, suggested_reason: Text = "" }

pub var pending: Proposal? = none

// The row for which the clerk is filling in a reassignment.
pub var reassigning: Size? = none

// One tap can both finish an edit and press a button, and then the edit comes first.
pub fn propose(take proposal: Proposal) {
  if @pending is none { @pending = proposal }
}

pub fn close() {
  if @pending.take() is some(proposal) { Window.focus(proposal.origin) }
}

pub fn begin_reassigning(row: Size) {
  if @pending is none { @reassigning = row }
}

pub fn end_reassigning() { @reassigning = none }
