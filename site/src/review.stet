// A change that's waiting for its reason. Until it has one, it's in no figure and no total.
import extra/data_table/grid
import ./desk
import ./rules/change { Change, Correction }
import ./rules/figures { Figure }
import ./sheet { TableRow }

// `origin` is the id of the element that gets the focus back afterward.
pub data Proposal { change: Change, origin: Text, suggested_reason: Text = "" }

pub var pending: Proposal? = none

// The row for which the clerk is filling in a reassignment.
pub var reassigning: Size? = none

// The canvass in which either of those was begun. Its rows mean nothing in any other.
var canvass: desk.CanvassId? = none

pub live is_open = @pending is not none or @reassigning is not none
pub live is_for_earlier_canvass = @is_open and @canvass != desk.canvass

// One tap can both finish an edit and press a button, and then the edit comes first.
pub fn propose(take proposal: Proposal) {
  if @pending is none { (@pending, @canvass) = (proposal, desk.canvass) }
}

// The grid's edits are only proposed, as one correction.
pub fn propose_edits(edits: [grid.Edit<TableRow>], origin: Str) {
  var corrections = List<Correction>()
  for it in edits {
    for figure in Figure.all {
      (from, to) = (it.before.figures.get(figure), it.after.figures.get(figure))
      if from != to {
        corrections.push(Correction { row: it.before.index, figure, from, to })
      }
    }
  }

  if not corrections.is_empty() { propose(Proposal { change: :correct(corrections), origin }) }
}

pub fn close() {
  if @pending.take() is some(proposal) { Window.focus(proposal.origin) }
}

pub fn begin_reassigning(row: Size) {
  if @pending is none { (@reassigning, @canvass) = (row, desk.canvass) }
}

pub fn end_reassigning() { @reassigning = none }

pub fn abandon() { (@pending, @reassigning) = (none, none) }
