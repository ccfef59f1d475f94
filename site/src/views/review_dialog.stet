// Asks for the reason for a proposed change.
import widgets/dialog
import ../review { Proposal }
import ./changes { ChangeForm }

// A stray click outside doesn't close it, so that can't lose a half-written reason.
pub view ReviewDialog(proposal: Proposal) {
  <dialog.AlertDialog aria-label="Record this change?" on.close={review.close()}>
    <ChangeForm
      change={proposal.change}
      suggested_reason={proposal.suggested_reason}
      on.close={review.close()}
    >
      <hgroup>
        <h2>"Record this change?"</h2>
        <p>"The figures first reported are kept, and your reason goes in the journal."</p>
      </hgroup>
    </ChangeForm>
  </dialog.AlertDialog>
}
