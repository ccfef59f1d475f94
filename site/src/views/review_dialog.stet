// Asks for the reason for a proposed change.
import widgets/dialog
import ../desk
import ../review { Proposal }
import ./changes { ChangeForm }

// A stray click outside doesn't close it, so that can't lose a half-written reason.
pub view ReviewDialog(proposal: Proposal) {
  <dialog.AlertDialog aria-label="Record this change?" on.close={review.close()}>
    <ChangeForm
      change={proposal.change}
      suggested_reason={proposal.suggested_reason}
      on.close={review.close()}
    >
      <hgroup>
        <h2>"Record this change?"</h2>
        <p>"The figures first reported are kept, and your reason goes in the journal."</p>
      </hgroup>
      if not proposal.change.fits(desk.figures) {
        <p class="alert danger" role="alert">
          "These figures were just changed in another tab. Cancel, and look again."
        </p>
      }
    </ChangeForm>
  </dialog.AlertDialog>
}
