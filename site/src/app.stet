import router
import widgets/dialog
import widgets/toasts
import widgets/tooltips
import ./commands
import ./desk
import ./review
import ./rules/ledger { Ledger }
import ./views/changes { ChangeForm }
import ./views/front { Front }
import ./views/masthead { Masthead }
import ./views/reassign { ReassignDialog }
import ./views/returns { Returns }
import ./views/review_dialog { ReviewDialog }
import ./views/side { Sidebar }

// No hint, filter or edit can record a change by itself. Only the form that asks for a reason does.
claim never uses Ledger.record except [ChangeForm]

// Nor can one undo, redo or start over.
claim never uses Ledger.undo except [masthead.UndoAndRedo, commands.press]
claim never uses Ledger.redo except [masthead.UndoAndRedo, commands.press]
claim never uses desk.start_over except [Masthead]
claim before desk.start_over() { dialog.confirm returned true }

// And nothing can go around those to write to the saved work.
claim never uses Storage.set except [
  desk.record,
  desk.undo,
  desk.redo,
  desk.start_over,
  desk.change_set_aside,
]

task guard_unsaved_work {
  run while desk.has_unsaved_work or review.pending is not none or review.reassigning is not none

  await router.ask_before_leaving("Leave, and lose what hasn't been saved?")
}

view Page() {
  <div class="page" on.keydown={commands.press(event)}>
    <Masthead/>
    <main>
      if desk.is_save_unreadable {
        <p class="alert warning" role="alert">
          "Your saved work couldn't be read, so these are the figures as first reported."
        </p>
      }
      if desk.has_unsaved_work {
        <p class="alert danger" role="alert">
          "Your latest changes couldn't be saved in this browser. Download the journal from the ⋯ menu before you leave."
        </p>
      }
      <Front/>
      <div class="workspace"><Returns/><Sidebar/></div>
    </main>
    if review.pending is some(proposal) { <ReviewDialog proposal={proposal}/> }
    if review.reassigning is some(row) {
      <ReassignDialog row={row} on.close={review.end_reassigning()}/>
    }
    <dialog.ConfirmDialog/>
    <toasts.ToastList/>
    <tooltips.Tooltips delay={80ms}/>
  </div>
}
