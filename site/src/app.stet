import router
import widgets/dialog
import widgets/floating
import widgets/toasts
import widgets/tooltips
import ./commands
import ./desk
import ./review
import ./rules/ledger { Ledger }
import ./unread_save
import ./views/changes { ChangeForm }
import ./views/earlier_canvass { EarlierCanvassDialog }
import ./views/front { Front }
import ./views/masthead { Masthead }
import ./views/new_canvass
import ./views/reassign { ReassignDialog }
import ./views/returns { Returns }
import ./views/review_dialog { ReviewDialog }
import ./views/sidebar { Sidebar }
import ./views/update

// No hint, filter or edit can record a change by itself. Only the forms that ask for a reason do.
claim never uses Ledger.record except [ChangeForm, update.UpdateForm]

// Nor can one undo, redo, start over, replace the county or discard an unread save.
claim never uses Ledger.undo except [masthead.UndoAndRedo, commands.press]
claim never uses Ledger.redo except [masthead.UndoAndRedo, commands.press]
claim never uses desk.start_over except [Masthead]
claim before desk.start_over(_) { dialog.confirm returned true }
claim never uses desk.begin except [new_canvass.Replacement]
claim before unread_save.discard(_) { dialog.confirm returned true }

// And nothing can go around those to write to the saved work.
claim never uses Storage.set except [
  desk.record,
  desk.receive,
  desk.undo,
  desk.redo,
  desk.start_over,
  desk.begin,
  desk.change_set_aside,
  unread_save.discard,
  unread_save.drop_earlier_ones,
]

task guard_unsaved_work {
  run while desk.has_unsaved_work or review.is_open

  await router.ask_before_leaving("Leave, and lose what hasn't been saved?")
}

view Page() {
  <title>"The Canvass: {desk.county.name} ballot reconciliation"</title>
  <div class="page" on.keydown={commands.press(event)}>
    <Masthead/>
    <main>
      if unread_save.kept is some(text) { <UnreadSave text={text}/> }
      if desk.has_unsaved_work {
        <p class="alert danger" role="alert">
          "Your latest changes couldn't be saved in this browser. Download the journal from the ⋯ menu before you leave."
        </p>
      }
      <Front/>
      <div class="workspace" key={desk.canvass}><Returns/><Sidebar/></div>
    </main>
    if review.is_for_earlier_canvass {
      <EarlierCanvassDialog on.close={review.abandon()}/>
    } else {
      if review.pending is some(proposal) { <ReviewDialog proposal={proposal}/> }
      if review.reassigning is some(row) {
        <ReassignDialog row={row} on.close={review.end_reassigning()}/>
      }
    }
    <dialog.ConfirmDialog/>
    <toasts.ToastList/>
    // The gap keeps a spike's tooltip off the numbers under the chart.
    <tooltips.Tooltips delay={80ms} placement={floating.Placement { align: :center, gap: 16 }}/>
  </div>
}

view UnreadSave(text: Str) {
  <div class="alert warning unread-save" role="alert">
    <p>"An earlier save couldn't be read, so these figures may lack its changes."</p>
    <button class="small" on.click={commands.download_unread_save(text)}>
      "Download the unread save"
    </button>
    <button class="small" on.click={commands.ask_to_discard_unread_save(text)}>"Discard it"</button>
  </div>
}
