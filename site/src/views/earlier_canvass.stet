// The notice that takes the place of a form that was opened in an earlier canvass.
import widgets/dialog
import ../desk

pub view EarlierCanvassDialog(on.close) {
  <dialog.AlertDialog aria-label="This can't be recorded" on.close={on.close()}>
    <div class="stack">
      <h2>"This can't be recorded"</h2>
      <p>
        "It was for the last canvass, and another tab has begun a new one, of {desk.county.name}."
      </p>
      <button class="primary" on.click={on.close()}>"Back to the returns"</button>
    </div>
  </dialog.AlertDialog>
}
