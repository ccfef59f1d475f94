// The dialogs that replace the county, with the clerk's own or with the sample.
import unicode
import widgets/dialog
import ../announce
import ../commands
import ../county/larkin
import ../desk { Source }
import ../returns_file/refusal { Refusal }
import ../returns_file/returns_file { FirstReturns }
import ../rules/figures { Figures }
import ./file_field { Chosen, FileField }
import ./verdict { Forecast }

pub view NewCanvassDialog(on.close) {
  var typed = ""
  var returns: FirstReturns? = none
  var refusal: Refusal? = none
  live name = Text(unicode.trim(@typed))
  live source = if @name.is_empty() { none } else { @returns.map(it => Source.own(@name, it)) }

  fn read_file(file: Chosen) {
    (@returns, @refusal) = (none, none)
    @returns = returns_file.read_canvass(file.text) catch refused {
      @refusal = refused
      return
    }
  }

  <dialog.AlertDialog aria-label="New canvass from a file" on.close={on.close()}>
    <Replacement source={@source} on.close={on.close()}>
      <hgroup>
        <h2>"New canvass from a file"</h2>
        <p>
          "A CSV file with the headings Precinct, Polling place, Ballot style, Scanner, Issued, Scanned, Spoiled, Provisional, Unused and Check-ins, and Log if you have one."
        </p>
      </hgroup>
      <FileField refusal={@refusal} on.choose={read_file(value)}/>
      <label>"County's name" <input autocomplete="off" value={edit @typed}/></label>
      if @returns is some(returns) {
        if @name.is_empty() { <p class="muted">"Give the county's name to go on."</p> }
        <Outset reported={returns.reported}/>
      }
    </Replacement>
  </dialog.AlertDialog>
}

pub view SampleDialog(on.close) {
  <dialog.AlertDialog aria-label="Back to the sample county?" on.close={on.close()}>
    <Replacement source={Source.sample} on.close={on.close()}>
      <h2>"Back to the sample county?"</h2>
      <Outset reported={larkin.reported}/>
    </Replacement>
  </dialog.AlertDialog>
}

view Outset(reported: [Figures]) {
  <Forecast title={reported.size.with_noun("precinct", "precincts")} rows={reported}/>
}

// This isn't a form, so that Enter in a field isn't taken for a yes.
view Replacement(source: read Source?, children: view(), on.close) {
  var first_shown = desk.canvass

  fn accept() {
    if not desk.begin(source else return) { return }
    announce.show("Began the canvass of {desk.county.name}.", kind: :success)
    on.close()
  }

  <div class="stack">
    children()
    <div class="alert warning erasure">
      if desk.canvass != @first_shown {
        <b role="alert">"Another tab has just begun a new canvass."</b>
      }
      <p>"The journal for {desk.county.name} will be erased. This can't be undone."</p>
      <button class="small" on.click={commands.download_journal()}>
        "Download the journal first"
      </button>
    </div>
    <footer class="confirm-buttons">
      <button on.click={on.close()}>"Cancel"</button>
      <button class="danger" disabled={source is none} on.click={accept()}>
        "Erase the journal and begin"
      </button>
    </footer>
  </div>
}
