import icons { Icon }
import widgets/menus
import ../commands
import ../desk
import ./guide { Guide }

pub view Masthead() {
  var shows_guide = false

  <header class="masthead">
    <span class="nameplate">"The Canvass"</span>
    <span class="kicker dateline">"Larkin County · General election · Ballot reconciliation"</span>
    <div class="tools">
      <UndoAndRedo/>
      <button class="small ghost" aria-label="Guide" on.click={@shows_guide = true}>
        <Icon name={icons.book_open}/><span class="wide-only">"Guide"</span>
      </button>
      <menus.Menu class="small ghost" aria-label="More">
        view label() { <Icon name={icons.ellipsis}/> }
        <menus.MenuItem on.click={commands.download_returns()}>
          "Download the returns"
        </menus.MenuItem>
        <menus.MenuItem on.click={commands.download_journal()}>
          "Download the journal"
        </menus.MenuItem>
        <menus.MenuItem on.click={commands.ask_to_start_over()}>"Start over…"</menus.MenuItem>
      </menus.Menu>
    </div>
  </header>
  if @shows_guide { <Guide on.close={@shows_guide = false}/> }
}

view UndoAndRedo() {
  <button
    class="small ghost"
    aria-label="Undo"
    disabled={desk.stack.standing.is_empty()}
    on.click={commands.undo()}
  >
    <Icon name={icons.undo_2}/><span class="wide-only">"Undo"</span>
  </button>
  <button
    class="small ghost"
    aria-label="Redo"
    disabled={desk.stack.redoable.is_empty()}
    on.click={commands.redo()}
  >
    <Icon name={icons.redo_2}/><span class="wide-only">"Redo"</span>
  </button>
}
