import icons { Icon }
import router
import widgets/menus
import ../commands
import ../desk
import ./guide { Guide }
import ./new_canvass { NewCanvassDialog, SampleDialog }
import ./update { UpdateDialog }

type Dialog = guide | update | new_canvass | sample

pub view Masthead() {
  var open: Dialog? = none

  task guard_half_entered_file {
    run while @open is :update | :new_canvass

    await router.ask_before_leaving("Leave, and lose what hasn't been saved?")
  }

  <header class="masthead">
    <span class="nameplate">"The Canvass"</span>
    <span class="kicker dateline">
      "{desk.county.name} · General election · Ballot reconciliation"
    </span>
    <div class="tools">
      <UndoAndRedo/>
      <button class="small ghost" aria-label="Guide" on.click={@open = :guide}>
        <Icon name={icons.book_open}/><span class="wide-only">"Guide"</span>
      </button>
      <menus.Menu class="small ghost" aria-label="More">
        view label() { <Icon name={icons.ellipsis}/> }
        <menus.MenuItem on.click={commands.download_returns()}>
          "Download the returns"
        </menus.MenuItem>
        <menus.MenuItem on.click={commands.download_journal()}>
          "Download the journal"
        </menus.MenuItem>
        <menus.MenuItem on.click={@open = :update}>"Update from a file…"</menus.MenuItem>
        <menus.MenuItem on.click={commands.ask_to_start_over()}>"Start over…"</menus.MenuItem>
        <menus.MenuItem on.click={@open = :new_canvass}>"New canvass from a file…"</menus.MenuItem>
        if not desk.is_sample {
          <menus.MenuItem on.click={@open = :sample}>"Back to the sample county…"</menus.MenuItem>
        }
      </menus.Menu>
    </div>
  </header>
  match @open {
    :guide => <Guide on.close={@open = none}/>
    :update => <UpdateDialog on.close={@open = none}/>
    :new_canvass => <NewCanvassDialog on.close={@open = none}/>
    :sample => <SampleDialog on.close={@open = none}/>
    none => {}
  }
}

view UndoAndRedo() {
  <button
    class="small ghost"
    aria-label="Undo"
    disabled={desk.stack.standing.is_empty()}
    on.click={commands.undo()}
  >
    <Icon name={icons.undo_2}/><span class="wide-only">"Undo"</span>
  </button>
  <button
    class="small ghost"
    aria-label="Redo"
    disabled={desk.stack.redoable.is_empty()}
    on.click={commands.redo()}
  >
    <Icon name={icons.redo_2}/><span class="wide-only">"Redo"</span>
  </button>
}
