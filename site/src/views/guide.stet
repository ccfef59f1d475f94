// How to read the page.
import widgets/dialog
import widgets/shortcuts
import ../commands
import ../desk
import ../rules/hints { pack_size }

pub view Guide(on.close) {
  <dialog.Dialog aria-label="How to read this page" on.close={on.close()}>
    <div class="stack guide">
      <h2 tabindex="-1" autofocus>"How to read this page"</h2>
      <p class="standfirst">
        "You're the deputy clerk of {desk.county.name}"
        if desk.is_sample { ", which is made up" }
        ". Account for every ballot that it sent out."
      </p>
      <p>
        <b>"The paper check."</b>
        " Scanned, spoiled, provisional and unused ballots should add up to those issued."
      </p>
      <p>
        <b>"The voter check."</b>
        " Scanned and provisional ballots should add up to the voters who checked in."
      </p>
      <p>
        <b>"Over and short."</b>
        " Too many ballots is over, and too few is short. A ballot that fails both checks counts once. "
        "An over never cancels a short, and a blank is never a zero."
      </p>
      <p>
        <b>"Hints are guesses."</b>
        " They look for neighbors whose errors mirror each other, swapped digits, and packs of {pack_size}. "
        "Some are wrong, so read the poll workers' log (†). Small errors may share a scanner or a ballot style."
      </p>
      <p>
        <b>"To correct a figure,"</b>
        " double-click it, or arrow to it and type. Delete makes it blank, as does typing “blank”, and you can paste from a spreadsheet. "
        "To move ballots, click a precinct and choose Reassign. Your work is saved in this browser."
      </p>
      <p>
        <b>"New canvass from a file,"</b>
        " in the ⋯ menu, loads a county's returns and erases the present journal. "
        "Save them as CSV in UTF-8, with a row for each of up to 2,000 precincts. "
        "The headings are Precinct, Polling place, Ballot style, Scanner, the six figures' names and, if you like, Log. "
        "Other columns, such as candidates' votes, are ignored."
      </p>
      <p>
        <b>"Update from a file"</b>
        " takes in late and amended returns, as one step. It needs only Precinct and one figure's column. "
        "A cell is news if it isn't blank and differs from the figure last received. "
        "So a mistake that's merely sent again doesn't undo your correction, unless an update in between sent a different count, even one that agreed with you. "
        "Where you and the file have both changed a figure, you choose which stands."
      </p>
      <shortcuts.Sheet commands={commands.all}/>
      <button class="primary" on.click={on.close()}>"Back to the returns"</button>
    </div>
  </dialog.Dialog>
}
