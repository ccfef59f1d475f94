// The dialog that takes in late and amended returns.
import widgets/dialog
import ../announce
import ../desk
import ../returns_file/refusal { Refusal }
import ../returns_file/returns_file { LateReturns }
import ../rules/change { Change }
import ../rules/ledger { Reason }
import ../rules/news { Choice, News, Update }
import ../words
import ./changes { ReasonForm }
import ./earlier_canvass { EarlierCanvassDialog }
import ./file_field { Chosen, FileField }
import ./news_table { NewsTable }
import ./verdict { Forecast }

pub view UpdateDialog(on.close) {
  var canvass = desk.canvass

  if @canvass == desk.canvass {
    <dialog.AlertDialog class="update" aria-label="Update from a file" on.close={on.close()}>
      <UpdateForm canvass={@canvass} on.close={on.close()}/>
    </dialog.AlertDialog>
  } else {
    <EarlierCanvassDialog on.close={on.close()}/>
  }
}

// The news follows other tabs' changes. A choice is kept under all three of its conflict's values,
// so it lapses if one of them changes.
view UpdateForm(canvass: desk.CanvassId, on.close) {
  var file_name = ""
  var late: LateReturns? = none
  var refusal: Refusal? = none
  var choices = Map<News, Choice>()
  var has_news_changed = false

  live found = if @late is some(file) { desk.stack.news_in(file.sent) } else { List<News>() }
  live update = Update {
    file_name: @file_name,
    news: @found.map(it => News { ..it, choice: @choices.get(it) }),
  }

  live undecided = @update.news.count(it => it.is_conflict() and it.choice is none)
  live is_ready = not @found.is_empty() and @undecided == 0

  fn read_file(file: Chosen) {
    (@late, @refusal, @choices, @has_news_changed) = (none, none, Map(), false)
    @file_name = file.name
    @late = returns_file.read_update(file.text, desk.county) catch refused {
      @refusal = refused
      return
    }
  }

  fn record(reason: Reason) {
    (sent, shown) = (copy @late?.sent else return, copy @update)
    @has_news_changed = not desk.receive(canvass, sent, shown, reason)
    if @has_news_changed { return }
    announce.show("{words.summary(:update(shown), desk.county)}.", kind: :success)
    on.close()
  }

  <ReasonForm
    can_record={@is_ready}
    asks_reason={not @found.is_empty()}
    starts_at_reason={false}
    on.record={record(value)}
    on.close={on.close()}
  >
    <hgroup>
      <h2>"Update from a file"</h2>
      <p>
        "A CSV file with Precinct and at least one figure's column. Only what's new in it counts."
      </p>
    </hgroup>
    <FileField refusal={@refusal} on.choose={read_file(value)}/>
    if @has_news_changed {
      <p class="alert danger" role="alert">
        "These figures were just changed in another tab, so nothing was recorded. Look again."
      </p>
    }
    if not @found.is_empty() {
      <NewsTable found={@found} choices={edit @choices}/>
    } else if @late is not none {
      <p class="standfirst" role="status">"Nothing new in this file"</p>
    }
    if @late is some(file) and not file.missing.is_empty() {
      <p class="warning" role="status">
        "This file has no column headed {words.any_of(file.missing)}."
      </p>
    }
    if @is_ready {
      <Forecast title="After this update" rows={Change.update(@update).applied_to(desk.figures)}/>
    } else if @undecided > 0 {
      <p class="warning" role="status">
        "{@undecided.with_noun("conflict needs", "conflicts need")} your choice, on which the verdict depends."
      </p>
    }
  </ReasonForm>
}
