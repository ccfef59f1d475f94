// What a change would do, and the form that records it.
import ../announce
import ../desk
import ../rules/change { Change }
import ../rules/figures { Figure, Figures }
import ../rules/ledger { Reason, reason_from }
import ../words

const usual_reasons: List<Text> = [
  "Recounted",
  "Checked the scanner tape",
  "Per the poll workers' log",
  "Keyed in wrong",
]

// `children` has any fields that describe the change, which is none until they're filled in.
pub view ChangeForm(
  change: read Change?,
  children: view(),
  suggested_reason: Str = "",
  starts_at_reason: Bool = true,
  on.close,
) {
  var canvass = desk.canvass
  var seen = desk.figures
  live have_figures_changed = change is some(ready) and rests_on_old_figures(ready, @seen)
  live can_record = change is some(ready) and ready.fits(desk.figures) and not @have_figures_changed

  fn record(reason: Reason) {
    if change is some(ready) and desk.record(@canvass, ready, reason, @seen) {
      announce.show("{words.summary(ready, desk.county)}.", kind: :success)
      on.close()
    }
  }

  <ReasonForm
    can_record={@can_record}
    suggested_reason={suggested_reason}
    starts_at_reason={starts_at_reason}
    on.record={record(value)}
    on.close={on.close()}
  >
    children()
    if change is some(ready) and @can_record { <Preview change={ready}/> }
    if @have_figures_changed {
      <p class="alert danger" role="alert">
        "These figures were just changed in another tab. Cancel, and look again."
      </p>
    }
  </ReasonForm>
}

pub view ReasonForm(
  can_record: Bool,
  children: view(),
  suggested_reason: Str = "",
  asks_reason: Bool = true,
  starts_at_reason: Bool = true,
  on.record: Reason,
  on.close,
) {
  var typed: Text = suggested_reason
  var lacks_reason = false

  fn submit() {
    reason = reason_from(@typed) else {
      @lacks_reason = true
      return Window.focus("reason")
    }

    on.record(reason)
  }

  <form class="stack" on.submit={submit()}>
    children()
    if asks_reason {
      <label>
        "Reason"
        <input id="reason" autocomplete="off" autofocus={starts_at_reason} value={edit @typed}/>
      </label>
      if @lacks_reason and reason_from(@typed) is none {
        <p class="danger" role="alert">"Every change needs a reason."</p>
      }
      <div class="usual-reasons" role="group" aria-label="Usual reasons">
        for reason in usual_reasons {
          <button
            type="button"
            class="small"
            on.click={
              @typed = reason
              Window.focus("reason")
            }
          >
            {reason}
          </button>
        }
      </div>
    }
    <footer>
      <button type="button" on.click={on.close()}>"Cancel"</button>
      <button class="primary" disabled={not can_record}>"Record"</button>
    </footer>
  </form>
}

// A correction is typed before its form opens, so it may have stopped fitting by then.
fn rests_on_old_figures(change: Change, seen: [Figures]) -> Bool {
  change.touches_changed_precinct(seen, desk.figures)
    or (change is :correct(_) and not change.fits(desk.figures))
}

view Preview(change: Change) {
  after = change.applied_to(desk.figures)

  <ul class="preview" aria-label="What would change">
    for row in change.rows() {
      <RowPreview row={row} before={desk.figures[row]} after={after[row]}/>
    }
  </ul>
}

view RowPreview(row: Size, before: Figures, after: Figures) {
  <li>
    <p class="outcome">
      <b>"Precinct {desk.county.name_of(row)}"</b>
      " "
      <span>
        "{words.standing(before)} → "
        <b
          class.success={after.is_balanced()}
          class.danger={after.unexplained() > before.unexplained()}
        >
          {words.standing(after)}
        </b>
      </span>
    </p>
    for figure in Figure.all {
      if before.get(figure) == after.get(figure) { continue }
      <p class="revision">
        "{figure.label} "
        <del>{words.count(before.get(figure))}</del>
        " → "
        <mark>{words.count(after.get(figure))}</mark>
      </p>
    }
    <PollLog row={row}/>
  </li>
}

// What a precinct's poll workers wrote, if anything.
pub view PollLog(row: Size) {
  for note in desk.county.precincts[row].log {
    <blockquote>
      "“{note}” " <cite>"Poll workers' log, {desk.county.name_of(row)}"</cite>
    </blockquote>
  }
}
