// The dialog that moves ballots from one precinct to another.
import text_search
import widgets/combobox
import widgets/dialog
import ../desk
import ../rules/change { Change, Obstacle, Reassignment }
import ../rules/figures { Count, Figure }
import ../words
import ./changes { ChangeForm }

// It starts out moving ballots toward the precinct in `row` if that's short, and otherwise away.
pub view ReassignDialog(row: Size, on.close) {
  var from: Text = if is_short(row) { "" } else { name_of(row) }
  var to: Text = if is_short(row) { name_of(row) } else { "" }
  var figure = Figure.scanned
  var count: Count? = first_count(row)
  live move = reassignment(@from, @to, @figure, @count)

  <dialog.AlertDialog aria-label="Reassign ballots" on.close={on.close()}>
    <ChangeForm
      change={@move.map(it => Change.reassign(it))}
      starts_at_reason={false}
      on.close={on.close()}
    >
      <hgroup>
        <h2>"Reassign ballots"</h2>
        <p>"One precinct gains what the other loses, so the county's total stays the same."</p>
      </hgroup>
      <div class="field-pairs">
        <label>
          "How many" <input inputmode="numeric" autocomplete="off" value={edit @count}/>
        </label>
        <label>
          "Counted as"
          <select value={edit @figure}>
            for choice in Figure.all { <option value={choice.name}>{choice.label}</option> }
          </select>
        </label>
        <PrecinctField label="From precinct" near={row} typed={edit @from}/>
        <PrecinctField label="To precinct" near={row} typed={edit @to}/>
      </div>
      if @move is some(move) and move.obstacle(desk.figures) is some(obstacle) {
        <p class="alert danger" role="alert">{objection(obstacle)}</p>
      }
    </ChangeForm>
  </dialog.AlertDialog>
}

// Until something is typed, it offers the precincts that share a hall with `near`.
view PrecinctField(label: Str, near: Size, edit typed: Text) {
  <label>
    {label}
    <combobox.Combobox
      aria-label={label}
      text={@typed}
      options={offered(@typed, near)}
      placeholder="Precinct or polling place"
      on.input={@typed = value}
      on.pick={@typed = name_of(value)}
    >
      view row(option) { <b>{name_of(option)}</b> " {describe(option)}" }
    </combobox.Combobox>
    <small>
      if desk.county.row_of(@typed) is some(found) {
        {describe(found)}
      } else {
        "No precinct chosen yet"
      }
    </small>
  </label>
}

fn offered(typed: Str, near: Size) -> List<Size> {
  var rows = List<Size>()
  for row, precinct in desk.county.precincts {
    is_neighbor = row != near and precinct.place == desk.county.precincts[near].place
    is_match = text_search.contains("{precinct.name} {precinct.place}", typed.trim())
    if (if typed.is_blank() { is_neighbor } else { is_match }) { rows.push(row) }
  }

  rows
}

fn name_of(row: Size) -> Text { desk.county.name_of(row) }

fn describe(row: Size) -> Text {
  "{desk.county.precincts[row].place}, {words.standing(desk.figures[row])}"
}

fn is_short(row: Size) -> Bool { desk.figures[row].short() > desk.figures[row].over() }

fn first_count(row: Size) -> Count? {
  gap = max(desk.figures[row].short(), desk.figures[row].over())
  if gap == 0 { none } else { Count.of(gap) }
}

fn reassignment(from: Str, to: Str, figure: Figure, count: Count?) -> Reassignment? {
  Reassignment {
    from: try desk.county.row_of(from),
    to: try desk.county.row_of(to),
    figure,
    count: try count,
  }
}

table objection(obstacle: Obstacle) -> Str {
  :unknown_precinct => "There's no such precinct."
  :same_precinct    => "Choose two different precincts."
  :nothing_to_move  => "Move at least one ballot."
  :blank            => "One of those figures is blank, and a blank isn't a zero. Fill it in first."
  :too_few          => "That's more than the precinct has."
  :too_many         => "That's more than a figure can hold."
}
