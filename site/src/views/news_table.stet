// All of a file's news, with its conflicts first.
import extra/data_table { column }
import ../desk
import ../rules/figures { Count }
import ../rules/news { Choice, News }
import ../words

pub view NewsTable(found: List<News>, edit choices: Map<News, Choice>) {
  live columns = [
    column("precinct", "Precinct", width: 120, cell_class: "wrap", has_data: false),
    column("figure", "Figure", sortable: false, width: 86),
    column("received", "Last received", sortable: false, width: 100),
    column("mine", "Mine", sortable: false, width: 76),
    column("sent", "The file's", sortable: false, width: 76),
    column("choice", "Outcome", sortable: false, width: 200),
  ]
  live table = data_table.table(
    found.sorted_by(it => not it.is_conflict()),
    it => "{it.row} {it.figure.name}",
    @columns,
    is_paged: false,
  )

  <p class="kicker">"News of {found.size.with_noun("figure", "figures")}"</p>
  <data_table.Table table={@table} label="What's new" class="news">
    view cell(it, field) {
      match field {
        "precinct" => <b>{desk.county.name_of(it.row)}</b>
        "figure" => "{it.figure.label}"
        "received" => <Labeled label="Last received" figure={it.received}/>
        "mine" => <Labeled label="Mine" figure={it.mine}/>
        "sent" => <Labeled label="The file's" figure={it.sent}/>
        else => if it.is_conflict() {
          <Choices conflict={it} choices={edit @choices}/>
        } else {
          "Taken"
        }
      }
    }
  </data_table.Table>
}

// On a phone each row becomes a card, which has no headings above it.
view Labeled(label: Str, figure: Count?) {
  <span class="narrow-only muted card-label">"{label} "</span>
  "{words.count(figure)}"
}

view Choices(conflict: News, edit choices: Map<News, Choice>) {
  <div
    class="choices"
    role="radiogroup"
    aria-label="{conflict.figure.label} in {desk.county.name_of(conflict.row)}"
  >
    for choice in Choice.all {
      <label>
        <input
          type="radio"
          name="choice-{conflict.row}-{conflict.figure.name}"
          checked={@choices.get(conflict) == choice}
          on.change={@choices[conflict] = choice}
        />
        {choice.label}
      </label>
    }
  </div>
}
