// Choosing a file of returns, and hearing why it was refused.
import icons { Icon }
import uploads
import ../returns_file/excerpt { Doubt, Excerpt }
import ../returns_file/refusal { Refusal }

// `text` is none if the file isn't UTF-8.
pub data Chosen { name: Text, text: Text? }

pub view FileField(refusal: read Refusal?, on.choose: Chosen) {
  var name = "No file chosen yet"

  action open(file: File) {
    restart if running

    text = await Files.read_text(file)
    @name = Files.name(file)
    await on.choose(Chosen { name: @name, text })
  }

  <div class="row">
    <uploads.FileButton
      accept=".csv,text/csv"
      multiple={false}
      on.files={for file in value { open(file) }}
    >
      "Choose a file…"
    </uploads.FileButton>
    <span class="muted">{@name}</span>
  </div>
  if refusal is some(refused) { <Problems refusal={refused}/> }
}

view Problems(refusal: Refusal) {
  count = refusal.problems.size
  unlisted = count - refusal.listed().size

  <div class="alert danger problems" role="alert">
    <p>
      "This file is refused, for {count.with_noun("problem", "problems")}. Nothing has changed."
    </p>
    <ul>
      for at, problem in refusal.listed() key at {
        <li>
          <p class="problem">{problem.sentence()}</p>
          if refusal.excerpts.get(at) is some(excerpt) { <ShownRow excerpt={excerpt}/> }
        </li>
      }
    </ul>
    if unlisted > 0 { <p>"And {unlisted.with_commas()} more."</p> }
  </div>
}

view ShownRow(excerpt: Excerpt) {
  match excerpt {
    :headed(cells) => <dl class="excerpt">
      for at, cell in cells key at {
        <div class.at-fault={cell.is_at_fault}>
          <dt>{cell.heading}</dt>
          <dd>
            if cell.is_at_fault {
              <mark>
                <span role="img" aria-label="At fault"><Icon name={icons.triangle_alert}/></span>
                <Written text={cell.text}/>
              </mark>
            } else {
              <Written text={cell.text}/>
            }
          </dd>
        </div>
      }
    </dl>
    :withheld(doubt) => <p class="withheld">"The row isn't shown, since {reason_for(doubt)}."</p>
  }
}

table reason_for(doubt: Doubt) -> Str {
  :wrong_cell_count => "with too many or too few cells, any of them might be votes"
  :line_break       => "a cell has a line break in it, and stray quotes might have stretched it over votes"
  :second_headings  => "it's at or below a second row of headings, where there might be votes"
}

view Written(text: Str) {
  if text.is_empty() { <i>"(empty)"</i> } else { <bdi>{text}</bdi> }
}
