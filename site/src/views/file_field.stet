// Choosing a file of returns, and hearing why it was refused.
import uploads
import ../returns_file { Problem }

const max_listed = 10

// `text` is none if the file isn't UTF-8.
pub data Chosen { name: Text, text: Text? }

pub view FileField(problems: [Problem], on.choose: Chosen) {
  var name = "No file chosen yet"

  action open(file: File) {
    restart if running

    text = await Files.read_text(file)
    @name = Files.name(file)
    await on.choose(Chosen { name: @name, text })
  }

  <div class="row">
    <uploads.FileButton
      accept=".csv,text/csv"
      multiple={false}
      on.files={for file in value { open(file) }}
    >
      "Choose a file…"
    </uploads.FileButton>
    <span class="muted">{@name}</span>
  </div>
  if not problems.is_empty() {
    <div class="alert danger problems" role="alert">
      <p>
        "This file is refused, for {problems.size.with_noun("problem", "problems")}. Nothing has changed."
      </p>
      <ul>
        for at in 0..min(problems.size, max_listed) { <li>{problems[at].sentence()}</li> }
      </ul>
      if problems.size > max_listed {
        <p>"And {(problems.size - max_listed).with_commas()} more."</p>
      }
    </div>
  }
}
