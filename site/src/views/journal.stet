// Every change, undo and redo, newest first.
import locale
import ../desk
import ../rules/ledger { Entry }
import ../words

live standing_numbers = Set.of(desk.stack.standing.map(it => it.number))

pub view Journal() {
  if desk.books.journal.is_empty() {
    <p class="standfirst">
      "Nothing has been changed. Each correction and reassignment will be listed here, with its reason."
    </p>
  }
  for at, line in reverse desk.books.journal key at {
    if line is :recorded(entry) {
      <JournalEntry number={at + 1} entry={entry}/>
    } else {
      <article class="brief entry">
        <Dateline number={at + 1} at={line.time()}/>
        <b>{words.line_summary(line, desk.county)}</b>
      </article>
    }
  }
}

// An update may have news of every precinct, and `only_row` picks out one's.
pub view JournalEntry(number: Int, entry: Entry, only_row: Size? = none) {
  live is_undone = not @standing_numbers.has(number)

  <article class="brief entry" class.undone={@is_undone}>
    <Dateline number={number} at={entry.at}/>
    if @is_undone { <span class="badge">"Undone"</span> }
    <b>{words.summary(entry.change, desk.county)}</b>
    if entry.change is :correct(corrections) and corrections.size > 1 {
      <ul>
        for at, correction in corrections key at {
          <li>{words.revision(correction, desk.county)}</li>
        }
      </ul>
    }
    if entry.change is :update(update) {
      <ul class="outcomes">
        for at, it in update.news.filter(it => only_row is none or only_row == it.row)
            key at row_height 20 {
          <li>{words.outcome(it, desk.county)}</li>
        }
      </ul>
    }
    <p class="standfirst">{entry.reason}</p>
  </article>
}

view Dateline(number: Int, at: Moment?) {
  time = if at is some(known) { locale.date_time(known) } else { "time unknown" }

  <p class="kicker">"No. {number} · {time}"</p>
}
