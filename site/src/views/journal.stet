// Every change that stands, newest first.
import locale
import ../desk
import ../rules/ledger { Entry }
import ../words

pub view Journal() {
  if desk.books.entries.is_empty() {
    <p class="standfirst">
      "Nothing has been changed. Each correction and reassignment will be listed here, with its reason."
    </p>
  }
  for at, entry in reverse desk.books.entries key at {
    <JournalEntry number={at + 1} entry={entry}/>
  }
}

pub view JournalEntry(number: Int, entry: Entry) {
  <article class="brief entry">
    <p class="kicker">"No. {number} · {locale.date_time(entry.at)}"</p>
    <b>{words.summary(entry.change)}</b>
    if entry.change is :correct(corrections) and corrections.size > 1 {
      <ul>
        for at, correction in corrections key at { <li>{words.revision(correction)}</li> }
      </ul>
    }
    <p class="standfirst">{entry.reason}</p>
  </article>
}
