// What a later file says that's new, and what becomes of each figure that it has news of.
import fields
import ./figures { Count, Figure, Figures }

pub table Choice | label: Str {
  keep_mine      | "Keep mine"
  take_the_files | "Take the file's"
}

// A figure's last received value, today's and the file's. Only a conflict gets a choice.
pub data News {
  row: Size,
  figure: Figure,
  received: Count?,
  mine: Count?,
  sent: Count,
  choice: Choice? = none,
}

pub News is fields.Fields

pub fn News.is_conflict(self) -> Bool { @mine != @received and @mine != @sent }

pub fn News.undecided(self) -> News { News { ..self, choice: none } }

pub fn News.outcome(self) -> Count? {
  if @choice == :keep_mine { @mine } else { @sent }
}

pub fn News.fits(self, rows: [Figures]) -> Bool {
  @row < rows.size and rows[@row].get(@figure) == @mine and (@choice is not none) == @is_conflict()
}

pub data Update { file_name: Text, news: List<News> }

// `sent` has a row for each of the county's precincts, which is blank wherever the file is silent.
pub fn news_in(sent: [Figures], received: [Figures], today: [Figures]) -> List<News> {
  require sent.size == received.size == today.size

  var found = List<News>()
  for row, figures in sent {
    for figure in Figure.all {
      count = figures.get(figure) else continue
      (last, mine) = (received[row].get(figure), today[row].get(figure))
      if last != count {
        found.push(News { row, figure, received: last, mine, sent: count })
      }
    }
  }

  found
}

// `heard` has the oldest news first.
pub fn last_received(reported: [Figures], heard: [News]) -> List<Figures> {
  var rows: List<Figures> = reported
  for it in heard { rows[it.row] = rows[it.row].having(it.figure, it.sent) }
  rows
}
