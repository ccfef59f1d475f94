// What a later file says that's new, and what becomes of each figure that it has news of.
import fields
import ./figures { Count, Figure, Figures }

pub table Choice | label: Str {
  keep_mine      | "Keep mine"
  take_the_files | "Take the file's"
}

// A figure's last received value, today's and the file's. Only a conflict gets a choice.
pub data News {
  row: Size,
  figure: Figure,
  received: Count?,
  mine: Count?,
  sent: Count,
  choice: Choice? = none,
}

pub News is fields.Fields

pub fn News.is_conflict(self) -> Bool { @mine != @received and @mine != @sent }

pub fn News.undecided(self) -> News { News { ..self, choice: none } }

pub fn News.outcome(self) -> Count? {
  if @choice == :keep_mine { @mine } else { @sent }
}

pub fn News.fits(self, rows: [Figures]) -> Bool {
  @row < rows.size and rows[@row].get(@figure) == @mine and (@choice is not none) == @is_conflict()
}

pub data Update { file_name: Text, news: List<News> }

pub spec fn is_news(it: News, sent: [Figures], received: [Figures], today: [Figures]) -> Bool {
  require sent.size == received.size == today.size

  it.row < sent.size
    and sent[it.row].get(it.figure) == it.sent
    and received[it.row].get(it.figure) == it.received
    and today[it.row].get(it.figure) == it.mine
    and it.received != it.sent
    and it.choice is none
}

pub spec fn has_each_cell_once(all: [News]) -> Bool {
  every later, it in all {
    every earlier in 0..later {
      all[earlier].row != it.row or all[earlier].figure != it.figure
    }
  }
}

// `sent` has a row for each of the county's precincts, which is blank wherever the file is silent.
pub fn news_in(sent: [Figures], received: [Figures], today: [Figures]) -> List<News> {
  require sent.size == received.size == today.size

  // A cell is news just when it isn't blank, and differs from the last received.
  claim every it: News { result.has(it) == is_news(it, sent, received, today) }
  claim has_each_cell_once(result)
  claim result.is_empty() or is_news(result[0], sent, received, today)

  var found = List<News>()
  for row, figures in sent {
    invariant has_each_cell_once(found)
    invariant every it: News {
      found.has(it) == (is_news(it, sent, received, today) and it.row < row)
    }

    for at, figure in Figure.all {
      invariant every it: News {
        found.has(it)
          == (is_news(it, sent, received, today) and (it.row, Int(it.figure)) < (row, at))
      }

      count = figures.get(figure) else continue
      (last, mine) = (received[row].get(figure), today[row].get(figure))
      if last != count {
        found.push(News { row, figure, received: last, mine, sent: count })
      }
    }
  }

  found
}

// Returns the last received values as they are after an update with this news.
pub fn after_hearing(heard: [News], received: [Figures]) -> List<Figures> {
  proved require every it in heard { it.row < received.size }
  claim result.size == received.size

  // The file's figure becomes the last received, whatever the clerk chose.
  claim every named in heard {
    any it in heard {
      it.row == named.row and it.figure == named.figure and result[it.row].get(it.figure) == it.sent
    }
  }

  claim every row in 0..received.size {
    every figure: Figure {
      result[row].get(figure) == received[row].get(figure)
        or any it in heard { it.row == row and it.figure == figure }
    }
  }

  var rows: List<Figures> = received
  for it in heard { rows[it.row] = rows[it.row].having(it.figure, it.sent) }
  rows
}

// `decided` is the file's news, with any choices.
pub spec fn is_all_the_news(
  decided: [News],
  sent: [Figures],
  received: [Figures],
  today: [Figures],
) -> Bool {
  require sent.size == received.size == today.size

  has_each_cell_once(decided)
    and every it in decided { is_news(it.undecided(), sent, received, today) }
    and every row in 0..sent.size {
      every figure: Figure {
        sent[row].get(figure) is none
          or sent[row].get(figure) == received[row].get(figure)
          or any it in decided { it.row == row and it.figure == figure }
      }
    }
}

pub proof fn choices_leave_the_news(
  decided: [News],
  sent: [Figures],
  received: [Figures],
  today: [Figures],
  found: [News],
) {
  require sent.size == received.size == today.size and sent.size <= Size.max_items()
  require every it: News { found.has(it) == is_news(it, sent, received, today) }
  require has_each_cell_once(found) and decided.map(it => it.undecided()) == found
  claim is_all_the_news(decided, sent, received, today)

  prove every at, it in decided { found[at] == it.undecided() and found.has(it.undecided()) }
  prove every row in 0..sent.size {
    every figure: Figure {
      if sent[row].get(figure) is some(count) and received[row].get(figure) != count {
        found.has(News {
          row,
          figure,
          received: received[row].get(figure),
          mine: today[row].get(figure),
          sent: count,
        })
      }
    }
  }
}
