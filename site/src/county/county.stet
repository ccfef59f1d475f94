// Larkin County's returns, as they reached the clerk. Each list has the precincts in one order.
import ../rules/figures { Count, Figures }
import ./mistakes { Mistake }
import ./precincts { Precinct, invent_precincts, true_figures }

pub const all: List<Precinct> = invent_precincts()
pub const halls: List<Text> = all.map(precinct => precinct.place)
pub const reported: List<Figures> = all.map(precinct => reported_by(precinct.number))

pub fn row_of(number: Str) -> Size? {
  all.find_where(precinct => precinct.number == number.trim().to_int())
}

fn mistakes_at(number: Int) -> List<Mistake> {
  mistakes.all.filter(mistake => mistake.number == number)
}

fn true_count(mistake: Mistake) -> Count {
  true_figures(mistake.number).get(mistake.figure) else panic("no true figure is blank")
}

fn reported_by(number: Int) -> Figures {
  var figures = true_figures(number)
  for mistake in mistakes_at(number) {
    figures = figures.having(mistake.figure, mistake.slip.distort(true_count(mistake)))
  }

  figures
}

// What a precinct's poll workers wrote in their log.
pub fn log_of(row: Size) -> List<Text> {
  noted = mistakes_at(all[row].number).filter(mistake => not mistake.note.is_empty())
  noted.map(mistake => mistake.note.replace("#", true_count(mistake).with_commas()))
}
