// Larkin County's returns, as they reached the clerk. Each list has the precincts in one order.
import ../rules/figures { Count, Figures }
import ./county { County }
import ./mistakes { Mistake }
import ./precincts { first_number, invent_precincts, true_figures }

pub const sample = County {
  name: "Larkin County",
  precincts: invent_precincts(number => log_of(number)),
}

pub const reported: List<Figures> =
  List.filled_by(sample.precincts.size, row => reported_by(first_number + row))

fn mistakes_at(number: Int) -> List<Mistake> {
  mistakes.all.filter(mistake => mistake.number == number)
}

fn true_count(mistake: Mistake) -> Count {
  true_figures(mistake.number).get(mistake.figure) else panic("no true figure is blank")
}

fn reported_by(number: Int) -> Figures {
  var figures = true_figures(number)
  for mistake in mistakes_at(number) {
    figures = figures.having(mistake.figure, mistake.slip.distort(true_count(mistake)))
  }

  figures
}

// What a precinct's poll workers wrote in their log.
fn log_of(number: Int) -> List<Text> {
  noted = mistakes_at(number).filter(mistake => not mistake.note.is_empty())
  noted.map(mistake => mistake.note.replace("#", true_count(mistake).with_commas()))
}
