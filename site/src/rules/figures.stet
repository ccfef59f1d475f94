// One precinct's six figures, and the two checks that they have to pass.
import json { Json }

pub const max_count = 999_999

pub type Count = Int where 0 <= it <= max_count, "must be a whole number from 0 to 999,999"

pub table Figure | label: Str    | unit: Str {
  issued         | "Issued"      | "issued ballot"
  scanned        | "Scanned"     | "scanned ballot"
  spoiled        | "Spoiled"     | "spoiled ballot"
  provisional    | "Provisional" | "provisional ballot"
  unused         | "Unused"      | "unused ballot"
  check_ins      | "Check-ins"   | "check-in"
}

pub Figure is Json

// A figure that's none was left blank, which is not the same as 0.
pub data Figures {
  issued: Count?,
  scanned: Count?,
  spoiled: Count?,
  provisional: Count?,
  unused: Count?,
  check_ins: Count?,
}

pub Figures is Json

pub const all_blank = Figures {
  issued: none,
  scanned: none,
  spoiled: none,
  provisional: none,
  unused: none,
  check_ins: none,
}

pub fn Figures.get(self, figure: Figure) -> Count? {
  match figure {
    :issued => @issued
    :scanned => @scanned
    :spoiled => @spoiled
    :provisional => @provisional
    :unused => @unused
    :check_ins => @check_ins
  }
}

// Most claims read a figure through `get`, and wouldn't notice if it mixed two of them up.
pub proof fn each_figure_has_its_field(figures: Figures) {
  claim figures.get(:issued) == figures.issued
  claim figures.get(:scanned) == figures.scanned
  claim figures.get(:spoiled) == figures.spoiled
  claim figures.get(:provisional) == figures.provisional
  claim figures.get(:unused) == figures.unused
  claim figures.get(:check_ins) == figures.check_ins
}

pub fn Figures.having(self, figure: Figure, count: Count?) -> Figures {
  claim result.get(figure) == count
  claim every other: Figure { other == figure or result.get(other) == @get(other) }

  match figure {
    :issued => Figures { ..self, issued: count }
    :scanned => Figures { ..self, scanned: count }
    :spoiled => Figures { ..self, spoiled: count }
    :provisional => Figures { ..self, provisional: count }
    :unused => Figures { ..self, unused: count }
    :check_ins => Figures { ..self, check_ins: count }
  }
}

// All the paper that came back, used or not.
pub fn Figures.paper_back(self) -> Int? {
  claim match (@scanned, @spoiled, @provisional, @unused) {
    (some(scanned), some(spoiled), some(provisional), some(unused)) =>
      result is some(back) and back == scanned + spoiled + provisional + unused
    else => result is none
  }

  (try @scanned) + (try @spoiled) + (try @provisional) + (try @unused)
}

// A provisional voter signs the poll book like any other, and a spoiled ballot is replaced.
pub fn Figures.ballots_cast(self) -> Int? {
  claim match (@scanned, @provisional) {
    (some(scanned), some(provisional)) => result is some(cast) and cast == scanned + provisional
    else => result is none
  }

  (try @scanned) + (try @provisional)
}

// The paper check. It's positive if more ballots came back than were issued.
pub fn Figures.paper_gap(self) -> Int? {
  claim (result is none) == any figure: Figure { figure != :check_ins and @get(figure) is none }
  claim if result is some(gap) {
    @paper_back() is some(back) and @issued is some(issued) and back == issued + gap
  }

  (try @paper_back()) - (try @issued)
}

// The voter check. It's positive if more ballots were cast than voters checked in.
pub fn Figures.voter_gap(self) -> Int? {
  claim (result is none) == (@scanned is none or @provisional is none or @check_ins is none)
  claim if result is some(gap) {
    @ballots_cast() is some(cast) and @check_ins is some(voters) and cast == voters + gap
  }

  (try @ballots_cast()) - (try @check_ins)
}

pub fn Figures.has_blank(self) -> Bool {
  claim result == any figure: Figure { @get(figure) is none }

  @paper_gap() is none or @voter_gap() is none
}

// Whether either check is off by just this much.
spec fn Figures.has_gap(self, amount: Int) -> Bool {
  (@paper_gap() is some(paper) and paper == amount)
    or (@voter_gap() is some(voters) and voters == amount)
}

// A stray ballot shows up in both checks, so it's the larger gap that counts and not their sum. A
// check that a blank prevents finds nothing, and `has_blank` keeps that precinct from balancing.
pub fn Figures.over(self) -> Int {
  claim 0 <= result <= 4 * max_count
  claim result == 0 or @has_gap(result)
  claim every gap: Int { gap <= result or not @has_gap(gap) }

  max(0, max(@paper_gap() else 0, @voter_gap() else 0))
}

pub fn Figures.short(self) -> Int {
  claim 0 <= result <= max_count
  claim result == 0 or @has_gap(-result)
  claim every gap: Int { -gap <= result or not @has_gap(gap) }

  -min(0, min(@paper_gap() else 0, @voter_gap() else 0))
}

pub fn Figures.unexplained(self) -> Int {
  // Gaps on opposite sides add up, and of two on one side, the larger counts.
  claim result == match (@paper_gap(), @voter_gap()) {
    (some(paper), some(voters)) if (paper > 0) != (voters > 0) => paper.abs() + voters.abs()
    (some(paper), some(voters)) => max(paper.abs(), voters.abs())
    (some(gap), none) | (none, some(gap)) => gap.abs()
    (none, none) => 0
  }

  // Neither check can hide what the other one finds.
  claim if @paper_gap() is some(gap) { result >= gap.abs() }
  claim if @voter_gap() is some(gap) { result >= gap.abs() }

  @over() + @short()
}

pub fn Figures.is_balanced(self) -> Bool {
  claim result == (not @has_blank() and @unexplained() == 0)

  @paper_gap() == 0 and @voter_gap() == 0
}

// A blank never makes up a discrepancy: whatever it turns out to be, the ballots that are called
// unexplained now are unexplained then too. Reading it as 0 would break this.
pub proof fn a_blank_accuses_nobody(figures: Figures, blank: Figure, count: Count) {
  require figures.get(blank) is none
  claim figures.unexplained() <= figures.having(blank, count).unexplained()
}

spec fn distance(a: Count?, b: Count?) -> Int {
  if a is some(one) and b is some(other) { (one - other).abs() } else { 0 }
}

// No ballot is counted twice: however a precinct is put right, its figures have to change by at
// least as many ballots as were called unexplained.
pub proof fn no_ballot_counts_twice(wrong: Figures, right: Figures) {
  require right.is_balanced()
  claim wrong.unexplained()
    <= distance(wrong.issued, right.issued)
      + distance(wrong.scanned, right.scanned)
      + distance(wrong.spoiled, right.spoiled)
      + distance(wrong.provisional, right.provisional)
      + distance(wrong.unused, right.unused)
      + distance(wrong.check_ins, right.check_ins)
}
