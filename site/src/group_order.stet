// The order of the table's groups.
import fields
import format
import extra/data_table { Sort }
import extra/text_order
import ./rules/tally { Tally }

// The grid has no setting for the order of its groups, or of a column's names. But it knows a
// variant's case by its name, and sorts it by its position, so this is written as one. A group then
// stays folded as it moves.
pub data Ranked { name: Text = "", rank: Int = 0 }

pub Ranked is fields.Fields {
  fn put_to(self, edit out: fields.Out, _: format.Levels) {
    out.put_case(format.Name { text: @name, place: @rank })
  }

  // The grid reads an edited line back, but only its figures are used.
  fn get_from<I: format.Reader of fields.In>(edit input: I, _: format.Levels) -> Ranked? {
    Ranked { name: try input.text() }
  }
}

pub data GroupTotal { name: Text, tally: Tally }

// A to Z, whatever the letters' case, and with "Scanner 2" before "Scanner 10".
fn GroupTotal.by_name(self) -> Text { text_order.sort_key(@name) }

// A blank counts as half a ballot, so "?" lies between 0 and 1.
fn GroupTotal.halves(self) -> Int {
  @tally.unexplained * 2 + if @tally.incomplete > 0 { 1 } else { 0 }
}

spec fn is_worse(one: Tally, other: Tally) -> Bool {
  (one.unexplained, one.incomplete > 0) > (other.unexplained, other.incomplete > 0)
}

spec fn may_precede(above: GroupTotal, below: GroupTotal, sort: Sort) -> Bool {
  if sort.field == "unexplained" and is_worse(above.tally, below.tally) {
    return sort.is_descending
  }

  if sort.field == "unexplained" and is_worse(below.tally, above.tally) {
    return not sort.is_descending
  }

  above.by_name() <= below.by_name()
}

// `sort` is what the table is sorted by first.
pub fn in_order(groups: [GroupTotal], sort: Sort) -> List<GroupTotal> {
  claim is_permutation(result, groups)
  claim every at in 1..result.size { may_precede(result[at - 1], result[at], sort) }

  if sort.field != "unexplained" { return groups.sorted_by(it => it.by_name()) }
  groups.sorted_by(
    it => (if sort.is_descending { -it.halves() } else { it.halves() }, it.by_name())
  )
}
