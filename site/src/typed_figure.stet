// How a figure is read, whether it's typed, pasted or in a file.
import fields
import ./rules/figures { Count }

// The grid can't read a figure as the page writes it, so this turns "blank" into "", and "1,150"
// into "1150". It leaves "1,15" alone, which may be a slip.
pub fn for_grid(typed: Str) -> Text {
  if typed.trim().equals_no_case_ascii("blank") { return "" }
  digits = typed.replace(",", "")
  if digits.to_int()?.with_commas() == typed { digits } else { typed }
}

pub data Typed { count: Count? }
Typed is fields.Fields

// Reads a figure as the grid does, and returns none if the grid would refuse it.
pub fn parse(text: Str) -> Typed? {
  var typed = Map<Text, Text>()
  typed["count"] = for_grid(text)
  fields.read<Typed>(typed)
}
