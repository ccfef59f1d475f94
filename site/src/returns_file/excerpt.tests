test "a cell shows up to 40 characters, however many bytes they take" {
  letter = each("9", "é", "e\u{301}", "区")
  (forty, more) = (letter.repeat(40), letter.repeat(41))
  row = FileRow { number: 2, cells: [" {forty} ", more] }
  expect excerpt_of(row, [row], Layout { columns: [:scanner, :log] }, [1]) == :headed([
    Cell { heading: "Scanner", text: forty, is_at_fault: false },
    Cell { heading: "Log", text: "{forty}…", is_at_fault: true },
  ])
}
