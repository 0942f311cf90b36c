test "a placeholder lets no other cell go unescaped" {
  other =
    each("=cmd()", "@x", "-1+cmd()", "a;=b", "a,b", "a\"b", "(a,=b)", "(a;=b)", "(5)", "-5.00")
  cells: List<Text> = ["meta", "(not set)", other]
  expect csv_line(cells) == escaped_line(cells)
  expect csv_line(cells.reversed()) == escaped_line(cells.reversed())
}

test "a row with a placeholder reads back as the library's would" (before: Text, after: Text) {
  cells: List<Text> = [before, "(not set)", each(after, "({after})")]
  expect csv.rows(csv_line(cells), ',') == csv.rows(escaped_line(cells), ',')
}
