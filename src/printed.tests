// Reads the program's output back, as a person with a calculator would. It uses none of the code
// that printed it.
import csv

// A table of the report. Each line has a label, and then its cells.
pub type Table { pub readonly lines: List<List<Text>> }

pub fn table_in(report: Str, title: Str) -> Table {
  section = report.split_text("\n\n").first_where(each => each.starts_with(title))
    else panic("no table is called {title}")
  lines = section.lines().map(line => {
    line.split_text("  ").filter(cell => not cell.is_blank()).map(cell => "{cell.trim()}")
  })

  Table { lines }
}

pub fn steps_in(report: Str) -> Table { table_in(report, "From claimed to real revenue") }

pub fn Table.headings(self) -> List<Text> { copy @lines[0][1..] }

// The cells of the line with this label.
pub fn Table.cells(self, label: Str) -> List<Text> {
  line = @lines.first_where(each => each[0] == label) else panic("no line is called {label}")
  copy line[1..]
}

// The cell of the line with this label that's under this heading.
pub fn Table.cell(self, label: Str, heading: Str) -> Text {
  @cells(label)[@headings().find(heading) else panic("no column is called {heading}")]
}

pub fn Table.count(self, label: Str, heading: Str) -> Int {
  @cell(label, heading).to_int() else panic("{label} isn't a count")
}

pub fn Table.amounts(self, label: Str) -> List<i128> { @cells(label).map(cents) }

// Reads an amount such as -1,234.50.
pub fn cents(cell: Str) -> i128 {
  expect cell.size > 3 and cell[cell.size - 3] == '.'
  var total: i128 = 0
  for byte in cell.trim_prefix("+").trim_prefix("-").bytes {
    if byte is ',' | '.' { continue }
    total = total * 10 + (byte.to_digit(10) else panic("{cell} isn't an amount"))
  }

  if cell.starts_with("-") { -total } else { total }
}

// Reads a time such as 7d 3h 20m, in seconds. It's none for a dash.
pub fn seconds(cell: Str) -> Int? {
  if cell == "-" { return none }
  cell.words().list().sum(word => {
    count = word[..word.size - 1].to_int() else panic("{cell} isn't a time")
    count * match word[word.size - 1] {
      'd' => 86_400
      'h' => 3600
      'm' => 60
      's' => 1
      else => panic("{cell} isn't a time")
    }
  })
}

// Each line that a platform has an amount on, with its name in the details and in the model.
pub const steps: List<(Text, Text)> = [
  ("Claimed revenue", "claimed"),
  ("Duplicates", "duplicates"),
  ("Claims with no order", "no_order"),
  ("Claims with no click", "no_click"),
  ("Outside the click window", "outside_window"),
  ("Tax and shipping", "tax_and_shipping"),
  ("Values overstated", "overstated"),
  ("Values understated", "understated"),
  ("Credit shared with other platforms", "shared"),
  ("Refunds", "refunds"),
  ("Earned by the platforms", "earned"),
]

// The rows of the details, each of which maps a heading to its cell.
pub fn details(output: Str) -> List<Map<Text, Text>> {
  rows = csv.rows(output, ',') catch e { panic("the details aren't CSV: {e}") }
  rows[1..].map(cells => {
    expect cells.size == rows[0].size
    Map.of_pairs(List.filled_by(cells.size, at => (rows[0][at], cells[at])))
  })
}
